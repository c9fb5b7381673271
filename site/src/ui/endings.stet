// The two ways that a company's story can end.
import icons { Icon }
import widgets/dialog
import ../rules/books { dollars }
import ../rules/calendar
import ../rules/company { Company }
import ./game { company_flag }
import ./portrait { Portrait }
import ./start_over { StartOverButton }

live celebrating = company_flag()
pub live is_celebrating = @celebrating.is_set

pub fn celebrate() { @celebrating.set(true) }

// This covers only the canvas, so that the books can still be read.
pub view Closure() {
  company = game.company

  if not company.has_folded() { return }

  <div class="closure">
    <section class="notice" role="alert">
      <h2>"The company has folded"</h2>
      <p>
        "Breakfast on {calendar.date(company.day())} took the tab to {dollars(-company.books.cash)}. "
        "All {company.staff.pigs.size} staff were fed, and have been adopted by your clients."
      </p>
      <div class="row">
        <button class="primary" on.click={game.retry_year()}>"Go back to last spring"</button>
        <StartOverButton/>
      </div>
    </section>
  </div>
}

pub view Warrant() {
  company = game.company

  <dialog.Dialog aria-label="The Royal Warrant" on.close={@celebrating.set(false)}>
    <div class="notice warrant">
      <Icon name={icons.crown}/>
      <h2>"By Royal Appointment"</h2>
      <p>
        "After {(company.day() + 1).with_noun("day", "days")} and {company.reputation.with_commas()} squares, "
        "the Guinea Pig Lawn Company is named Chewer of Lawns to the Crown."
      </p>
      <div class="staff-photo" role="img" aria-label="All {company.staff.pigs.size} staff">
        for pig in company.staff.pigs { <Portrait coat={pig.character.coat}/> }
      </div>
      <button class="primary" on.click={@celebrating.set(false)}>"Keep on mowing"</button>
    </div>
  </dialog.Dialog>
}
