// The applicants at the rescue center, and how each would fit in with a team.
import ../rules/books { dollars }
import ../rules/forecast
import ../rules/larder
import ../rules/orders { Order }
import ../rules/rescue { Applicant }
import ./game
import ./order_button { OrderButton }
import ./portrait { Portrait }

live place = game.site.place
live team = game.company.staff.team(@place)

pub view HirePanel() {
  <div class="destination">
    <label>
      "Hire for"
      <select value={@place} on.change={game.look_at(value)}>
        for site in game.company.sites {
          <option value={site.place.name}>{site.place.title}</option>
        }
      </select>
    </label>
    if @place != :shed {
      <small id="vacancies">"{@team.size} of {game.site.capacity()} places"</small>
      if game.site.allows_another_pen() {
        <OrderButton class="small" order={:at(@place, :buy_pen)}>"Add a pen "</OrderButton>
      }
    }
  </div>
  <ul class="applicants" tabindex="-1">
    for hutch, waiting in game.company.applicants key hutch {
      if waiting is some(applicant) {
        <Application hutch={hutch} applicant={applicant}/>
      } else {
        <li class="vacant">"Hired! Someone new arrives in the morning."</li>
      }
    }
  </ul>
  <OrderButton order={:advertise}>"Advertise for others "</OrderButton>
}

view Application(hutch: Int, applicant: Applicant) {
  order: Order = :hire(hutch, @place)
  company = game.company
  mouths = company.staff.pigs.size + applicant.characters.size
  extra = larder.winter_bill(company.day(), mouths, company.loft) - forecast.winter_bill(company)

  <li>
    <div class="huddle">
      for at, character in applicant.characters key at { <Portrait coat={character.coat}/> }
    </div>
    <div class="particulars">
      <strong>{applicant.names()}</strong>
      <span>
        for at, character in applicant.characters key at {
          <span class="temper" data-tip={character.temper.summary}>{character.temper.label}</span>
        }
      </span>
      if @place != :shed { <Fit applicant={applicant}/> }
      if game.objection(order) is some(reason) {
        <small class="objection">{reason}</small>
      } else {
        <small class="upkeep">"Adds {dollars(extra)} to the winter bill"</small>
      }
    </div>
    <OrderButton class="primary small" aria-label="Hire {applicant.names()}" order={order}>
      "Hire "
    </OrderButton>
  </li>
}

view Fit(applicant: Applicant) {
  rivals = applicant.rivals_in(@team).map(pig => pig.character.name)

  if not rivals.is_empty() {
    <small class="fit bad">"Would quarrel with {rivals.join(", ")}"</small>
  } else if not @team.is_empty() {
    <small class="fit">"Friends with the whole team"</small>
  } else if applicant.characters.size == 1 {
    <small class="fit bad">"Won't work until a friend joins"</small>
  } else {
    <small class="fit">"Happy to start a team"</small>
  }
}
