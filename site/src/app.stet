import widgets/dialog
import widgets/tabs
import widgets/toasts
import widgets/tooltips
import ./rules/company { Company }
import ./ui/clock
import ./ui/endings { Closure, Warrant }
import ./ui/game
import ./ui/handbook { HandbookButton }
import ./ui/keys
import ./ui/masthead { Masthead }
import ./ui/office { Office }
import ./ui/place_tabs { PlaceTabs }
import ./ui/renewals { Renewals }
import ./ui/sounds { SoundButton }
import ./ui/stage { Stage }
import ./ui/start_over { StartOverButton }
import ./ui/toolbar { Toolbar }

// A company changes only by an order or a tick (company.stet), and each has one way in.
claim never uses Company.carry_out except [game.give]
claim never uses Company.advance except [clock.keep_time]

// A game is given up only by going back once it has folded, or if the player agrees to start over.
claim never uses Company.new except [game.opening_company, game.start_afresh, game.retry_year]
claim never uses game.replace_company except [game.take_over, game.follow_other_tab]
claim never uses game.take_over except [game.start_afresh, game.retry_year]
claim never uses game.start_afresh except [StartOverButton]
claim never uses StartOverButton except [Closure, HandbookButton]
claim never uses game.retry_year except [Closure]
claim before game.start_afresh() { dialog.confirm returned true }
claim before game.retry_year() { Company.has_folded returned true }

view Page() {
  <div class="company light" on.keydown={keys.press(event)}>
    <Masthead><SoundButton/><HandbookButton/></Masthead>
    <main>
      <section class="outdoors">
        <PlaceTabs/>
        <tabs.Panel id="places" class="grounds"><Stage/><Toolbar/><Closure/></tabs.Panel>
      </section>
      <Office/>
    </main>
    if endings.is_celebrating { <Warrant/> }
    if renewals.are_open { <Renewals/> }
    <dialog.ConfirmDialog/>
    <toasts.ToastList/>
    <tooltips.Tooltips/>
  </div>
}
