import widgets/tabs
import widgets/toasts
import widgets/tooltips
import ./ui/endings { Closure, Warrant }
import ./ui/game
import ./ui/hand
import ./ui/masthead { Masthead }
import ./ui/office { Office }
import ./ui/place_tabs { PlaceTabs }
import ./ui/stage { Stage }
import ./ui/toolbar { Toolbar }

view Page() {
  <div class="company light" on.keydown.escape={hand.let_go()}>
    <Masthead></Masthead>
    <main>
      <section class="outdoors">
        <PlaceTabs/>
        <tabs.Panel id="places" class="grounds"><Stage/><Toolbar/><Closure/></tabs.Panel>
      </section>
      <Office/>
    </main>
    if game.is_celebrating { <Warrant/> }
    <toasts.ToastList/>
    <tooltips.Tooltips/>
  </div>
}
