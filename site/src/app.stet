import widgets/dialog
import widgets/tabs
import widgets/toasts
import widgets/tooltips
import ./ui/endings { Closure, Warrant }
import ./ui/game
import ./ui/handbook { HandbookButton }
import ./ui/keys
import ./ui/masthead { Masthead }
import ./ui/office { Office }
import ./ui/place_tabs { PlaceTabs }
import ./ui/sounds { SoundButton }
import ./ui/stage { Stage }
import ./ui/toolbar { Toolbar }

view Page() {
  <div class="company light" on.keydown={keys.press(event)}>
    <Masthead><SoundButton/><HandbookButton/></Masthead>
    <main>
      <section class="outdoors">
        <PlaceTabs/>
        <tabs.Panel id="places" class="grounds"><Stage/><Toolbar/><Closure/></tabs.Panel>
      </section>
      <Office/>
    </main>
    if game.is_celebrating { <Warrant/> }
    <dialog.ConfirmDialog/>
    <toasts.ToastList/>
    <tooltips.Tooltips/>
  </div>
}
