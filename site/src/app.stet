import widgets/tabs
import widgets/toasts
import widgets/tooltips
import ./ui/masthead { Masthead }
import ./ui/office { Office }
import ./ui/place_tabs { PlaceTabs }
import ./ui/stage { Stage }

view Page() {
  <div class="company light">
    <Masthead></Masthead>
    <main>
      <section class="outdoors">
        <PlaceTabs/>
        <tabs.Panel id="places" class="grounds"><Stage/></tabs.Panel>
      </section>
      <Office/>
    </main>
    <toasts.ToastList/>
    <tooltips.Tooltips/>
  </div>
}
