import widgets/toasts
import widgets/tooltips
import ./ui/masthead { Masthead }
import ./ui/stage { Stage }

view Page() {
  <div class="company light">
    <Masthead></Masthead>
    <main>
      <Stage/>
    </main>
    <toasts.ToastList/>
    <tooltips.Tooltips/>
  </div>
}
