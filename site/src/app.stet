import widgets/toasts
import widgets/tooltips
import ./views/desk { Desk }

view Page() {
  <div class="app dark">
    <main><Desk/></main>
    <toasts.ToastList/>
    <tooltips.Tooltips/>
  </div>
}
