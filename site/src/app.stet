import widgets/shortcuts
import widgets/toasts
import widgets/tooltips
import ./state/commands
import ./views/desk { Desk }

view Page() {
  var listener = shortcuts.Listener()

  <div
    class="app dark"
    on.keydown={if @listener.press(event, commands.all) is some(chosen) { commands.run(chosen) }}
  >
    <main><Desk/></main>
    <toasts.ToastList/>
    <tooltips.Tooltips/>
  </div>
}
