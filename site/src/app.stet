import widgets/dialog
import widgets/shortcuts
import widgets/tabs
import widgets/toasts
import widgets/tooltips
import ./state/commands
import ./state/document
import ./state/library
import ./state/questions
import ./state/screens
import ./views/cue_sheets { CueSheets }
import ./views/desk { Desk }
import ./views/question_dialog { QuestionDialog }
import ./views/report_screen { Report }
import ./views/text_editor { TextEditor }
import ./views/top_bar { TopBar }

view Page() {
  var listener = shortcuts.Listener()

  <div
    class="app dark"
    on.keydown={
      if @listener.press(event, commands.available) is some(chosen) { commands.run(chosen) }
    }
  >
    <TopBar/>
    if document.is_unreadable {
      <p class="alert warning" role="alert">
        "Your saved scene couldn’t be read, so this is the sample."
      </p>
    }
    <main>
      <tabs.Panel id="screens" class="screen">
        match screens.showing {
          :blocking => <Desk/>
          :report => <Report/>
          :cue_sheets => <CueSheets/>
        }
      </tabs.Panel>
    </main>
    if library.writing is some(purpose) { <TextEditor purpose={purpose}/> }
    if questions.showing is some(question) {
      <QuestionDialog key={questions.turn} question={question}/>
    }
    <dialog.ConfirmDialog/>
    <toasts.ToastList/>
    <tooltips.Tooltips/>
  </div>
}
