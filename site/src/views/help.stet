import icons { Icon }
import widgets/dialog
import widgets/shortcuts
import ../state/commands

pub view Help() {
  var is_open = false

  <button class="ghost icon" aria-label="Help" data-tip="Help" on.click={@is_open = true}>
    <Icon name={icons.circle_question_mark}/>
  </button>
  if @is_open {
    <dialog.Dialog aria-label="How it works" on.close={@is_open = false}>
      <div class="stack">
        <div class="row">
          <h2>"How it works"</h2>
          <button class="end" on.click={@is_open = false}>"Close"</button>
        </div>
        <ol>
          <li>"Paste a scene, and drag the actors to their opening places."</li>
          <li>"Set the stage’s size, add furniture and platforms, and arrange the seats."</li>
          <li>"Pick a word in the script, then drag an actor. They’ll walk on that word."</li>
          <li>
            "To have them there by that word instead, pick the move’s flag and choose Arrive."
          </li>
          <li>
            "Play it. A seat turns red while someone or something hides the speaker’s face from it."
          </li>
        </ol>
        <p>"Tab and Enter pick things on the plan. Tab stops at the seat whose view is shown."</p>
        <shortcuts.Sheet commands={commands.all}/>
      </div>
    </dialog.Dialog>
  }
}
