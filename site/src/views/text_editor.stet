// The dialog in which a scene is pasted or rewritten.
import router
import widgets/dialog
import ../rules/reading
import ../rules/wording
import ../state/library { Manuscript, Writing }

const discard_question = "Discard what you’ve typed?"

const example = """
  VIOLA: What country, friends, is this?
  CAPTAIN: This is Illyria, lady.
  [She looks out to sea.]
  """

pub view TextEditor(purpose: Writing) {
  live is_new = purpose == :new_scene
  var first = if @is_new { Manuscript {} } else { library.manuscript }
  var typed = @first
  var keeps_furniture = false
  live speakers = reading.read_script(@typed.source).lines.filter_map(line => line.speaker)

  task guard_typing {
    run while @typed != @first

    await router.ask_before_leaving(discard_question)
  }

  action close() {
    skip if running

    if @typed == @first
        or await dialog.confirm(discard_question, accept: "Discard", decline: "Keep editing") {
      library.stop_writing()
    }
  }

  fn submit() {
    if @is_new {
      return await library.start_scene(@typed.title, @typed.source, @keeps_furniture)
    }

    await library.rewrite(@first, @typed)
  }

  <dialog.AlertDialog class="editor" aria-labelledby="editor-heading" on.close={close()}>
    <form on.submit={await submit()}>
      <h2 id="editor-heading">
        if @is_new { "A new scene" } else { "The scene’s text" }
      </h2>
      <label>"Title" <input value={edit @typed.title} placeholder="Untitled scene"/></label>
      <label>
        "Text" <textarea autofocus value={edit @typed.source} placeholder={example}></textarea>
      </label>
      <p id="speakers-found" class="muted">
        if @speakers.is_empty() {
          "No speakers found yet."
        } else {
          "Found {@speakers.size.with_noun("line")} for {wording.list_of(@speakers)}."
        }
      </p>
      <Forms/>
      if @is_new {
        <label><input type="checkbox" checked={edit @keeps_furniture}/>"Keep the furniture"</label>
      }
      <footer>
        <button type="button" on.click={close()}>"Cancel"</button>
        <button class="primary" disabled={@speakers.is_empty()}>
          if @is_new { "Start blocking" } else { "Save the text" }
        </button>
      </footer>
    </form>
  </dialog.AlertDialog>
}

view Forms() {
  <div id="forms" class="muted">
    <p>"Begin each speech with the name in capitals, in one of these ways:"</p>
    <ul>
      <li><b>"NAME:"</b>" and the speech"</li>
      <li><b>"NAME."</b>" and the speech"</li>
      <li><b>"NAME"</b>", then a tab or two or more spaces, and the speech"</li>
      <li><b>"NAME"</b>" on a row of its own, with the speech below"</li>
    </ul>
    <p>"Put directions in [square] or (round) brackets. Other rows go to the speaker above."</p>
  </div>
}
