// Starts, rewrites, opens and downloads scenes.
import browser
import json
import unicode
import widgets/dialog
import widgets/toasts
import ../rules/carrying { LostMove }
import ../rules/renaming { Renaming }
import ../rules/sample
import ../rules/scene { Scene }
import ../rules/wording
import ./document
import ./playhead
import ./questions { Question }
import ./screens
import ./selection

pub type Writing = new_scene | rewrite

// What the text editor is open for, if it is.
pub var writing: Writing? = none

// What the text editor edits.
pub data Manuscript { title: Text = "", source: Text = "" }

pub live manuscript = Manuscript { title: document.saved.title, source: document.saved.source }

pub fn start_writing(purpose: Writing) {
  playhead.pause()
  @writing = purpose
}

pub fn stop_writing() { @writing = none }

// A new scene is played in the same theater, so it keeps the seats.
pub fn start_scene(title: Str, source: Str, keeps_furniture: Bool) {
  await open(last => {
    Scene(tidy_title(title), source, last.furniture.filter(_ => keeps_furniture), last.house)
  })
}

// `first` is what the editor opened with.
pub fn rewrite(first: Manuscript, typed: Manuscript) {
  // Another tab can change the scene while we ask, so a yes only covers the text that was there,
  // and the actor and the moves that were named.
  var replaceable = first, is_same_actor = Map<Renaming, Bool>(), agreed = List<LostMove>()
  loop {
    if @manuscript != replaceable {
      replaceable = @manuscript
      if await agrees_to_replace() { continue } else { return }
    }

    // An earlier version may have read the text differently, and that stays until it's edited.
    var revised = Scene { ..document.saved, title: tidy_title(typed.title) }
    is_edited = typed.source != revised.source
    if is_edited and renaming.implied_by(revised, typed.source) is some(correction) {
      if not is_same_actor.has(correction) {
        answer = await questions.ask(correcting(correction))
        if answer == :back { return }
        is_same_actor[correction] = answer == :first
        continue
      }

      if is_same_actor[correction] { correction.apply(edit revised) }
    }

    lost = if is_edited { revised.rewrite(typed.source) } else { [] }
    if lost.is_empty() or lost == agreed {
      document.change(it => it = copy revised)
      return return_to_top()
    }

    if not await agrees_to_drop(lost) { return }
    agreed = lost
  }
}

fn agrees_to_replace() -> Bool {
  question = "Replace another tab’s changes?"
  detail = "It has saved a different title or text since you opened this editor."
  await dialog.confirm(question, detail: detail, accept: "Replace", decline: "Keep editing")
}

fn correcting(name: Renaming) -> Question {
  Question {
    title: "Is {name.to} the same actor as {name.from}?",
    detail: "If so, {name.from} takes the new name, and keeps their height, opening place, color and moves.",
    first: "Yes, the same actor",
    second: "No, a new actor",
  }
}

fn agrees_to_drop(lost: [LostMove]) -> Bool {
  question = "Drop {lost.size.with_noun("move")}?"
  detail =
    "The new text has no cue for {wording.list_of(lost.map(it => "{it.actor} on “{it.word}”"))}."
  await dialog.confirm(question, detail: detail, accept: "Drop", decline: "Keep editing")
}

fn tidy_title(typed: Str) -> Text {
  if unicode.trim(typed).is_empty() { "Untitled scene" } else { unicode.trim(typed) }
}

pub action open_sample() {
  skip if running

  await open(_ => sample.box_tree_scene())
}

pub action open_file(file: File) {
  queue if running

  if await Files.read_text(file) is some(text) and Scene.read(text) is some(scene) {
    await open(_ => scene)
  } else {
    toasts.show("That file isn’t a scene that was saved from Sightlines.", kind: :error)
  }
}

pub fn download(scene: Scene) {
  Files.download(File([json.encode(scene)], "{scene.title}.json"))
}

// Replaces the scene with the one that `follow` makes from it, unless the director goes back.
fn open(follow: fn(Scene) -> Scene) {
  document.keep_typing()

  // Another tab can change the scene while we ask, so a yes only covers the one that was there.
  var agreed: Scene? = none
  while document.saved != agreed and would_lose_work(document.saved, follow(document.saved)) {
    going = copy document.saved
    match await questions.ask(replacing(going.title, has_changed: agreed is not none)) {
      :first => download(going)
      :second => {}
      :back => return
    }

    agreed = going
  }

  scene = follow(document.saved)
  if scene != document.saved {
    toasts.show("This replaces “{document.saved.title}”. Undo brings that back.")
  }

  document.change(it => it = scene)
  return_to_top()
}

fn would_lose_work(going: Scene, coming: Scene) -> Bool {
  going != coming and going != sample.box_tree_scene()
}

fn replacing(title: Str, has_changed: Bool) -> Question {
  news = if has_changed { "Another tab has just changed it. " } else { "" }
  Question {
    title: "Replace “{title}”?",
    detail: "{news}The browser keeps only one scene, so save the old one if you’ll want it again.",
    first: "Save to a file and replace",
    second: "Just replace it",
  }
}

fn return_to_top() {
  stop_writing()
  selection.clear()
  playhead.go_to(none)
  screens.show(:blocking)
}
