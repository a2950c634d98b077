// The scene that's open. It's saved in the browser at each change, and each change can be undone.
import storage
import extra/undo
import ../rules/performance { Performance }
import ../rules/sample
import ../rules/scene { Scene }
import ../rules/survey { Survey }

var history = undo.History<Scene>.new(max_steps: 100)

// What the scene would be if the drag or the slider in hand were let go now.
var draft: Scene? = none

// The scene with the name or note that's being typed. To save each letter would check the whole
// scene each time, so whatever takes the field away has to call `keep_typing`.
var typed: Scene? = none

live store = storage.slot(
  "scene",
  sample.box_tree_scene(),
  from_text: Scene.read,
  on.outside_change: forget_own_steps(),
)

pub live saved = @store.value
pub live scene = @draft else @saved
pub live played = Performance(@scene)
pub live surveyed = Survey(@saved)
pub live is_unreadable = @store.is_unreadable
pub live can_undo = @history.can_undo()
pub live can_redo = @history.can_redo()

// No control may leave a speaker out of the cast, or put an actor in it twice.
tested claim @saved.cast_matches_script()

pub fn change(make_change: fn(edit Scene)) {
  keep_typing()
  var changed = copy @saved
  make_change(edit changed)
  save(changed)
}

fn save(changed: Scene) {
  if changed == @saved { return }
  @history.record(@saved)
  @store.set(changed)
}

pub fn type_in(make_change: fn(edit Scene)) {
  var changed = @saved
  make_change(edit changed)
  @typed = changed
}

pub fn keep_typing() { save(@typed.take() else return) }

task keep_typing_as_page_goes {
  run while @typed is not none

  await Window.wait_for(["pagehide", "visibilitychange"])
  keep_typing()
}

pub fn try_out(make_change: fn(edit Scene)) {
  var changed = @saved
  make_change(edit changed)
  @draft = if changed == @saved { none } else { changed }
}

pub fn keep_draft() {
  kept = @draft.take() else return
  change(it => it = kept)
}

pub fn drop_draft() { @draft = none }

// Another tab has changed the scene, and our draft, our typing or an undo would erase its work.
fn forget_own_steps() {
  @history.clear()
  @typed = none
  drop_draft()
}

pub fn take_back() {
  keep_typing()
  var earlier = copy @saved
  if @history.undo(edit earlier) { @store.set(earlier) }
}

pub fn redo() {
  keep_typing()
  var later = copy @saved
  if @history.redo(edit later) { @store.set(later) }
}

// Which of the style sheet's eight colors an actor has.
pub fn color_of(name: Str) -> Int { (@saved.actor_index(name) else 0) % 8 }
