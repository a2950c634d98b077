// Moves things on the plan. A drag only previews its change, and saves it as one step when it ends.
import ../rules/arranging { Thing }
import ../rules/ground { Spot }
import ./document
import ./playhead
import ./selection

// A press that wanders by fewer pixels than this is a click.
const slack = 4.0

// `goal` is none until the pointer has really moved.
data Drag {
  thing: Thing,
  from: Spot,
  pointer: Int,
  press_x: F64,
  press_y: F64,
  goal: (Int, Int)? = none,
}

var drag: Drag? = none

pub live held: Thing? = if @drag?.goal is none { none } else { @drag?.thing }

// Once the scene has begun, to move an actor is to give them a walk on the current word.
fn moved_by(thing: Thing) -> Thing {
  if thing is :actor(name) and playhead.cue is some(cue) { :mark(name, cue) } else { thing }
}

pub fn grab(thing: Thing, from: Spot, event: PointerEvent) {
  if event.button != 0 or (@drag?.pointer else event.id) != event.id { return }

  // The scene plays on while someone tries different seats.
  if thing is not :seat(_) { playhead.pause() }
  selection.pick(thing)
  @drag = Drag {
    thing: moved_by(thing),
    from,
    pointer: event.id,
    press_x: event.client_x,
    press_y: event.client_y,
  }
}

// The event has to be the plan's own, since its size gives the scale.
pub fn follow(event: PointerEvent) {
  current = @drag else return
  (across, down) = (event.client_x - current.press_x, event.client_y - current.press_y)
  if event.id != current.pointer or (current.goal is none and across.hypot(down) < slack) { return }

  room = document.saved.house.room()
  cm_a_pixel = max(F64(room.width()) / event.width, F64(room.depth()) / event.height)
  x = current.from.x + (across * cm_a_pixel).round().to_int_clamped(-5000, 5000)
  y = current.from.y + (down * cm_a_pixel).round().to_int_clamped(-5000, 5000)
  @drag = Drag { ..current, goal: (x, y) }

  // A walk can start before the first word, so only at 0:00 is an actor sure to be on their opening
  // place.
  if current.thing is :actor(_) { playhead.go_to(none) }
  document.try_out(scene => arranging.place(edit scene, current.thing, x, y))
}

pub fn release(event: PointerEvent) {
  current = @drag else return
  if event.id != current.pointer { return }
  cancel()
  if current.goal is some((x, y)) { put(current.thing, x, y) }
}

pub fn cancel() {
  @drag = none
  document.drop_draft()
}

// Moves what's picked from the keyboard.
pub fn nudge(across: Int, down: Int) {
  thing = moved_by(selection.picked else return)
  from = arranging.spot_of(document.saved, thing) else where_walker_is(thing) else return
  playhead.pause()
  put(thing, from.x + across, from.y + down)
}

fn where_walker_is(thing: Thing) -> Spot? {
  :mark(name, _) = thing else return none
  document.played.track_of(name)?.stance_at(playhead.time).at
}

fn put(thing: Thing, x: Int, y: Int) {
  document.change(scene => arranging.place(edit scene, thing, x, y))
  selection.pick(thing)
}
