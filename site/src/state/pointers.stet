// Decides whether a press on the plan drags, pans or zooms.
//
//     The first finger lands on   By itself it   A pinch is followed by
//     a thing                     drags that     this file
//     the bare floor              pans           the frame round the plan
//     the zoom buttons            presses one    this file
//
// A later finger always makes a pinch, and calls off any drag. A mouse or a pen acts as a first
// finger does, but is never part of a pinch.
//
// The frame pans and zooms for any press that reaches it. So it mustn't hear of one on a thing, or
// a drag would pan as well, and then it can't follow the pinch that such a finger begins.
import extra/gestures { Motion }
import ../rules/arranging { Thing }
import ../rules/ground { Spot }
import ./commands
import ./dragging

var fingers = gestures.Pointers.new()

// This is true from when a first finger lands on the bare floor until the last one lifts.
var frame_has_fingers = false

pub live is_pinching = @fingers.count() > 1

// A later finger bubbles on, and so counts as a press on the bare floor.
pub fn press_thing(thing: Thing, at: Spot, event: PointerEvent) {
  if event.touch and @fingers.count() > 0 { return }
  note_finger(event)
  event.stop_propagation()
  dragging.grab(thing, at, event)
}

pub fn press_floor(event: PointerEvent) {
  commands.run(:let_go)
  if event.touch and @fingers.count() == 0 { @frame_has_fingers = true }
  note_finger(event)
}

// The zoom buttons cover a corner of the plan, so a finger on them counts too. A press that has
// bubbled here from the floor has been dealt with, and this adds nothing to it.
pub fn press_frame(event: PointerEvent) {
  note_finger(event)
  if @is_pinching { dragging.cancel() }
}

// To note the same finger twice does no harm.
fn note_finger(event: PointerEvent) {
  if not event.touch { return }
  if not @frame_has_fingers { event.stop_propagation() }
  @fingers.press(in_window(event))
}

// How to zoom, for a pinch that the frame isn't following. The event has to be the frame's, and the
// motion is measured from its corner.
pub fn follow_pinch(event: PointerEvent) -> Motion? {
  motion = try @fingers.move(in_window(event))
  if @frame_has_fingers or not @is_pinching { return none }
  Motion {
    ..motion,
    x: motion.x - event.client_x + event.x,
    y: motion.y - event.client_y + event.y,
  }
}

pub fn lift(event: PointerEvent) {
  @fingers.cancel(event)
  if @fingers.count() == 0 { @frame_has_fingers = false }
}

pub fn forget_fingers() {
  (@fingers, @frame_has_fingers) = (gestures.Pointers.new(), false)
}

// The events come from different elements, some of which move as the plan zooms.
fn in_window(event: PointerEvent) -> PointerEvent {
  PointerEvent { ..event, x: event.client_x, y: event.client_y }
}
