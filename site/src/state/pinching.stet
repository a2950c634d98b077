// Lets two fingers zoom the plan wherever they land.
//
// The frame round the plan follows a pinch that begins on the bare floor. But a finger on something
// is withheld from it, or a drag would pan as well, so a pinch that begins there is followed here.
import extra/gestures { Motion }

var fingers = gestures.Pointers.new()

// Whether the fingers that are down are being kept from the frame.
var is_withheld = false

pub live is_pinching = @fingers.count() > 1

pub fn would_pinch(event: PointerEvent) -> Bool { event.touch and @fingers.count() > 0 }

// Each element that a press bubbles through may call this. Only the first finger's first call
// decides who follows the pinch.
pub fn land(event: PointerEvent, is_for_frame: Bool = false) {
  if not event.touch { return }
  if @fingers.count() == 0 { @is_withheld = not is_for_frame }
  if @is_withheld { event.stop_propagation() }
  @fingers.press(in_window(event))
}

// The event has to be the frame's, and the motion is measured from its corner.
pub fn follow(event: PointerEvent) -> Motion? {
  motion = try @fingers.move(in_window(event))
  if not (@is_withheld and @is_pinching) { return none }
  Motion {
    ..motion,
    x: motion.x - event.client_x + event.x,
    y: motion.y - event.client_y + event.y,
  }
}

pub fn lift(event: PointerEvent) { @fingers.cancel(event) }

pub fn forget_fingers() { @fingers = gestures.Pointers.new() }

// The events come from different elements, some of which move as the plan zooms.
fn in_window(event: PointerEvent) -> PointerEvent {
  PointerEvent { ..event, x: event.client_x, y: event.client_y }
}
