// The thing that's picked on the plan.
import ../rules/arranging { Thing }
import ./document

var wanted: Thing? = none
var watched_label: Text? = none

// An undo can take the thing away.
pub live picked: Thing? = {
  thing = try @wanted
  arranging.spot_of(document.scene, thing).map(_ => thing)
}

// The seat whose view is shown. Until one is chosen, it's the one that loses the most words.
pub live watching: Size? = document.saved.house.seats.find_where(
  seat => seat.label() == @watched_label
) else document.surveyed.words_lost.find_min_by(lost => -lost)

pub fn pick(thing: Thing) {
  document.keep_typing()
  @wanted = thing
  if thing is :seat(index) { watch_from(index) }
}

pub fn watch_from(index: Size) {
  @watched_label = document.saved.house.seats.get(index)?.label()
}

pub fn clear() {
  document.keep_typing()
  @wanted = none
}

pub fn remove_picked() {
  thing = @picked else return
  document.change(scene => arranging.remove(edit scene, thing))
  clear()
}
