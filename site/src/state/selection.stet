// The thing that's picked on the plan.
import ../rules/arranging { Thing }
import ./document

var wanted: Thing? = none

// An undo can take the thing away.
pub live picked: Thing? = {
  thing = try @wanted
  arranging.spot_of(document.scene, thing).map(_ => thing)
}

pub fn pick(thing: Thing) { @wanted = thing }

pub fn clear() { @wanted = none }

pub fn remove_picked() {
  thing = @picked else return
  document.change(scene => arranging.remove(edit scene, thing))
  clear()
}
