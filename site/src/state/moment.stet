// What the audience would see right now.
import ../rules/cast { Figure, Stance }
import ../rules/script
import ./document
import ./dragging
import ./playhead

// While a mark is dragged, its actor is shown on it, so that the seats answer for the new place.
pub live stand_in = figure_on_held_mark()

fn figure_on_held_mark() -> Figure? {
  :mark(name, cue) = try dragging.held else return none
  move = try document.scene.script.move_on(cue, name)
  stance = Stance { at: move.to, posture: move.posture }
  document.played.track_of(name)?.actor.figure(stance, document.scene.furniture)
}

pub live tableau = {
  actual = document.played.tableau_at(playhead.time)
  if @stand_in is some(figure) { actual.with_figure(figure) } else { actual }
}

// The name, such as "All", that the current word is said under, if it's a shared one.
pub live shared_by: Text? = {
  name = try document.scene.script.said_by(try document.played.beat_at(playhead.time)?.cue)
  if script.is_shared(name) { name } else { none }
}

// For each seat, what hides the speaker from it.
pub live blockers = @tableau.blockers(document.scene)
pub live hidden_count = @blockers.count(blocker => blocker is not none)
