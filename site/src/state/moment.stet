// What the audience would see right now.
import ./document
import ./playhead

pub live tableau = document.played.tableau_at(document.scene, playhead.time)

// For each seat, what hides the speaker from it.
pub live blockers = @tableau.blockers(document.scene)
pub live hidden_count = @blockers.count(blocker => blocker is not none)
