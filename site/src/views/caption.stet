// Says in words what the plan shows.
import ../rules/wording
import ../state/document
import ../state/moment
import ../state/playhead
import ../state/selection

pub view Caption() {
  live seats = document.scene.house.seats.size.with_noun("seat")

  <header class="caption">
    <p id="verdict">
      if moment.tableau.speaker is some(speaker) {
        <b class="actor-{document.color_of(speaker.name)}">{speaker.name}</b>
        if moment.hidden_count == 0 {
          " is seen from every seat"
        } else {
          " is hidden from "
          <strong>"{moment.hidden_count} of {@seats}"</strong>
          " by {wording.list_of(moment.blockers.filter_map(name => name), most: 3)}"
        }
      } else if moment.shared_by is some(name) {
        "Said by {name}. Shared lines aren’t checked."
      } else if playhead.cue is none {
        "Opening places"
      } else {
        "Nobody is speaking"
      }
    </p>
    <p id="hint">{hint()}</p>
  </header>
}

fn hint() -> Text {
  if moment.stand_in is some(figure) {
    return "This is how it would be with {figure.name} on the mark."
  }

  cue = playhead.cue
    else return "Drag the actors to where they start, then pick a word in the script."
  word = document.saved.script.word_at(cue) else ""
  if playhead.is_playing { return "Pick any seat to watch from it." }
  if selection.picked is some(:mark(name, tied_to)) and tied_to == cue {
    arrives = document.saved.script.move_on(cue, name)?.on_word is some(:arrive)
    play = if arrives { "Play from earlier" } else { "Play on" }
    return "{play} to see {name} take the walk that’s tied to “{word}”"
  }

  "Drag an actor to give them a walk on “{word}”"
}
