// Says in words what the plan shows.
import ../rules/wording
import ../state/document
import ../state/moment
import ../state/playhead

pub view Caption() {
  live seats = document.scene.house.seats.size.with_noun("seat")

  <header class="caption">
    <p id="verdict">
      if moment.tableau.speaker is some(speaker) {
        <b class="actor-{document.color_of(speaker.name)}">{speaker.name}</b>
        if moment.hidden_count == 0 {
          " is seen from every seat"
        } else {
          " is hidden from "
          <strong>"{moment.hidden_count} of {@seats}"</strong>
          " by {wording.list_of(moment.blockers.filter_map(name => name))}"
        }
      } else if playhead.cue is none {
        "Opening places"
      } else {
        "Nobody is speaking"
      }
    </p>
  </header>
}
