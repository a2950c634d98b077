// The whole scene at a glance: how many seats lose each word, and when each actor speaks and walks.
import icons { Icon }
import ../rules/timing { Beat }
import ../rules/walks { Track }
import ../rules/wording
import ../state/document
import ../state/playhead

pub view Timeline() {
  live length = document.played.length

  <section class="timeline" aria-label="Timeline">
    <Transport/>
    <div class="lanes">
      <Losses/>
      for track in document.played.tracks key track.actor.name { <Lane track={track}/> }
      <div class="scrubber">
        <input
          type="range"
          aria-label="Playhead"
          aria-valuetext={wording.clock(playhead.time)}
          min="0"
          max={@length.round_up(50)}
          step="50"
          value={playhead.time}
          on.input={playhead.seek(value)}
          on.pointerdown={playhead.pause()}
        />
        <div class="needle" style.left="{percent(playhead.time)}%"></div>
      </div>
    </div>
  </section>
}

fn percent(ms: Int) -> F64 { (F64(ms) * 100.0 / F64(document.played.length)).round_to(3) }

view Transport() {
  <div class="transport">
    <button
      class="ghost icon"
      aria-label="Previous line"
      data-tip="Previous line"
      on.click={playhead.previous_line()}
    >
      <Icon name={icons.skip_back}/>
    </button>
    <button
      class="primary icon"
      aria-label={if playhead.is_playing { "Pause" } else { "Play" }}
      on.click={playhead.play_or_pause()}
    >
      <Icon name={if playhead.is_playing { icons.pause } else { icons.play }}/>
    </button>
    <button
      class="ghost icon"
      aria-label="Next line"
      data-tip="Next line"
      on.click={playhead.next_line()}
    >
      <Icon name={icons.skip_forward}/>
    </button>
    <span id="clock">
      "{wording.clock(playhead.time)} / {wording.clock(document.played.length)}"
    </span>
  </div>
}

view Losses() {
  live seats = document.saved.house.seats.size

  <span class="name">"Seats hidden"</span>
  <div class="lane losses">
    for index, beat in document.played.beats key index {
      count = hidden_count(beat)
      if count > 0 {
        <Bar class="lost" start={beat.start} end={beat.end} style.height="{count * 100 / @seats}%"/>
      }
    }
  </div>
}

fn hidden_count(beat: Beat) -> Int {
  document.surveyed.lines.get(beat.cue.line)?.hidden_counts.get(beat.cue.word) else 0
}

view Lane(track: Track) {
  live color = document.color_of(track.actor.name)

  <span class="name actor-{@color}">{track.actor.name}</span>
  <div class="lane actor-{@color}">
    for (start, end) in document.played.speeches_of(track.actor.name) key start {
      <Bar class="talking" start={start} end={end}/>
    }
    for index, walk in track.walks key index {
      <Bar class="walking" start={walk.start} end={walk.end}/>
    }
  </div>
}

view Bar(start: Int, end: Int, ...div) {
  <div style.left="{percent(start)}%" style.width="{percent(end - start)}%" ...></div>
}
