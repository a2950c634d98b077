// A sheet for each actor, to print and hand out.
import icons { Icon }
import ../rules/cue_sheet { Departure, Entry, Quote }
import ../rules/walks { Track }
import ../state/document
import ./symbols { Footprint, StageFloor, WalkArrow }

pub view CueSheets() {
  <div class="handout">
    <header>
      <hgroup>
        <h2>"Cue sheets"</h2>
        <p>
          "Each actor sets off or arrives on the word in bold. Each sheet prints on a page of its own."
        </p>
      </hgroup>
      <button class="primary" on.click={Window.print()}><Icon name={icons.printer}/>"Print"</button>
    </header>
    <div class="sheets">
      for track in document.played.tracks key track.actor.name { <Sheet track={track}/> }
    </div>
  </div>
}

view Sheet(track: Track) {
  live entries = cue_sheet.entries(document.scene, document.played, track)
  live opening = track.actor.opening

  <article class="cue-sheet light actor-{document.color_of(track.actor.name)}">
    <h3>{track.actor.name}</h3>
    <small>{document.saved.title}</small>
    <Route track={track}/>
    <p class="opening">
      "Begin {cue_sheet.place_name(document.saved, @opening.at)}, {@opening.posture.state}."
    </p>
    if @entries.is_empty() { <p>"You have no moves in this scene."</p> }
    <ol>
      for entry in @entries key (entry.cue.line, entry.cue.word) {
        number = track.walks.find_where(walk => walk.cue == entry.cue)
        <li class.cut={number is none}>
          <span class="step">{number.map(it => "{it + 1}") else "–"}</span>
          <Prompt entry={entry}/>
        </li>
      }
    </ol>
  </article>
}

pub view Prompt(entry: Entry) {
  <div class="prompt">
    if entry.departure is some(departure) { <SetOff departure={departure}/> }
    <p class="cue">
      if entry.move.on_word == :arrive { <em>"Arrive on "</em> }
      <Quoted quote={entry.quote}/>
    </p>
    <p class="instruction">"{entry.instruction}. " <i>{entry.move.note}</i></p>
    for warning in entry.warnings {
      <p class="caution"><Icon name={icons.triangle_alert}/>{warning}</p>
    }
  </div>
}

view SetOff(departure: Departure) {
  <p class="departure">
    match departure {
      :top_of_scene => <em>"Set off at the top of the scene"</em>
      :on(quote) => {
        <em>"Set off on "</em>
        <Quoted quote={quote}/>
      }
      :pause_after(quote) => {
        <em>"Set off in the pause after "</em>
        <Quoted quote={quote}/>
      }
    }
  </p>
}

view Quoted(quote: Quote) {
  <span>"{quote.speaker}: "</span>
  {quote.lead_in}
  <b>{quote.word}</b>
}

view Route(track: Track) {
  live stage = document.saved.house.stage.edges()
  live wings = document.saved.house.stage.with_wings()
  live scale = symbols.scale_for(@wings)

  <svg
    class="route"
    viewBox="{@wings.left - 40} {@wings.top - 35} {@wings.width() + 80} {@wings.depth() + 70}"
    role="img"
    aria-label="{track.actor.name}’s route, with upstage at the top"
  >
    <StageFloor class="boards" stage={@stage}/>
    <text class="edge" y={@stage.top - 30}>"UPSTAGE"</text>
    for index, piece in document.saved.furniture key index {
      <g
        opacity={if piece.kind == :platform { 0.1 } else { 0.25 }}
        transform="translate({piece.at.x} {piece.at.y})"
      >
        <Footprint piece={piece}/>
      </g>
    }
    for index, walk in track.walks key index {
      <WalkArrow name={track.actor.name} from={walk.from} to={walk.move.to} scale={@scale}/>
    }
    <circle
      class="start"
      cx={track.actor.opening.at.x}
      cy={track.actor.opening.at.y}
      r={16.0 * @scale}
    />
    for index, walk in track.walks key index {
      <g class="stop" transform="translate({walk.move.to.x} {walk.move.to.y})">
        <circle r={26.0 * @scale}/>
        <text transform="scale({@scale})">"{index + 1}"</text>
      </g>
    }
  </svg>
}
