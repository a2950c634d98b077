// The ground plan. One unit of the drawing is a centimeter.
import ../rules/arranging { Thing }
import ../rules/cast { Figure }
import ../rules/ground { Bounds, Spot }
import ../rules/walks { Track, Walk }
import ../state/document
import ../state/dragging
import ../state/moment
import ../state/playhead
import ../state/pointers
import ../state/selection
import ./symbols {
  ActorSymbol, MarkSymbol, PieceSymbol, SeatSymbol, SetFromAbove, StageFloor, WalkArrow,
}

// A large room is drawn small, so its names and handles are enlarged, until the plan is zoomed in.
pub view Plan(zoom: F64) {
  live room = document.scene.house.room()
  live scale = max(symbols.scale_for(@room) / zoom, 1.0).round_to(2)

  <svg
    id="plan"
    role="group"
    aria-label="Ground plan"
    viewBox="{@room.left} {@room.top} {@room.width()} {@room.depth()}"
    on.pointerdown={pointers.press_floor(event)}
    on.pointermove={dragging.follow(event)}
    on.pointerup={dragging.release(event)}
    on.pointercancel={dragging.cancel()}
  >
    <Boards stage={document.scene.house.stage.edges()} scale={@scale}/>
    <SetFromAbove pieces={document.scene.furniture} scale={@scale}>
      view placed(index, piece) {
        <Placed thing={:piece(index)} at={piece.at} label={piece.name}>
          <PieceSymbol piece={piece} scale={@scale}/>
        </Placed>
      }
      view lighting() {
        if moment.tableau.speaker is some(speaker) { <Light speaker={speaker}/> }
      }
    </SetFromAbove>
    for index, seat in document.scene.house.seats key index {
      <Placed thing={:seat(index)} at={seat.at} label="Seat {seat.label()}">
        <SeatSymbol
          seat={seat}
          is_shaded={moment.blockers.get(index) is some(some(_))}
          scale={@scale}
        />
      </Placed>
    }
    if selection.watching is some(index) and document.scene.house.seats.get(index) is some(seat) {
      <Watcher at={seat.at}/>
    }
    for track in document.played.tracks key track.actor.name {
      <Marks track={track} scale={@scale}/>
    }
    if @scale > 1.0 {
      for figure in moment.tableau.figures key figure.name {
        <Handle figure={figure} scale={@scale}/>
      }
    }
    for figure in moment.tableau.figures key figure.name {
      <Placed thing={:actor(figure.name)} at={figure.at} label={figure.name}>
        <ActorSymbol figure={figure} is_speaking={moment.tableau.speaker == figure} scale={@scale}/>
      </Placed>
    }
  </svg>
}

// The plan shows the walks of the current line, those that are under way, and the one that's
// picked.
fn is_shown(name: Str, walk: Walk) -> Bool {
  walk.cue.line == playhead.cue?.line
    or min(walk.cued_at, walk.start) <= playhead.time < walk.end
    or selection.picked == Thing.mark(name, walk.cue)
}

// An element that hears both a press and a move keeps the pointer until it's let go, even off the
// plan. That's all that the empty `on.pointermove` is for, since the moves bubble up to the plan.
view Placed(thing: Thing, at: Spot, label: Str, children: view()) {
  // Seats are too many to tab through, so Tab only stops at the one whose view is shown.
  <g
    class="placed"
    role="button"
    tabindex={if thing is :seat(index) and selection.watching != index { -1 } else { 0 }}
    aria-label={label}
    aria-pressed={selection.picked == thing}
    transform="translate({at.x} {at.y})"
    on.pointerdown={pointers.press_thing(thing, at, event)}
    on.pointermove={}
    on.keydown.enter={selection.pick(thing)}
  >
    children()
  </g>
}

// A wider target to drag an actor by. These go under all the actors, so that none covers a
// neighbor. It keeps the pointer by an empty `on.pointermove`, as `Placed` does.
view Handle(figure: Figure, scale: F64) {
  <circle
    class="handle actor-{document.color_of(figure.name)}"
    aria-hidden="true"
    cx={figure.at.x}
    cy={figure.at.y}
    r={F64(cast.shoulder_width / 2) * scale}
    on.pointerdown={pointers.press_thing(:actor(figure.name), figure.at, event)}
    on.pointermove={}
  />
}

view Marks(track: Track, scale: F64) {
  live name = track.actor.name
  live shown = track.walks.filter(walk => is_shown(@name, walk))

  for walk in @shown key (walk.cue.line, walk.cue.word) {
    word = document.scene.script.word_at(walk.cue) else continue
    <WalkArrow name={@name} from={walk.from} to={walk.move.to} scale={scale}/>
    <Placed thing={:mark(@name, walk.cue)} at={walk.move.to} label="{@name}’s mark on {word}">
      <MarkSymbol name={@name} caption="“{word}”" scale={scale}/>
    </Placed>
  }
}

// A pool of light on the speaker, and a ray from each seat that can't see them.
view Light(speaker: Figure) {
  <g class="lighting" aria-hidden="true">
    <radialGradient id="pool">
      <stop offset="0" stop-color="#ffd98a" stop-opacity="0.6"/>
      <stop offset="1" stop-color="#ffd98a" stop-opacity="0"/>
    </radialGradient>
    <circle cx={speaker.at.x} cy={speaker.at.y} r="130" fill="url(#pool)"/>
    for index, seat in document.scene.house.seats key index {
      if moment.blockers.get(index) is some(some(_)) {
        <path class="ray" d="M {speaker.at.x} {speaker.at.y} L {seat.at.x} {seat.at.y}"/>
      }
    }
  </g>
}

// Rings the seat whose view is shown, and draws its line of sight.
view Watcher(at: Spot) {
  <g class="watcher" aria-hidden="true">
    <rect x={at.x - 29} y={at.y - 28} width="58" height="56" rx="16"/>
    if moment.tableau.speaker is some(speaker) {
      <path d="M {at.x} {at.y} L {speaker.at.x} {speaker.at.y}"/>
    }
  </g>
}

view Boards(stage: Bounds, scale: F64) {
  // The three names need 400 cm between them.
  live fitted = min(scale, F64(stage.width()) / 400.0)

  <g class="boards" aria-hidden="true">
    <StageFloor stage={stage} rx="6"/>
    for meter in 1..stage.width().ceil_div(100) {
      <path d="M {stage.left + meter * 100} {stage.top} V {stage.bottom}"/>
    }
    for meter in 1..stage.depth().ceil_div(100) {
      <path d="M {stage.left} {stage.top + meter * 100} H {stage.right}"/>
    }
    for (name, x, inset) in [
      ("UPSTAGE", 0, 0),
      ("STAGE RIGHT", stage.left, 75),
      ("STAGE LEFT", stage.right, -70),
    ]
        key name {
      <text transform="translate({x} {stage.top}) scale({@fitted})" x={inset} y="-18">{name}</text>
    }
  </g>
}
