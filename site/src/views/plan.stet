// The ground plan. One unit of the drawing is a centimeter.
import ../rules/cast { Figure }
import ../rules/ground { Spot, stage }
import ../state/document
import ../state/moment
import ./symbols { ActorSymbol, PieceSymbol, SeatSymbol }

pub view Plan() {
  live room = document.scene.house.room()

  <svg
    id="plan"
    role="group"
    aria-label="Ground plan"
    viewBox="{@room.left} {@room.top} {@room.width()} {@room.depth()}"
  >
    <Boards/>
    if moment.tableau.speaker is some(speaker) { <Light speaker={speaker}/> }
    for index, piece in document.scene.furniture key index {
      <Placed at={piece.at} label={piece.name}><PieceSymbol piece={piece}/></Placed>
    }
    for index, seat in document.scene.house.seats key index {
      <Placed at={seat.at} label="Seat {seat.label()}">
        <SeatSymbol seat={seat} is_shaded={moment.blockers.get(index) is some(some(_))}/>
      </Placed>
    }
    for figure in moment.tableau.figures key figure.name {
      <Placed at={figure.at} label={figure.name}>
        <ActorSymbol figure={figure} is_speaking={moment.tableau.speaker == figure}/>
      </Placed>
    }
  </svg>
}

view Placed(at: Spot, label: Str, children: view()) {
  <g aria-label={label} transform="translate({at.x} {at.y})">children()</g>
}

// A pool of light on the speaker, and a ray from each seat that can't see them.
view Light(speaker: Figure) {
  <g class="lighting" aria-hidden="true">
    <radialGradient id="pool">
      <stop offset="0" stop-color="#ffd98a" stop-opacity="0.6"/>
      <stop offset="1" stop-color="#ffd98a" stop-opacity="0"/>
    </radialGradient>
    <circle cx={speaker.at.x} cy={speaker.at.y} r="130" fill="url(#pool)"/>
    for index, seat in document.scene.house.seats key index {
      if moment.blockers.get(index) is some(some(_)) {
        <path class="ray" d="M {speaker.at.x} {speaker.at.y} L {seat.at.x} {seat.at.y}"/>
      }
    }
  </g>
}

view Boards() {
  <g class="boards" aria-hidden="true">
    <rect x={stage.left} y={stage.top} width={stage.width()} height={stage.depth()} rx="6"/>
    for meter in 1..stage.width() / 100 {
      <path d="M {stage.left + meter * 100} {stage.top} V {stage.bottom}"/>
    }
    for meter in 1..stage.depth() / 100 {
      <path d="M {stage.left} {stage.top + meter * 100} H {stage.right}"/>
    }
    <text x="0" y={stage.top - 18}>"UPSTAGE"</text>
    <text x={stage.left + 75} y={stage.top - 18}>"STAGE RIGHT"</text>
    <text x={stage.right - 70} y={stage.top - 18}>"STAGE LEFT"</text>
  </g>
}
