// The ground plan. One unit of the drawing is a centimeter.
import ../rules/cast { Figure }
import ../rules/furniture { Piece }
import ../rules/ground { stage }
import ../rules/house { Seat }
import ../rules/solids
import ../state/document

pub view Plan() {
  live room = document.scene.house.room()

  <svg
    id="plan"
    role="group"
    aria-label="Ground plan"
    viewBox="{@room.left} {@room.top} {@room.width()} {@room.depth()}"
  >
    <Boards/>
    for index, piece in document.scene.furniture key index { <PieceShape piece={piece}/> }
    for index, seat in document.scene.house.seats key index { <SeatShape seat={seat}/> }
    for figure in document.played.tableau_at(document.scene, 0).figures key figure.name {
      <Token figure={figure}/>
    }
  </svg>
}

view Boards() {
  <g class="boards" aria-hidden="true">
    <rect x={stage.left} y={stage.top} width={stage.width()} height={stage.depth()} rx="6"/>
    for meter in 1..stage.width() / 100 {
      <path d="M {stage.left + meter * 100} {stage.top} V {stage.bottom}"/>
    }
    for meter in 1..stage.depth() / 100 {
      <path d="M {stage.left} {stage.top + meter * 100} H {stage.right}"/>
    }
    <text x="0" y={stage.top - 18}>"UPSTAGE"</text>
    <text x={stage.left + 75} y={stage.top - 18}>"STAGE RIGHT"</text>
    <text x={stage.right - 70} y={stage.top - 18}>"STAGE LEFT"</text>
  </g>
}

view PieceShape(piece: Piece) {
  <g
    class="piece {piece.kind.name}"
    class.tall={piece.height >= 120}
    transform="translate({piece.at.x} {piece.at.y})"
  >
    <Footprint piece={piece}/>
    <text
      y={
        if piece.width >= 100 and (piece.kind.is_round or piece.depth >= 40) {
          0
        } else {
          20 + min(piece.width, piece.depth) / 2
        }
      }
    >
      {piece.name}
    </text>
  </g>
}

pub view Footprint(piece: Piece) {
  if piece.kind.is_round {
    <circle class="footprint" r={F64(piece.width) / 2.0}/>
  } else {
    <rect
      class="footprint"
      x={F64(piece.width) / -2.0}
      y={F64(piece.depth) / -2.0}
      width={piece.width}
      height={piece.depth}
      transform="rotate({piece.turn * solids.degrees_a_step})"
    />
  }
}

view SeatShape(seat: Seat) {
  <g class="seat" transform="translate({seat.at.x} {seat.at.y})">
    <rect x="-24" y="-23" width="48" height="46" rx="12"/>
    <text>{seat.label()}</text>
  </g>
}

view Token(figure: Figure) {
  <g
    class="token actor-{document.color_of(figure.name)}"
    transform="translate({figure.at.x} {figure.at.y})"
  >
    <circle class="shoulders" r={cast.shoulder_width / 2}/>
    <circle class="head" r={cast.head_size / 2}/>
    <text y="44">{figure.name}</text>
  </g>
}
