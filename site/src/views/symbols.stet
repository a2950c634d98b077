// What each thing looks like from above. Each is drawn around the origin.
import ../rules/cast { Figure }
import ../rules/furniture { Piece }
import ../rules/house { Seat }
import ../rules/solids
import ../state/document

// A piece that's about as high as a seated eye is drawn bolder.
const tall_from = 115

pub view PieceSymbol(piece: Piece) {
  <g class="piece {piece.kind.name}" class.tall={piece.height >= tall_from}>
    <Footprint piece={piece}/>
    <text y={label_drop(piece)}>{piece.name}</text>
  </g>
}

// A name goes on a piece that has room for it, and under any other.
fn label_drop(piece: Piece) -> Int {
  depth = if piece.kind.is_round { piece.width } else { piece.depth }
  if piece.width >= 100 and depth >= 40 { 0 } else { 20 + depth / 2 }
}

pub view Footprint(piece: Piece) {
  if piece.kind.is_round {
    <circle class="footprint" r={F64(piece.width) / 2.0}/>
  } else {
    <rect
      class="footprint"
      x={F64(piece.width) / -2.0}
      y={F64(piece.depth) / -2.0}
      width={piece.width}
      height={piece.depth}
      transform="rotate({piece.turn * solids.degrees_a_step})"
    />
  }
}

pub view SeatSymbol(seat: Seat, is_shaded: Bool) {
  <g class="seat" class.shaded={is_shaded}>
    <rect x="-24" y="-23" width="48" height="46" rx="12"/>
    <text>{seat.label()}</text>
  </g>
}

pub view ActorSymbol(figure: Figure, is_speaking: Bool) {
  <g class="token actor-{document.color_of(figure.name)}" class.speaking={is_speaking}>
    <circle class="shoulders" r={cast.shoulder_width / 2}/>
    <circle class="head" r={cast.head_size / 2}/>
    <text y="44">{figure.name}</text>
    match figure.posture {
      :stand => {}
      :sit => <text class="posture" y="64">"sitting"</text>
      :crouch => <text class="posture" y="64">"crouching"</text>
    }
  </g>
}
