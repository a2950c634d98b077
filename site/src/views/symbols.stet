// What each thing looks like from above. Each symbol is drawn around the origin.
import ../rules/cast { Figure }
import ../rules/furniture { Piece }
import ../rules/ground { Spot }
import ../rules/house { Seat }
import ../rules/solids
import ../state/document

// A piece that's about as high as a seated eye is drawn bolder.
const tall_from = 115

pub view PieceSymbol(piece: Piece) {
  <g class="piece {piece.kind.name}" class.tall={piece.height >= tall_from}>
    <Footprint piece={piece}/>
    if piece.kind != :platform { <text y={label_drop(piece)}>{piece.name}</text> }
  </g>
}

// A name goes on a piece that has room for it, and under any other.
fn label_drop(piece: Piece) -> Int {
  depth = if piece.kind.is_round { piece.width } else { piece.depth }
  if piece.width >= 100 and depth >= 40 { 0 } else { 20 + depth / 2 }
}

// These go over all the platforms, so that a step's name isn't lost under the one that it leads to.
pub view PlatformNames(furniture: [Piece]) {
  for index, piece in furniture key index {
    if piece.kind != :platform { continue }

    // A name runs along its platform, and is never upside down. It keeps clear of the center if
    // there's room, since that's where people stand.
    degrees = ((piece.turn + 6) % 12 - 6) * solids.degrees_a_step
    <text
      class="platform-name"
      transform="translate({piece.at.x} {piece.at.y}) rotate({degrees})"
      y={if piece.depth < 100 { 0 } else { 14 - piece.depth / 2 }}
    >
      "{piece.name}, {piece.height} cm"
    </text>
  }
}

pub view Footprint(piece: Piece) {
  if piece.kind.is_round {
    <circle class="footprint" r={F64(piece.width) / 2.0}/>
  } else {
    <rect
      class="footprint"
      x={F64(piece.width) / -2.0}
      y={F64(piece.depth) / -2.0}
      width={piece.width}
      height={piece.depth}
      transform="rotate({piece.turn * solids.degrees_a_step})"
    />
  }
}

pub view SeatSymbol(seat: Seat, is_shaded: Bool) {
  <g class="seat" class.shaded={is_shaded}>
    <rect x="-24" y="-23" width="48" height="46" rx="12"/>
    <text>{seat.label()}</text>
  </g>
}

pub view ActorSymbol(figure: Figure, is_speaking: Bool) {
  <g class="token actor-{document.color_of(figure.name)}" class.speaking={is_speaking}>
    <circle class="shoulders" r={cast.shoulder_width / 2}/>
    <circle class="head" r={cast.head_size / 2}/>
    <text y="44">{figure.name}</text>
    if figure.posture != :stand { <text class="posture" y="67">{figure.posture.state}</text> }
  </g>
}

// A cross of tape, as it would be on the rehearsal room's floor.
pub view MarkSymbol(name: Str, caption: Str) {
  <g class="mark actor-{document.color_of(name)}">
    <circle r="22"/>
    <path d="M -8 -8 L 8 8 M -8 8 L 8 -8"/>
    <text y="-38">{caption}</text>
  </g>
}

pub view WalkArrow(name: Str, from: Spot, to: Spot) {
  live heading = F64(to.y - from.y).atan2(F64(to.x - from.x)).to_degrees().round_to(1)
  live tip = from.distance_to(to) - 28

  if @tip > 20 {
    <g
      class="arrow actor-{document.color_of(name)}"
      transform="translate({from.x} {from.y}) rotate({@heading})"
    >
      <path class="shaft" d="M 0 0 H {@tip - 14}"/>
      <path d="M {@tip} 0 l -18 -9 v 18 z"/>
    </g>
  }
}
