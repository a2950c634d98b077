// What each thing looks like from above. Each symbol is drawn around the origin. Things keep their
// true size, and `scale` enlarges just their names and whatever else has none.
import ../rules/cast { Figure }
import ../rules/furniture { Piece }
import ../rules/ground { Bounds, Spot }
import ../rules/house { Seat }
import ../rules/solids
import ../state/document

// A piece that's about as high as a seated eye is drawn bolder.
const tall_from = 115

// The scale at which names are as easy to read in a drawing of this much ground as in the sample's.
pub fn scale_for(ground: Bounds) -> F64 {
  max(max(F64(ground.width()) / 1200.0, F64(ground.depth()) / 1100.0), 1.0).round_to(2)
}

pub view StageFloor(stage: Bounds, ...rect) {
  <rect x={stage.left} y={stage.top} width={stage.width()} height={stage.depth()} .../>
}

// The furniture, with each thing under whatever is higher. `placed` draws a piece in its place,
// given its index, and `lighting` goes over the platforms but under what stands on them.
pub view SetFromAbove(pieces: [Piece], scale: F64, placed: view(Size, Piece), lighting: view()) {
  for (index, piece) in furniture.platforms_lowest_first(pieces) key index { placed(index, piece) }
  lighting()
  for index, piece in pieces key index {
    if piece.kind != :platform { placed(index, piece) }
  }
  <PlatformNames pieces={pieces} scale={scale}/>
}

pub view PieceSymbol(piece: Piece, scale: F64) {
  <g class="piece {piece.kind.name}" class.tall={piece.height >= tall_from}>
    <Footprint piece={piece}/>
    if piece.kind != :platform {
      <text transform="translate(0 {label_drop(piece, scale)}) scale({scale})">{piece.name}</text>
    }
  </g>
}

// A name goes on a piece that has room for it, and under any other.
fn label_drop(piece: Piece, scale: F64) -> F64 {
  depth = F64(if piece.kind.is_round { piece.width } else { piece.depth })
  if F64(piece.width) >= 100.0 * scale and depth >= 40.0 * scale {
    0.0
  } else {
    (20.0 * scale + depth / 2.0).floor()
  }
}

// These go over all the furniture, so that a step's name isn't lost under the one that it leads to.
view PlatformNames(pieces: [Piece], scale: F64) {
  for index, piece in pieces key index {
    if piece.kind != :platform { continue }

    // A name runs along its platform, and is never upside down. It keeps clear of the center if
    // there's room, since that's where people stand.
    degrees = ((piece.turn + 6) % 12 - 6) * solids.degrees_a_step
    lift = max(F64(piece.depth) / 2.0 / scale - 14.0, 25.0 / scale + 11.0)
    <text
      class="platform-name"
      transform="translate({piece.at.x} {piece.at.y}) rotate({degrees}) scale({scale})"
      y={if piece.depth < 100 { 0.0 } else { -lift.round() }}
    >
      "{piece.name}, {piece.height} cm"
    </text>
  }
}

pub view Footprint(piece: Piece) {
  if piece.kind.is_round {
    <circle class="footprint" r={F64(piece.width) / 2.0}/>
  } else {
    <rect
      class="footprint"
      x={F64(piece.width) / -2.0}
      y={F64(piece.depth) / -2.0}
      width={piece.width}
      height={piece.depth}
      transform="rotate({piece.turn * solids.degrees_a_step})"
    />
  }
}

pub view SeatSymbol(seat: Seat, is_shaded: Bool, scale: F64) {
  <g class="seat" class.shaded={is_shaded}>
    <rect x="-24" y="-23" width="48" height="46" rx="12"/>

    // A label that was any larger would run into the next seat's.
    <text transform="scale({min(scale, 1.35)})">{seat.label()}</text>
  </g>
}

pub view ActorSymbol(figure: Figure, is_speaking: Bool, scale: F64) {
  <g class="token actor-{document.color_of(figure.name)}" class.speaking={is_speaking}>
    <circle class="shoulders" r={cast.shoulder_width / 2}/>
    <circle class="head" r={cast.head_size / 2}/>
    <g transform="translate(0 {cast.shoulder_width / 2}) scale({scale})">
      <text y="19">{figure.name}</text>
      if figure.posture != :stand { <text class="posture" y="42">{figure.posture.state}</text> }
    </g>
  </g>
}

// A cross of tape, as it would be on the rehearsal room's floor.
pub view MarkSymbol(name: Str, caption: Str, scale: F64) {
  <g class="mark actor-{document.color_of(name)}" transform="scale({scale})">
    <circle r="22"/>
    <path d="M -8 -8 L 8 8 M -8 8 L 8 -8"/>
    <text y="-38">{caption}</text>
  </g>
}

pub view WalkArrow(name: Str, from: Spot, to: Spot, scale: F64) {
  live heading = F64(to.y - from.y).atan2(F64(to.x - from.x)).to_degrees().round_to(1)
  live tip = (F64(from.distance_to(to)) / scale).round() - 28.0

  if @tip > 20.0 {
    <g
      class="arrow actor-{document.color_of(name)}"
      transform="translate({from.x} {from.y}) rotate({@heading})"
    >
      <g transform="scale({scale})">
        <path class="shaft" d="M 0 0 H {@tip - 14.0}"/>
        <path d="M {@tip} 0 l -18 -9 v 18 z"/>
      </g>
    </g>
  }
}
