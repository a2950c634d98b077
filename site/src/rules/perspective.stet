// Works out the picture of the stage from one seat.
import ./cast { Figure }
import ./furniture { Piece }
import ./ground { Spot }
import ./sight { Point }
import ./solids

pub const picture_width = 360.0
pub const picture_height = 210.0

// Nothing closer to the eye than this is drawn.
const near = 15.0

pub data Corner { x: F64, y: F64, z: F64 }

// `scale` is the size in the picture of a centimeter at that distance.
pub data Projected { x: F64, y: F64, scale: F64 }

// The camera is level, so upright things stay upright. `horizon` shifts the picture instead.
pub type Camera { eye: Point, ahead_x: F64, ahead_y: F64, focal_length: F64, horizon: F64 }

pub fn Camera.new(eye: Point, target: Spot) -> Camera {
  heading = F64(target.y - eye.y).atan2(F64(target.x - eye.x))
  range = max(distance(eye, target), 150.0)

  // Someone at the target fills about half the picture's height, with their chest at its middle.
  scale = 0.62
  Camera {
    eye,
    ahead_x: heading.cos(),
    ahead_y: heading.sin(),
    focal_length: range * scale,
    horizon: picture_height / 2.0 - F64(eye.z - 115) * scale,
  }
}

fn distance(eye: Point, spot: Spot) -> F64 { F64(spot.x - eye.x).hypot(F64(spot.y - eye.y)) }

fn Camera.depth(self, corner: Corner) -> F64 {
  (corner.x - F64(@eye.x)) * @ahead_x + (corner.y - F64(@eye.y)) * @ahead_y
}

fn Camera.project(self, corner: Corner) -> Projected {
  across = (corner.y - F64(@eye.y)) * @ahead_x - (corner.x - F64(@eye.x)) * @ahead_y
  scale = @focal_length / @depth(corner)
  Projected {
    x: (picture_width / 2.0 + across * scale).round_to(1),
    y: (@horizon - (corner.z - F64(@eye.z)) * scale).round_to(1),
    scale: scale.round_to(3),
  }
}

// Where a spot on the floor is in the picture, unless it's behind the viewer.
pub fn Camera.footing(self, spot: Spot) -> Projected? {
  corner = Corner { x: F64(spot.x), y: F64(spot.y), z: 0.0 }
  if @depth(corner) < near { none } else { @project(corner) }
}

// The points of an SVG polygon, for the part of a flat shape that's in front of the viewer.
pub fn Camera.polygon(self, corners: [Corner]) -> Text {
  var kept = List<Corner>()
  for index, corner in corners {
    next = corners[(index + 1) % corners.size]
    (here, there) = (@depth(corner) - near, @depth(next) - near)
    if here >= 0.0 { kept.push(corner) }
    if (here < 0.0) != (there < 0.0) { kept.push(corner.toward(next, here / (here - there))) }
  }

  kept
    .map(corner => @project(corner))
    .map(point => "{point.x.to_fixed(1)},{point.y.to_fixed(1)}")
    .join(" ")
}

fn Corner.toward(self, other: Corner, share: F64) -> Corner {
  Corner {
    x: @x + (other.x - @x) * share,
    y: @y + (other.y - @y) * share,
    z: @z + (other.z - @z) * share,
  }
}

// One face of a piece. `light` runs from 0 to 1.
pub data Facet { points: Text, light: F64 }

// The faces of a piece that are turned toward the viewer.
pub fn Camera.facets(self, piece: Piece) -> List<Facet> {
  rim = rim_of(piece)
  var facets = List<Facet>()
  for index, a in rim {
    b = rim[(index + 1) % rim.size]
    (out_x, out_y) = (b.y - a.y, a.x - b.x)
    if out_x * (F64(@eye.x) - a.x) + out_y * (F64(@eye.y) - a.y) <= 0.0 { continue }

    points = @polygon([a, b, Corner { ..b, z: 0.0 }, Corner { ..a, z: 0.0 }])
    facets.push(Facet { points, light: 0.4 + 0.28 * (out_y - out_x) / out_x.hypot(out_y) })
  }

  if @eye.z > piece.height { facets.push(Facet { points: @polygon(rim), light: 1.0 }) }
  facets
}

// The corners of a piece's top, clockwise on the plan.
fn rim_of(piece: Piece) -> List<Corner> {
  (half_width, half_depth) = (F64(piece.width) / 2.0, F64(piece.depth) / 2.0)
  if piece.kind.is_round {
    return List.filled_by(24, turn => turned(piece, half_width, 0.0, turn))
  }

  signs = [(-1.0, -1.0), (1.0, -1.0), (1.0, 1.0), (-1.0, 1.0)]
  signs.map(((x, y)) => turned(piece, x * half_width, y * half_depth, piece.turn))
}

fn turned(piece: Piece, x: F64, y: F64, turn: Int) -> Corner {
  angle = F64(turn * solids.degrees_a_step).to_radians()
  Corner {
    x: F64(piece.at.x) + x * angle.cos() - y * angle.sin(),
    y: F64(piece.at.y) + x * angle.sin() + y * angle.cos(),
    z: F64(piece.height),
  }
}

pub type Subject = figure(Figure) | piece(Piece)

pub fn Camera.back_to_front(self, figures: [Figure], pieces: [Piece]) -> List<Subject> {
  subjects = pieces.map(piece => (@distance_among(piece, figures), Subject.piece(piece)))
    + figures.map(figure => (distance(@eye, figure.at), Subject.figure(figure)))
  subjects.sorted_by(((range, _)) => -range).map(((_, subject)) => subject)
}

// The middle of a long piece may be nearer than someone who's in front of its end, or farther than
// someone who's behind it. So its distance is bent to fit the people that it lines up with.
fn Camera.distance_among(self, piece: Piece, figures: [Figure]) -> F64 {
  (solid, from) = (piece.solid(0), Point { ..@eye, z: 0 })
  var range = distance(@eye, piece.at)
  for figure in figures {
    feet = Point { ..figure.face(), z: 0 }
    beyond = Point { x: 2 * feet.x - from.x, y: 2 * feet.y - from.y, z: 0 }
    if piece.hides(0, from, feet) {
      range = min(range, distance(@eye, figure.at) - 1.0)
    } else if solid.is_between(beyond, from) {
      range = max(range, distance(@eye, figure.at) + 1.0)
    }
  }

  range
}
