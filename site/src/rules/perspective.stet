// Works out the picture of the stage from one seat.
import ./cast { Figure }
import ./furniture { Level, Piece }
import ./ground { Spot }
import ./sight { Point, Side }
import ./solids

pub const picture_width = 360.0
pub const picture_height = 210.0

// Nothing closer to the eye than this is drawn.
const near = 15.0

pub data Corner { x: F64, y: F64, z: F64 }

// `scale` is the size in the picture of a centimeter at that distance.
pub data Projected { x: F64, y: F64, scale: F64 }

// The camera is level, so upright things stay upright. `horizon` shifts the picture instead.
pub type Camera { eye: Point, ahead_x: F64, ahead_y: F64, focal_length: F64, horizon: F64 }

pub fn Camera.new(eye: Point, target: Spot, level: Level = 0) -> Camera {
  heading = F64(target.y - eye.y).atan2(F64(target.x - eye.x))
  range = max(distance(eye, target), 150.0)

  // Someone at the target fills about half the picture's height, with their chest at its middle.
  scale = 0.62
  Camera {
    eye,
    ahead_x: heading.cos(),
    ahead_y: heading.sin(),
    focal_length: range * scale,
    horizon: picture_height / 2.0 - F64(eye.z - level - 115) * scale,
  }
}

fn distance(eye: Point, spot: Spot) -> F64 { F64(spot.x - eye.x).hypot(F64(spot.y - eye.y)) }

fn Camera.depth(self, corner: Corner) -> F64 {
  (corner.x - F64(@eye.x)) * @ahead_x + (corner.y - F64(@eye.y)) * @ahead_y
}

fn Camera.project(self, corner: Corner) -> Projected {
  across = (corner.y - F64(@eye.y)) * @ahead_x - (corner.x - F64(@eye.x)) * @ahead_y
  scale = @focal_length / @depth(corner)
  Projected {
    x: (picture_width / 2.0 + across * scale).round_to(1),
    y: (@horizon - (corner.z - F64(@eye.z)) * scale).round_to(1),
    scale: scale.round_to(3),
  }
}

// Where a spot at this level is in the picture, unless it's behind the viewer.
pub fn Camera.footing(self, spot: Spot, level: Level = 0) -> Projected? {
  corner = Corner { x: F64(spot.x), y: F64(spot.y), z: F64(level) }
  if @depth(corner) < near { none } else { @project(corner) }
}

// The points of an SVG polygon, for the part of a flat shape that's in front of the viewer.
pub fn Camera.polygon(self, corners: [Corner]) -> Text {
  var kept = List<Corner>()
  for index, corner in corners {
    next = corners[(index + 1) % corners.size]
    (here, there) = (@depth(corner) - near, @depth(next) - near)
    if here >= 0.0 { kept.push(corner) }
    if (here < 0.0) != (there < 0.0) { kept.push(corner.toward(next, here / (here - there))) }
  }

  kept
    .map(corner => @project(corner))
    .map(point => "{point.x.to_fixed(1)},{point.y.to_fixed(1)}")
    .join(" ")
}

fn Corner.toward(self, other: Corner, share: F64) -> Corner {
  Corner {
    x: @x + (other.x - @x) * share,
    y: @y + (other.y - @y) * share,
    z: @z + (other.z - @z) * share,
  }
}

// One face of a piece. `light` runs from 0 to 1.
pub data Facet { points: Text, light: F64 }

// The faces of a piece that are turned toward the viewer.
pub fn Camera.facets(self, piece: Piece, level: Level = 0) -> List<Facet> {
  top = level + piece.height
  var facets = @walls(piece, level, top)
  if @eye.z > top { facets.push(@lid(piece, top)) }
  if @eye.z < level {
    facets.push(Facet { points: @polygon(rim_of(piece, level)), light: 0.0 })
  }

  facets
}

fn Camera.lid(self, piece: Piece, top: Int) -> Facet {
  Facet { points: @polygon(rim_of(piece, top)), light: 1.0 }
}

fn Camera.walls(self, piece: Piece, base: Int, top: Int) -> List<Facet> {
  rim = rim_of(piece, top)
  var facets = List<Facet>()
  for index, a in rim {
    b = rim[(index + 1) % rim.size]
    (out_x, out_y) = (b.y - a.y, a.x - b.x)
    if out_x * (F64(@eye.x) - a.x) + out_y * (F64(@eye.y) - a.y) <= 0.0 { continue }

    points = @polygon([a, b, Corner { ..b, z: F64(base) }, Corner { ..a, z: F64(base) }])
    facets.push(Facet { points, light: 0.4 + 0.28 * (out_y - out_x) / out_x.hypot(out_y) })
  }

  facets
}

// The corners of a piece at one height, clockwise on the plan.
fn rim_of(piece: Piece, z: Int) -> List<Corner> {
  (half_width, half_depth) = (F64(piece.width) / 2.0, F64(piece.depth) / 2.0)
  if piece.kind.is_round {
    return List.filled_by(24, turn => turned(piece, half_width, 0.0, z, turn))
  }

  signs = [(-1.0, -1.0), (1.0, -1.0), (1.0, 1.0), (-1.0, 1.0)]
  signs.map(((x, y)) => turned(piece, x * half_width, y * half_depth, z, piece.turn))
}

fn turned(piece: Piece, x: F64, y: F64, z: Int, turn: Int) -> Corner {
  angle = F64(turn * solids.degrees_a_step).to_radians()
  Corner {
    x: F64(piece.at.x) + x * angle.cos() - y * angle.sin(),
    y: F64(piece.at.y) + x * angle.sin() + y * angle.cos(),
    z: F64(z),
  }
}

pub type Subject = figure(Figure) | piece(Piece)

// This leaves out the platforms, which are drawn first.
pub fn Camera.back_to_front(self, figures: [Figure], pieces: [Piece]) -> List<Subject> {
  subjects = pieces
      .filter(piece => piece.kind != :platform)
      .map(piece => (@distance_among(piece, figures), Subject.piece(piece)))
    + figures.map(figure => (distance(@eye, figure.at), Subject.figure(figure)))
  subjects.sorted_by(((range, _)) => -range).map(((_, subject)) => subject)
}

// The middle of a long piece may be nearer than someone who's in front of its end, or farther than
// someone who's behind it. So its distance is bent to fit the people that it lines up with.
fn Camera.distance_among(self, piece: Piece, figures: [Figure]) -> F64 {
  (solid, from) = (piece.solid(0), Point { ..@eye, z: 0 })
  var range = distance(@eye, piece.at)
  for figure in figures {
    feet = Point { ..figure.face(), z: 0 }
    beyond = Point { x: 2 * feet.x - from.x, y: 2 * feet.y - from.y, z: 0 }
    if piece.hides(0, from, feet) {
      range = min(range, distance(@eye, figure.at) - 1.0)
    } else if solid.is_between(beyond, from) {
      range = max(range, distance(@eye, figure.at) + 1.0)
    }
  }

  range
}

// The faces of the platforms, from back to front. Platforms can overlap, so no order of whole ones
// would do. They're cut into slices at each one's height, and those nearest the eye's come last.
pub fn Camera.platform_facets(self, furniture: [Piece]) -> List<(Piece, List<Facet>)> {
  platforms = furniture
    .filter(piece => piece.kind == :platform)
    .sorted_by(platform => -clearest_wall(platform, [@eye]).clearance(@eye))
  var slices = List<(Int, Int)>()
  for top in platforms.map(platform => platform.height).sorted() {
    base = slices.last()?.1 else 0
    if top > base { slices.push((base, top)) }
  }

  var drawn = List<(Piece, List<Facet>)>()
  for (base, top) in slices.sorted_by(((base, top)) => min(@eye.z - base, top - @eye.z)) {
    for platform in platforms {
      if platform.height >= top { drawn.push((platform, @walls(platform, base, top))) }
    }

    for platform in platforms {
      if platform.height == top and @eye.z > top { drawn.push((platform, [@lid(platform, top)])) }
    }
  }

  drawn
}

// The platforms that would hide a subject where they overlap it in the picture. The subject is
// above each one's top or outside one of its walls, and the platform is nearer if the eye isn't.
pub fn Camera.platforms_before(self, subject: Subject, furniture: [Piece]) -> List<Piece> {
  (level, outline) = match subject {
    :figure(figure) => (figure.level, List.filled(1, figure.face()))
    :piece(piece) =>
      (piece.level_among(furniture), rim_of(piece, 0).map(corner => corner.rounded()))
  }

  furniture
    .filter(piece => piece.kind == :platform)
    .filter(platform => if level >= platform.height {
      @eye.z < platform.height
    } else {
      clearest_wall(platform, outline).clearance(@eye) < 0
    })
}

// The wall of a platform that these points are furthest outside.
fn clearest_wall(platform: Piece, points: [Point]) -> Side {
  walls = platform.solid(0).sides.filter(side => side.z == 0)
  walls.max_by(wall => points.map(point => wall.clearance(point)).min() else 0)
    else panic("a block has walls")
}

fn Corner.rounded(self) -> Point { Point { x: whole(@x), y: whole(@y), z: whole(@z) } }

fn whole(cm: F64) -> Int {
  cm.round().to_int() else panic("a corner is within the room")
}
