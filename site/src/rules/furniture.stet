// The furniture. Every piece counts as solid from its base to its top.
import json { Json }
import ./ground { Spot }
import ./shapes
import ./sight { Place, Point, Solid }
import ./solids { Turn }

pub const smallest = 5
pub const largest = 500
pub type Measure = Int where smallest <= it <= largest

// How far above the floor something stands.
pub type Level = Int where 0 <= it <= largest

pub table Kind | label: Str | is_round: Bool | width: Measure | depth: Measure | height: Measure {
  chair        | "Chair"    | false          | 45             | 45             | 45
  bench        | "Bench"    | false          | 150            | 45             | 45
  dining_table | "Table"    | false          | 160            | 90             | 75
  sofa         | "Sofa"     | false          | 200            | 85             | 80
  screen       | "Screen"   | false          | 180            | 10             | 190
  wardrobe     | "Wardrobe" | false          | 120            | 60             | 210
  plinth       | "Plinth"   | true           | 50             | 50             | 100
  pillar       | "Pillar"   | true           | 45             | 45             | 320
  tree         | "Tree"     | true           | 110            | 110            | 230
  platform     | "Platform" | false          | 200            | 100            | 40
}

// An actor whose face is within a piece that they could sit on is taken to be on it.
pub table Kind.can_be_hidden_in(self) -> Bool {
  :screen or :wardrobe or :pillar or :tree or :platform => true
  :chair or :bench or :dining_table or :sofa or :plinth => false
}

// A round piece is `width` across, and its depth and turn don't matter.
pub data Piece {
  kind: Kind,
  name: Text,
  at: Spot,
  width: Measure,
  depth: Measure,
  height: Measure,
  turn: Turn = 0,
}

pub Piece is Json

pub fn Piece.new(kind: Kind, at: Spot) -> Piece {
  Piece { kind, name: kind.label, at, width: kind.width, depth: kind.depth, height: kind.height }
}

pub fn Piece.hides(self, level: Level, eye: Point, face: Point) -> Bool {
  if @kind.can_be_hidden_in() {
    @solid(level).is_met_before(eye, face)
  } else {
    @solid(level).is_between(eye, face)
  }
}

pub fn Piece.solid(self, level: Level) -> Solid {
  claim if @kind.is_round {
    shapes.is_round(result, @at, level, @width, @height)
  } else {
    shapes.is_box(result, @at, level, @width, @depth, @height, @turn)
  }

  if @kind.is_round {
    solids.column(@at, level, @width, @height)
  } else {
    solids.block(@at, level, @width, @depth, @height, @turn)
  }
}

// A piece stands on a platform as an actor does, but platforms don't stack.
pub fn Piece.level_among(self, furniture: [Piece]) -> Level {
  claim if @kind == :platform { result == 0 } else { is_footing(result, @at, furniture) }

  if @kind == :platform { 0 } else { level_at(@at, furniture) }
}

pub fn level_at(spot: Spot, furniture: [Piece]) -> Level {
  claim is_footing(result, spot, furniture)

  platform_under(spot, furniture)?.height else 0
}

// The highest platform that a spot is over, or the first of several that are as high.
pub fn platform_under(spot: Spot, furniture: [Piece]) -> Piece? {
  claim if result is some(platform) { furniture.has(platform) and is_over(spot, platform) }
  claim every piece in furniture {
    if is_over(spot, piece) { result is some(platform) and piece.height <= platform.height }
  }

  furniture.filter(piece => piece.is_platform_under(spot)).min_by(piece => -piece.height)
}

fn Piece.is_platform_under(self, spot: Spot) -> Bool {
  claim result == is_over(spot, self)

  @kind == :platform and @solid(0).holds(Point { x: spot.x, y: spot.y, z: 0 })
}

// The platforms with their places in the list, in the order that they're drawn from above.
pub fn platforms_lowest_first(furniture: [Piece]) -> List<(Size, Piece)> {
  var platforms = List<(Size, Piece)>()
  for index, piece in furniture {
    if piece.kind == :platform { platforms.push((index, piece)) }
  }

  platforms.sorted_by(((_, piece)) => piece.height)
}

// Whether the piece is a platform, and the spot is within its rectangle or on its edge.
pub spec fn is_over(spot: Spot, piece: Piece) -> Bool {
  place = Place { x: spot.x, y: spot.y, z: 0, parts: 1 }
  piece.kind == :platform
    and shapes.is_in_box(place, piece.at, 0, piece.width, piece.depth, piece.height, piece.turn)
}

// Whether feet at this level are neither sunk in a platform nor in the air.
pub spec fn is_footing(level: Int, spot: Spot, furniture: [Piece]) -> Bool {
  (every piece in furniture { not is_over(spot, piece) or piece.height <= level })
    and (level == 0 or any piece in furniture { is_over(spot, piece) and piece.height == level })
}
