// The furniture. Every piece counts as solid from the floor to its top.
import json { Json }
import ./ground { Spot }
import ./shapes
import ./sight { Point, Solid }
import ./solids { Turn }

pub const smallest = 5
pub const largest = 500
pub type Measure = Int where smallest <= it <= largest

pub table Kind | label: Str | is_round: Bool | width: Measure | depth: Measure | height: Measure {
  chair        | "Chair"    | false          | 45             | 45             | 45
  bench        | "Bench"    | false          | 150            | 45             | 45
  dining_table | "Table"    | false          | 160            | 90             | 75
  sofa         | "Sofa"     | false          | 200            | 85             | 80
  screen       | "Screen"   | false          | 180            | 10             | 190
  wardrobe     | "Wardrobe" | false          | 120            | 60             | 210
  plinth       | "Plinth"   | true           | 50             | 50             | 100
  pillar       | "Pillar"   | true           | 45             | 45             | 320
  tree         | "Tree"     | true           | 110            | 110            | 230
}

// An actor whose face is within a piece that they could sit on is taken to be on it.
pub table Kind.can_be_hidden_in(self) -> Bool {
  :screen or :wardrobe or :pillar or :tree              => true
  :chair or :bench or :dining_table or :sofa or :plinth => false
}

// A round piece is `width` across, and its depth and turn don't matter.
pub data Piece {
  kind: Kind,
  name: Text,
  at: Spot,
  width: Measure,
  depth: Measure,
  height: Measure,
  turn: Turn = 0,
}

pub Piece is Json

pub fn Piece.new(kind: Kind, at: Spot) -> Piece {
  Piece { kind, name: kind.label, at, width: kind.width, depth: kind.depth, height: kind.height }
}

pub fn Piece.hides(self, eye: Point, face: Point) -> Bool {
  if @kind.can_be_hidden_in() {
    @solid().is_met_before(eye, face)
  } else {
    @solid().is_between(eye, face)
  }
}

pub fn Piece.solid(self) -> Solid {
  claim if @kind.is_round {
    shapes.is_round(result, @at, @width, @height)
  } else {
    shapes.is_box(result, @at, @width, @depth, @height, @turn)
  }

  if @kind.is_round {
    solids.column(@at, @width, @height)
  } else {
    solids.block(@at, @width, @depth, @height, @turn)
  }
}
