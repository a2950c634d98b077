// The two shapes that people and furniture are made of. Both rise from the floor.
import ./ground { Spot }
import ./shapes
import ./sight { Place, Point, Side, Solid, Thousandths }

pub type Extent = Int where 0 <= it <= 800

// A turn is counted in steps of 15 degrees, clockwise on the plan.
pub type Turn = Int where 0 <= it < 24
pub const degrees_a_step = 15

const cosines: List<Thousandths> = [
  1000, 966, 866, 707, 500, 259, 0, -259, -500, -707, -866, -966,
  -1000, -966, -866, -707, -500, -259, 0, 259, 500, 707, 866, 966,
]

// The upright side that faces along `turn`, on a solid that's `across` wide that way.
fn wall(center: Spot, turn: Turn, across: Extent) -> Side {
  claim every place: Place {
    result.has_behind(place)
      == (shapes.arrow_to(place, center).along(shapes.heading(turn)) <= 500 * across * place.parts)
  }

  (x, y) = (cosines[turn], cosines[(turn + 18) % 24])
  Side { x, y, z: 0, reach: x * center.x + y * center.y + across * 500 }
}

pub fn block(center: Spot, width: Extent, depth: Extent, height: Extent, turn: Turn) -> Solid {
  claim shapes.is_box(result, center, width, depth, height, turn)

  Solid {
    sides: [
      Side { x: 0, y: 0, z: 1, reach: height },
      wall(center, turn, width),
      wall(center, (turn + 12) % 24, width),
      wall(center, (turn + 6) % 24, depth),
      wall(center, (turn + 18) % 24, depth),
    ],
  }
}

// A column is a square block with its corners shaved off. Its 24 sides are within 1% of a circle.
pub fn column(center: Spot, width: Extent, height: Extent) -> Solid {
  claim shapes.is_round(result, center, width, height)

  shaved = shaved_turns.map(turn => wall(center, turn, width))
  solid = Solid { sides: block(center, width, width, height, 0).sides + shaved }
  proof shapes.many_walls_are_round(solid, center, width, height)
  solid
}

const shaved_turns: List<Turn> = [
  1, 2, 3, 4, 5, 7, 8, 9, 10, 11, 13, 14, 15, 16, 17, 19, 20, 21, 22, 23,
]

// Nobody is told to move something that they can see over.
pub proof fn low_things_hide_nobody(
  center: Spot,
  width: Extent,
  depth: Extent,
  height: Extent,
  turn: Turn,
  eye: Point,
  face: Point,
) {
  require height < eye.z and height < face.z
  claim not block(center, width, depth, height, turn).is_between(eye, face)
  claim not block(center, width, depth, height, turn).is_met_before(eye, face)
  claim not column(center, width, height).is_between(eye, face)
  claim not column(center, width, height).is_met_before(eye, face)
}

// Nobody is blamed for standing upstage of both the speaker and the seat.
pub proof fn columns_upstage_hide_nobody(
  center: Spot,
  width: Extent,
  height: Extent,
  eye: Point,
  face: Point,
) {
  require 2 * center.y + width < 2 * min(eye.y, face.y)
  claim not column(center, width, height).is_between(eye, face)
  claim not column(center, width, height).is_met_before(eye, face)

  sight.clear_side_hides_nothing(column(center, width, height), 3, eye, face)
}
