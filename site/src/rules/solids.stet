// The two shapes that people and furniture are made of. Each rises from a `base`, which is
// how far it stands above the floor.
import ./ground { Spot }
import ./shapes
import ./sight { Place, Point, Side, Solid, Thousandths }

pub type Extent = Int where 0 <= it <= 800

// A turn is counted in steps of 15 degrees, clockwise on the plan.
pub type Turn = Int where 0 <= it < 24
pub const degrees_a_step = 15

const cosines: List<Thousandths> = [
  1000, 966, 866, 707, 500, 259, 0, -259, -500, -707, -866, -966,
  -1000, -966, -866, -707, -500, -259, 0, 259, 500, 707, 866, 966,
]

// The upright side that faces along `turn`, on a solid that's `across` wide that way.
fn wall(center: Spot, turn: Turn, across: Extent) -> Side {
  claim every place: Place {
    result.has_behind(place)
      == (shapes.arrow_to(place, center).along(shapes.heading(turn)) <= 500 * across * place.parts)
  }

  (x, y) = (cosines[turn], cosines[(turn + 18) % 24])
  Side { x, y, z: 0, reach: x * center.x + y * center.y + across * 500 }
}

pub fn block(
  center: Spot,
  base: Extent,
  width: Extent,
  depth: Extent,
  height: Extent,
  turn: Turn,
) -> Solid {
  claim shapes.is_box(result, center, base, width, depth, height, turn)

  Solid {
    sides: [
      Side { x: 0, y: 0, z: 1, reach: base + height },
      wall(center, turn, width),
      wall(center, (turn + 12) % 24, width),
      wall(center, (turn + 6) % 24, depth),
      wall(center, (turn + 18) % 24, depth),
      Side { x: 0, y: 0, z: -1, reach: -base },
    ],
  }
}

// A column is a square block with its corners shaved off. Its 24 sides are within 1% of a circle.
pub fn column(center: Spot, base: Extent, width: Extent, height: Extent) -> Solid {
  claim shapes.is_round(result, center, base, width, height)

  shaved = shaved_turns.map(turn => wall(center, turn, width))
  solid = Solid { sides: block(center, base, width, width, height, 0).sides + shaved }
  proof shapes.many_walls_are_round(solid, center, base, width, height)
  solid
}

const shaved_turns: List<Turn> = [
  1, 2, 3, 4, 5, 7, 8, 9, 10, 11, 13, 14, 15, 16, 17, 19, 20, 21, 22, 23,
]

// Nobody is told to move something that they can see over, or under.
pub proof fn low_and_high_things_hide_nobody(
  center: Spot,
  base: Extent,
  width: Extent,
  depth: Extent,
  height: Extent,
  turn: Turn,
  eye: Point,
  face: Point,
) {
  require base + height < min(eye.z, face.z) or base > max(eye.z, face.z)
  claim not block(center, base, width, depth, height, turn).is_between(eye, face)
  claim not block(center, base, width, depth, height, turn).is_met_before(eye, face)
  claim not column(center, base, width, height).is_between(eye, face)
  claim not column(center, base, width, height).is_met_before(eye, face)

  top_or_bottom = if base > max(eye.z, face.z) { 5 } else { 0 }
  sight.clear_side_hides_nothing(column(center, base, width, height), top_or_bottom, eye, face)
}

// Nobody is blamed for standing upstage of both the speaker and the seat.
pub proof fn columns_upstage_hide_nobody(
  center: Spot,
  base: Extent,
  width: Extent,
  height: Extent,
  eye: Point,
  face: Point,
) {
  require 2 * center.y + width < 2 * min(eye.y, face.y)
  claim not column(center, base, width, height).is_between(eye, face)
  claim not column(center, base, width, height).is_met_before(eye, face)

  sight.clear_side_hides_nothing(column(center, base, width, height), 3, eye, face)
}
