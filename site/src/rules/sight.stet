// Decides whether a solid stands between an eye and a face. It works in whole centimeters and exact
// fractions, so no answer depends on rounding.

// A sightline can be carried on for as far again, from one wall of the house through the other.
pub type Cm = Int where -6300 <= it <= 6300

// `z` is the height above the stage's floor.
pub data Point { x: Cm, y: Cm, z: Cm }

pub type Thousandths = Int where -1000 <= it <= 1000
pub type Reach = Int where -10_000_000 <= it <= 10_000_000

// One flat side of a solid. It faces along (x, y, z), and lies `reach` from the origin that way.
pub data Side { x: Thousandths, y: Thousandths, z: Thousandths, reach: Reach }

// A solid is all that lies behind every one of its sides.
pub data Solid { sides: List<Side> }

// How far along a sightline a point is, from 0 at the eye to 1 at the face.
pub data Fraction { part: Int, whole: Int } where 0 <= part <= whole and whole > 0

pub spec fn are_in_order(a: Fraction, b: Fraction) -> Bool { a.part * b.whole <= b.part * a.whole }

pub fn is_at_most(a: Fraction, b: Fraction) -> Bool {
  claim result == are_in_order(a, b)

  a.part * b.whole <= b.part * a.whole
}

// This is positive for a point in front of the side.
pub fn Side.clearance(self, point: Point) -> Int {
  @x * point.x + @y * point.y + @z * point.z - @reach
}

pub fn Solid.holds(self, point: Point) -> Bool {
  claim result == is_inside(@sides, point, point, Fraction { part: 0, whole: 1 })

  @sides.all(side => side.clearance(point) <= 0)
}

// Whether the point that's `along` the way from the eye to the face is behind this side.
pub spec fn is_behind(side: Side, eye: Point, face: Point, along: Fraction) -> Bool {
  rest = along.whole - along.part
  side.x * (eye.x * rest + face.x * along.part)
      + side.y * (eye.y * rest + face.y * along.part)
      + side.z * (eye.z * rest + face.z * along.part)
    <= side.reach * along.whole
}

pub spec fn is_inside(sides: [Side], eye: Point, face: Point, along: Fraction) -> Bool {
  every side in sides { is_behind(side, eye, face, along) }
}

// A point that may fall between whole centimeters. Each of its numbers is to be divided by `parts`.
pub spec data Place { x: Int, y: Int, z: Int, parts: Int } where parts > 0

pub spec fn place_along(eye: Point, face: Point, along: Fraction) -> Place {
  rest = along.whole - along.part
  Place {
    x: eye.x * rest + face.x * along.part,
    y: eye.y * rest + face.y * along.part,
    z: eye.z * rest + face.z * along.part,
    parts: along.whole,
  }
}

pub spec fn Side.has_behind(self, place: Place) -> Bool {
  @x * place.x + @y * place.y + @z * place.z <= @reach * place.parts
}

pub spec fn Solid.fills(self, place: Place) -> Bool {
  every side in @sides { side.has_behind(place) }
}

// Whether the sightline touches the solid anywhere short of the face.
pub fn Solid.is_met_before(self, eye: Point, face: Point) -> Bool {
  claim result == any along: Fraction {
    along.part < along.whole and is_inside(@sides, eye, face, along)
  }

  claim result == any along: Fraction {
    along.part < along.whole and @fills(place_along(eye, face, along))
  }

  @stretch_inside(eye, face) is some(inside) and inside.from.part < inside.from.whole
}

// This leaves out a solid that holds the face, as when two actors brush past each other, or one
// sits in a chair with a high back.
pub fn Solid.is_between(self, eye: Point, face: Point) -> Bool {
  claim result == (not @holds(face) and any along: Fraction { is_inside(@sides, eye, face, along) })
  claim result
    == (not @holds(face) and any along: Fraction { @fills(place_along(eye, face, along)) })

  @is_met_before(eye, face) and not @holds(face)
}

// The part of the sightline that's in the solid. Each side trims the stretch that could be inside.
pub fn Solid.stretch_inside(self, eye: Point, face: Point) -> Stretch? {
  claim if result is some(inside) { is_inside(@sides, eye, face, inside.from) }
  claim if result is some(inside) {
    every along: Fraction { inside.has(along) == is_inside(@sides, eye, face, along) }
  }

  claim if result is none {
    every along: Fraction { not is_inside(@sides, eye, face, along) }
  }

  var stretch = Stretch { from: Fraction { part: 0, whole: 1 }, to: Fraction { part: 1, whole: 1 } }
  for done, side in @sides {
    invariant every along: Fraction {
      stretch.has(along) == is_inside(@sides[..done], eye, face, along)
    }

    (at_eye, at_face) = (side.clearance(eye), side.clearance(face))
    prove every along: Fraction {
      is_behind(side, eye, face, along) == (blend(at_eye, at_face, along) <= 0)
    }

    stretch = try stretch.trimmed(at_eye, at_face)
  }

  stretch
}

// Part of a straight line, with both of its ends.
pub data Stretch { from: Fraction, to: Fraction }

pub spec fn Stretch.has(self, along: Fraction) -> Bool {
  are_in_order(@from, along) and are_in_order(along, @to)
}

spec fn blend(at_eye: Int, at_face: Int, along: Fraction) -> Int {
  at_eye * (along.whole - along.part) + at_face * along.part
}

// What's left of the stretch behind a side, given that side's clearance at the sightline's ends.
fn Stretch.trimmed(self, at_eye: Int, at_face: Int) -> Stretch? {
  proved require @has(@from)
  claim if result is some(left) { left.has(left.from) }
  claim every along: Fraction {
    (result is some(left) and left.has(along))
      == (@has(along) and blend(at_eye, at_face, along) <= 0)
  }

  if at_eye > 0 and at_face > 0 { return none }
  var left = self
  if at_eye > 0 {
    crossing = Fraction { part: at_eye, whole: at_eye - at_face }
    if is_at_most(@from, crossing) { left.from = crossing }
  } else if at_face > 0 {
    crossing = Fraction { part: -at_eye, whole: at_face - at_eye }
    if is_at_most(crossing, @to) { left.to = crossing }
  }

  if is_at_most(left.from, left.to) { left } else { none }
}

proof fn order_is_transitive(a: Fraction, b: Fraction, c: Fraction) {
  about are_in_order(a, b), are_in_order(b, c)
  claim if are_in_order(a, b) and are_in_order(b, c) { are_in_order(a, c) }
}

// If the eye and the face are both in front of one side, the solid isn't between them.
pub proof fn clear_side_hides_nothing(solid: Solid, index: Size, eye: Point, face: Point) {
  require index < solid.sides.size
  require solid.sides[index].clearance(eye) > 0 and solid.sides[index].clearance(face) > 0
  claim not solid.is_met_before(eye, face) and not solid.is_between(eye, face)
}
