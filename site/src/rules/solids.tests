const eye = Point { x: 0, y: 600, z: 100 }
const face = Point { x: 0, y: 0, z: 160 }

fn pillar(x: ground.Coordinate, y: ground.Coordinate) -> Solid { column(Spot { x, y }, 0, 40, 300) }

test "a pillar hides the face only from between it and the eye" {
  expect pillar(0, 300).is_between(eye, face)
  expect not pillar(0, -100).is_between(eye, face)
  expect not pillar(0, 700).is_between(eye, face)
  expect pillar(20, 300).is_between(eye, face)
  expect not pillar(21, 300).is_between(eye, face)
}

test "a solid around the speaker isn't between" { expect not pillar(0, -10).is_between(eye, face) }

test "a block has to reach the sightline, which is 130 cm up at its near edge" {
  center = Spot { x: 0, y: 280 }
  expect block(center, 0, 100, 40, 130, 0).is_between(eye, face)
  expect not block(center, 0, 100, 40, 129, 0).is_between(eye, face)
}

test "a raised solid has to come down to the sightline, which is 134 cm up at its far edge" {
  center = Spot { x: 0, y: 280 }
  expect block(center, 134, 100, 40, 50, 0).is_between(eye, face)
  expect not block(center, 135, 100, 40, 50, 0).is_between(eye, face)
  expect column(center, 134, 40, 50).is_between(eye, face)
  expect not column(center, 135, 40, 50).is_between(eye, face)
}

test "a screen turns clockwise on the plan" {
  screen = block(Spot { x: 0, y: 0 }, 0, 200, 10, 200, 3)
  expect screen.holds(Point { x: 60, y: 60, z: 100 })
  expect not screen.holds(Point { x: 60, y: -60, z: 100 })
}

type Near = Int where -150 <= it <= 150

test "a column agrees with the distance to a true circle" (
  x: Near,
  y: Near,
  from_x: Near,
  from_y: Near,
) {
  (from, to) = (Point { x: from_x, y: from_y, z: 100 }, Point { x, y, z: 160 })
  distances = List.filled_by(1001, step => {
    along = F64(step) / 1000.0
    (F64(from_x) + F64(x - from_x) * along).hypot(F64(from_y) + F64(y - from_y) * along)
  })

  is_hidden = column(Spot { x: 0, y: 0 }, 0, 100, 300).is_between(from, to)
  if distances.all(distance => distance > 51.0) { expect not is_hidden }
  if distances[1000] > 51.0 and distances.any(distance => distance < 49.9) { expect is_hidden }
}

test "the cosines are those of the angles that the plan draws" {
  turn = each(0..24)
  expect F64(cosines[turn]) == (F64(turn * degrees_a_step).to_radians().cos() * 1000.0).round()
}
