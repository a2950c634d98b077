import ./fixtures { platform }

// The flag for a walk from 200 cm upstage of center to `end` downstage of it.
fn flag(furniture: List<Piece>, end: ground.Coordinate = 200) -> Text {
  step = worst_step(Spot { x: 0, y: -200 }, Spot { x: 0, y: end }, furniture) else return ""
  "{if step.is_up { "up" } else { "down" }} {step.height} {step.platform}"
}

fn named(name: Str, piece: Piece) -> Piece { Piece { ..piece, name } }

expect flag([platform(45)]) == "" and flag([platform(46)]) == "up 46 Platform"
expect flag([platform(60, depth: 5)]) == "up 60 Platform"
expect flag([Piece(:wardrobe, Spot { x: 0, y: 0 })]) == ""

test "a platform's edge is on it" {
  expect flag([platform(60)], end: -50) == "up 60 Platform" and flag([platform(60)], end: -51) == ""
  expect flag([platform(60, x: 100)]) == "up 60 Platform" and flag([platform(60, x: 101)]) == ""
  expect flag([platform(60, y: -250)]) == "down 60 Platform"
  expect flag([platform(60, y: -250)], end: -200) == ""
}

test "stairs can touch or overlap, but a gap between them is floor" {
  (y, wanted) = each((-60, ""), (-70, ""), (-71, "up 60 Dais"))
  expect flag([named("Dais", platform(60)), platform(30, y: y, depth: 40)], end: 0) == wanted
}

test "stairs on one side don't help on the other" {
  expect flag([named("Dais", platform(60)), platform(30, y: -60, depth: 40)]) == "down 60 Dais"
}

test "the biggest step is named, and is measured from the platform beside it" {
  (low, high) = (named("Low", platform(50, depth: 300)), named("High", platform(120)))
  expect flag([low, high]) == "up 70 High" and flag([high, low]) == "up 70 High"
}

test "a turned platform is met where it lies" {
  ramp = platform(60, x: 90, depth: 20)
  expect flag([Piece { ..ramp, turn: 1 }]) == "up 60 Platform"
  expect flag([Piece { ..ramp, turn: 3 }]) == ""
}

// These count tens of centimeters, so that edges and corners often meet.
type Near = Int where -4 <= it <= 4
type Span = Int where 1 <= it <= 4
data Drawn { x: Near, y: Near, half_width: Span, half_depth: Span, thirties: Span, is_turned: Bool }

test "the step is the biggest change of level between two moments of the walk" (
  drawn: List<Drawn>,
  from: (Near, Near),
  to: (Near, Near),
) {
  // An edge can only be met at an even moment, so an odd one is always between two edges.
  (across, down) = (to.0 - from.0, to.1 - from.1)
  moments = 2 * max(across.abs(), 1) * max(down.abs(), 1)
  levels = List.filled_by(moments + 1, moment => {
    under = drawn.filter(it => {
      (from.0 * moments + across * moment - it.x * moments).abs() <= it.half_width * moments
        and (from.1 * moments + down * moment - it.y * moments).abs() <= it.half_depth * moments
    })

    30 * (under.map(it => it.thirties).max() else 0)
  })

  var wanted: (Text, Int, Bool)? = none
  for moment in 0..moments {
    (here, next) = (levels[moment], levels[moment + 1])
    if (next - here).abs() > (wanted?.1 else 45) {
      wanted = ("{max(here, next)} high", (next - here).abs(), next > here)
    }
  }

  furniture = drawn.map(it => {
    (width, depth) = if it.is_turned {
      (it.half_depth, it.half_width)
    } else {
      (it.half_width, it.half_depth)
    }

    piece =
      platform(30 * it.thirties, x: 10 * it.x, y: 10 * it.y, width: 20 * width, depth: 20 * depth)
    Piece { ..piece, name: "{piece.height} high", turn: if it.is_turned { 6 } else { 0 } }
  })

  found = worst_step(
    Spot { x: 10 * from.0, y: 10 * from.1 },
    Spot { x: 10 * to.0, y: 10 * to.1 },
    furniture,
  )
  expect found.map(step => (step.platform, step.height, step.is_up)) == wanted
}
