// Shows that 24 walls, one at each heading, are within 1% of a circle.
part of shapes

pub spec fn is_within_walls(out: Arrow, across: Int) -> Bool {
  every turn in 0..24 { out.along(heading(turn)) <= 500 * across }
}

pub proof fn many_walls_are_round(solid: Solid, center: Spot, base: Int, width: Int, height: Int) {
  require width >= 0
  require every place: Place {
    solid.fills(place)
      == (is_level_with(place, base, height)
        and is_within_walls(arrow_to(place, center), width * place.parts))
  }

  claim is_round(solid, center, base, width, height)

  prove every place: Place {
    if is_in_cylinder(place, center, base, width, height, 99) { solid.fills(place) }
  } by {
    circle_is_within_walls(arrow_to(place, center), width * place.parts)
  }

  prove every place: Place {
    if solid.fills(place) { is_in_cylinder(place, center, base, width, height, 101) }
  } by {
    walls_are_within_circle(arrow_to(place, center), width * place.parts)
  }
}

proof fn circle_is_within_walls(out: Arrow, across: Int) {
  require across >= 0 and 200 * 200 * out.along(out) <= 99 * 99 * across * across
  claim is_within_walls(out, across)

  prove every turn in 0..24 { out.along(heading(turn)) <= 500 * across } by {
    pythagoras(out, turn)
  }
}

proof fn walls_are_within_circle(out: Arrow, across: Int) {
  require is_within_walls(out, across)
  claim 200 * 200 * out.along(out) <= 101 * 101 * across * across

  // The arrow points at some wall, and no wall's corners are outside the circle.
  prove any turn in 0..24 { is_facing(out, across, turn) }
  prove every turn in 0..24 {
    if is_facing(out, across, turn) { 200 * 200 * out.along(out) <= 101 * 101 * across * across }
  } by {
    pythagoras(out, turn)
    squares_keep_order(out.along(heading(turn)), 500 * across)
    squares_keep_order(out.along(heading(turn).quarter_turned()), 70 * across)
  }
}

// Whether the arrow ends short of this wall, and no further to the side than the wall runs.
spec fn is_facing(out: Arrow, across: Int, turn: Int) -> Bool {
  out.along(heading(turn)).abs() <= 500 * across
    and out.along(heading(turn).quarter_turned()).abs() <= 70 * across
}

// A heading's length is only nearly 1000, since it's rounded.
proof fn pythagoras(out: Arrow, turn: Int) {
  spec ahead = out.along(heading(turn))
  spec aside = out.along(heading(turn).quarter_turned())
  claim 999_600 * out.along(out) <= ahead * ahead + aside * aside <= 1_000_400 * out.along(out)

  squares_add_up(out, heading(turn), 999_600, 1_000_400)
}

proof fn squares_add_up(out: Arrow, way: Arrow, least: Int, most: Int) {
  require least <= way.along(way) <= most

  spec ahead = out.along(way)
  spec aside = out.along(way.quarter_turned())
  claim least * out.along(out) <= ahead * ahead + aside * aside <= most * out.along(out)

  prove ahead * ahead + aside * aside == way.along(way) * out.along(out)
}

pub proof fn squares_keep_order(a: Int, b: Int) {
  claim (a.abs() <= b) == (b >= 0 and a * a <= b * b)
}
