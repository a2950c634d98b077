// What it means to be in a box or a cylinder. The solids are proved against this, so it mustn't use
// their code or their table of cosines.
import ./ground { Spot }
import ./sight { Place, Solid }

part proofs/roundness

// A way across the plan, of any length.
pub spec data Arrow { x: Int, y: Int }

// How far this goes along the other arrow, times that one's length.
pub spec fn Arrow.along(self, other: Arrow) -> Int { @x * other.x + @y * other.y }

pub spec fn Arrow.quarter_turned(self) -> Arrow { Arrow { x: -@y, y: @x } }

// From a spot to a place, in the place's parts of a centimeter.
pub spec fn arrow_to(place: Place, from: Spot) -> Arrow {
  Arrow { x: place.x - from.x * place.parts, y: place.y - from.y * place.parts }
}

// An arrow of length 1000, turned clockwise from the audience's right by steps of 15 degrees.
pub spec fn heading(steps: Int) -> Arrow {
  first = match steps % 6 {
    0 => Arrow { x: 1000, y: 0 }
    1 => Arrow { x: 966, y: 259 }
    2 => Arrow { x: 866, y: 500 }
    3 => Arrow { x: 707, y: 707 }
    4 => Arrow { x: 500, y: 866 }
    else => Arrow { x: 259, y: 966 }
  }

  match steps / 6 {
    0 => first
    1 => first.quarter_turned()
    2 => first.quarter_turned().quarter_turned()
    else => first.quarter_turned().quarter_turned().quarter_turned()
  }
}

// Whether a place is no lower than `base`, and at most `height` above that.
pub spec fn is_level_with(place: Place, base: Int, height: Int) -> Bool {
  base * place.parts <= place.z <= (base + height) * place.parts
}

pub spec fn is_in_box(
  place: Place,
  center: Spot,
  base: Int,
  width: Int,
  depth: Int,
  height: Int,
  turn: Int,
) -> Bool {
  out = arrow_to(place, center)
  is_level_with(place, base, height)
    and 2 * out.along(heading(turn)).abs() <= 1000 * width * place.parts
    and 2 * out.along(heading(turn).quarter_turned()).abs() <= 1000 * depth * place.parts
}

pub spec fn is_box(
  solid: Solid,
  center: Spot,
  base: Int,
  width: Int,
  depth: Int,
  height: Int,
  turn: Int,
) -> Bool {
  every place: Place {
    solid.fills(place) == is_in_box(place, center, base, width, depth, height, turn)
  }
}

// The cylinder is `percent` of `width` across.
pub spec fn is_in_cylinder(
  place: Place,
  center: Spot,
  base: Int,
  width: Int,
  height: Int,
  percent: Int,
) -> Bool {
  (out, across) = (arrow_to(place, center), percent * width * place.parts)
  is_level_with(place, base, height) and 200 * 200 * out.along(out) <= across * across
}

// Whether the solid is this cylinder, to within 1% of its width.
pub spec fn is_round(solid: Solid, center: Spot, base: Int, width: Int, height: Int) -> Bool {
  (every place: Place {
    if is_in_cylinder(place, center, base, width, height, 99) { solid.fills(place) }
  })
    and every place: Place {
      if solid.fills(place) { is_in_cylinder(place, center, base, width, height, 101) }
    }
}
