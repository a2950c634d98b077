// Shows that a sightline ends before it gets to a box or a cylinder that's behind the face.
part of behind

// All of the sightline is at least as far short of a spot as the face is.
proof fn sightline_stops_at_the_face(spot: Spot, eye: Point, face: Point, along: Fraction) {
  spec look = line_of_sight(eye, face)
  spec out = arrow_to(place_along(eye, face, along), spot)
  claim -out.along(look) >= lead(spot, eye, face) * along.whole

  prove -out.along(look)
    == lead(spot, eye, face) * along.whole + (along.whole - along.part) * look.along(look)
}

proof fn box_behind_is_clear(solid: Solid, piece: Piece, base: Int, eye: Point, face: Point) {
  claim if is_box_behind(piece, eye, face)
      and shapes.is_box(solid, piece.at, base, piece.width, piece.depth, piece.height, piece.turn) {
    not solid.is_met_before(eye, face)
  }

  if not is_box_behind(piece, eye, face) { return }
  prove every along: Fraction {
    not shapes.is_in_box(
      place_along(eye, face, along),
      piece.at,
      base,
      piece.width,
      piece.depth,
      piece.height,
      piece.turn,
    )
  } by {
    sightline_stops_at_the_face(piece.at, eye, face, along)
    is_out_of_box(
      arrow_to(place_along(eye, face, along), piece.at),
      line_of_sight(eye, face),
      heading(piece.turn),
      piece.width,
      piece.depth,
      lead(piece.at, eye, face),
      along.whole,
    )
  }
}

proof fn is_out_of_box(
  out: Arrow,
  look: Arrow,
  across: Arrow,
  width: Int,
  depth: Int,
  past: Int,
  parts: Int,
) {
  spec deep = across.quarter_turned()
  spec reach = 500 * (width * look.along(across).abs() + depth * look.along(deep).abs())

  require parts > 0 and -out.along(look) >= past * parts
  require across.along(across) * past > reach

  claim 2 * out.along(across).abs() > 1000 * width * parts
    or 2 * out.along(deep).abs() > 1000 * depth * parts

  prove across.along(across) * out.along(look)
    == out.along(across) * look.along(across) + out.along(deep) * look.along(deep)
  products_keep_order(past * parts, -out.along(look), across.along(across))
  product_is_within(out.along(across), 500 * width * parts, look.along(across))
  product_is_within(out.along(deep), 500 * depth * parts, look.along(deep))
}

proof fn cylinder_behind_is_clear(
  solid: Solid,
  center: Spot,
  base: Int,
  width: Int,
  height: Int,
  eye: Point,
  face: Point,
) {
  claim if is_circle_behind(center, width, eye, face)
      and shapes.is_round(solid, center, base, width, height) {
    not solid.is_met_before(eye, face)
  }

  if not is_circle_behind(center, width, eye, face) { return }
  prove every along: Fraction {
    not shapes.is_in_cylinder(place_along(eye, face, along), center, base, width, height, 101)
  } by {
    sightline_stops_at_the_face(center, eye, face, along)
    is_out_of_circle(
      arrow_to(place_along(eye, face, along), center),
      line_of_sight(eye, face),
      width,
      lead(center, eye, face),
      along.whole,
    )
  }
}

proof fn is_out_of_circle(out: Arrow, look: Arrow, width: Int, past: Int, parts: Int) {
  require parts > 0 and past > 0 and -out.along(look) >= past * parts
  require 200 * 200 * past * past > 101 * 101 * width * width * look.along(look)

  spec across = 101 * width * parts
  claim 200 * 200 * out.along(out) > across * across

  spec short = -out.along(look)
  spec aside = out.along(look.quarter_turned())
  prove short * short + aside * aside == out.along(out) * look.along(look)
  shapes.squares_keep_order(past * parts, short)
  products_keep_order(
    101 * 101 * width * width * look.along(look),
    200 * 200 * past * past,
    parts * parts,
  )
}

proof fn products_keep_order(a: Int, b: Int, factor: Int) {
  claim if a <= b and factor >= 0 { a * factor <= b * factor }
  claim if a < b and factor > 0 { a * factor < b * factor }
}

proof fn product_is_within(a: Int, most: Int, factor: Int) {
  claim if a.abs() <= most { -(a * factor) <= most * factor.abs() }
}
