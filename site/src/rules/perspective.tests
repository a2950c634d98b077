import ./cast { Actor, Stance }
import ./fixtures { platform }

const center = Spot { x: 0, y: 0 }

fn camera() -> Camera { Camera(Point { x: 0, y: 400, z: 115 }, center) }

test "the audience's right is the picture's, and what's twice as near is twice as large" {
  expect camera().footing(Spot { x: 100, y: 0 }) == Projected { x: 242.0, y: 176.3, scale: 0.62 }
  expect camera().footing(Spot { x: -50, y: 200 }) == Projected { x: 118.0, y: 247.6, scale: 1.24 }
  expect camera().footing(Spot { x: 0, y: 450 }) is none
}

test "a tall block that's seen square on shows only its front" {
  wardrobe = Piece { ..Piece(:wardrobe, Spot { x: 0, y: -30 }), width: 100, height: 215 }
  expect camera().facets(wardrobe).map(facet => facet.points)
    == ["211.0,43.0 149.0,43.0 149.0,176.3 211.0,176.3"]
}

test "someone behind the end of a long screen is drawn first, though its middle is farther" {
  screen = Piece { ..Piece(:screen, Spot { x: 240, y: 30 }), width: 500 }
  figure = Actor { name: "Ann", opening: Stance { at: center } }.figure(Stance { at: center }, [])
  expect camera().back_to_front([figure], [screen])
    == [Subject.figure(figure), Subject.piece(screen)]
}

test "a tree is drawn over someone who's inside it, and a sofa under them" {
  (kind, is_over) = each((furniture.Kind.tree, true), (furniture.Kind.sofa, false))
  piece = Piece(kind, Spot { x: 0, y: -20 })
  figure = Actor { name: "Ann", opening: Stance { at: center } }.figure(Stance { at: center }, [])
  expect (camera().back_to_front([figure], [piece])[1] == Subject.piece(piece)) == is_over
}

test "the picture follows a raised speaker, and shows the floor that much lower" {
  raised = Camera(Point { x: 0, y: 400, z: 115 }, center, level: 100)
  expect raised.footing(center, level: 100) == camera().footing(center)
  expect raised.footing(center)?.y == 238.3
}

test "a piece that's raised above the eye shows its underside" {
  wardrobe = Piece { ..Piece(:wardrobe, Spot { x: 0, y: -30 }), width: 100, height: 50 }
  expect camera().facets(wardrobe, level: 215).map(facet => facet.points) == [
    "211.0,12.0 149.0,12.0 149.0,43.0 211.0,43.0",
    "153.0,51.1 207.0,51.1 211.0,43.0 149.0,43.0",
  ]
}

test "a platform covers someone who's behind it, or on it if it's above the eye" {
  (riser, is_nearer) = each(
    (platform(60), false),
    (platform(200), true),
    (platform(60, y: 100), true),
    (platform(200, y: -100), false),
  )
  figure =
    Actor { name: "Ann", opening: Stance { at: center } }.figure(Stance { at: center }, [riser])
  expect camera().platforms_before(:figure(figure), [riser]).has(riser) == is_nearer
}

test "a platform covers the far end of a long piece beside it" {
  (riser, bench) = (platform(100, x: 100, y: -150), Piece(:bench, Spot { x: 240, y: 0 }))
  expect camera().platforms_before(:piece(Piece { ..bench, width: 400, turn: 6 }), [riser])
    == [riser]
}

test "a high platform is drawn rising out of a low one that's round it" {
  (low, high) = (platform(30, width: 400, depth: 300), platform(60))
  drawn = camera().platform_facets(each([low, high], [high, low]))
  expect drawn.map(((piece, facets)) => (piece.height, facets[0].light == 1.0))
    == [(60, false), (30, false), (30, true), (60, false), (60, true)]
}

test "any furniture can be drawn from any seat" (furniture: List<Piece>, seat: Spot, at: Spot) {
  figure = Actor { name: "Ann", opening: Stance { at } }.figure(Stance { at }, furniture)
  viewer = Camera(Point { x: seat.x, y: seat.y, z: 115 }, at, level: figure.level)
  subjects = viewer.back_to_front([figure], furniture)
  platforms = furniture.filter(piece => piece.kind == :platform)
  expect subjects.size == 1 + furniture.size - platforms.size
  expect subjects.all(it => viewer.platforms_before(it, furniture).all(near => platforms.has(near)))
  expect platforms.all(it => viewer.platform_facets(furniture).any(drawn => drawn.0 == it))
}
