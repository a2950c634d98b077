import ./cast { Actor, Stance }

const center = Spot { x: 0, y: 0 }

fn camera() -> Camera { Camera(Point { x: 0, y: 400, z: 115 }, center) }

test "the audience's right is the picture's, and what's twice as near is twice as large" {
  expect camera().footing(Spot { x: 100, y: 0 }) == Projected { x: 242.0, y: 176.3, scale: 0.62 }
  expect camera().footing(Spot { x: -50, y: 200 }) == Projected { x: 118.0, y: 247.6, scale: 1.24 }
  expect camera().footing(Spot { x: 0, y: 450 }) is none
}

test "a tall block that's seen square on shows only its front" {
  wardrobe = Piece { ..Piece(:wardrobe, Spot { x: 0, y: -30 }), width: 100, height: 215 }
  expect camera().facets(wardrobe).map(facet => facet.points)
    == ["211.0,43.0 149.0,43.0 149.0,176.3 211.0,176.3"]
}

test "someone behind the end of a long screen is drawn first, though its middle is farther" {
  screen = Piece { ..Piece(:screen, Spot { x: 240, y: 30 }), width: 500 }
  figure = Actor { name: "Ann", opening: Stance { at: center } }.figure(Stance { at: center }, [])
  expect camera().back_to_front([figure], [screen])
    == [Subject.figure(figure), Subject.piece(screen)]
}

test "a tree is drawn over someone who's inside it, and a sofa under them" {
  (kind, is_over) = each((furniture.Kind.tree, true), (furniture.Kind.sofa, false))
  piece = Piece(kind, Spot { x: 0, y: -20 })
  figure = Actor { name: "Ann", opening: Stance { at: center } }.figure(Stance { at: center }, [])
  expect (camera().back_to_front([figure], [piece])[1] == Subject.piece(piece)) == is_over
}
