// Finds the seats from which the speaker is hidden, and what hides them.
import ./cast { Figure }
import ./furniture { Piece }
import ./house { House }
import ./sight { Fraction, Point, Solid }

// Something that could be in the way. `name` is an actor's or a piece of furniture's.
data Obstacle { name: Text, solids: List<Solid>, can_be_hidden_in: Bool = false }

// Whether a piece of furniture or another actor, of this name, is between the eye and the speaker.
pub spec fn is_in_the_way(
  name: Str,
  eye: Point,
  speaker: Figure,
  figures: [Figure],
  furniture: [Piece],
) -> Bool {
  (any piece in furniture {
    piece.name == name and piece.hides(piece.level_among(furniture), eye, speaker.face())
  })
    or any figure in figures {
      figure.name == name
        and name != speaker.name
        and any solid in figure.solids() { solid.is_between(eye, speaker.face()) }
    }
}

// For each seat, the name of something that hides the speaker from it, or none if its view is
// clear.
pub fn blockers(
  house: House,
  speaker: Figure,
  figures: [Figure],
  furniture: [Piece],
) -> List<Text?> {
  claim result.size == house.seats.size
  claim every i in 0..result.size {
    eye = house.eye(house.seats[i])
    match result[i] {
      some(name) => is_in_the_way(name, eye, speaker, figures, furniture)
      none => every name: Text { not is_in_the_way(name, eye, speaker, figures, furniture) }
    }
  }

  // No seat is told that it can see through a tall object, however close the speaker is to it.
  claim every i, seat in house.seats {
    every piece in furniture {
      if piece.kind is :screen | :wardrobe | :pillar | :tree | :platform and any along: Fraction {
        along.part < along.whole
          and piece.solid(piece.level_among(furniture))
            .fills(sight.place_along(house.eye(seat), speaker.face(), along))
      } {
        result[i] is not none
      }
    }
  }

  // Nobody hides themselves.
  claim if furniture.is_empty() and figures == [speaker] {
    every name in result { name is none }
  }

  pieces = furniture.map(piece => Obstacle {
    name: piece.name,
    solids: [piece.solid(piece.level_among(furniture))],
    can_be_hidden_in: piece.kind.can_be_hidden_in(),
  })

  others = figures
    .filter(figure => figure.name != speaker.name)
    .map(figure => Obstacle { name: figure.name, solids: figure.solids() })
  house.seats.map(seat => {
    (eye, face) = (house.eye(seat), speaker.face())
    first_between(pieces, eye, face) else first_between(others, eye, face)
  })
}

fn first_between(obstacles: [Obstacle], eye: Point, face: Point) -> Text? {
  obstacles.first_where(it => it.hides(eye, face))?.name
}

fn Obstacle.hides(self, eye: Point, face: Point) -> Bool {
  @solids.any(
    solid => solid.is_met_before(eye, face) and (@can_be_hidden_in or not solid.holds(face))
  )
}
