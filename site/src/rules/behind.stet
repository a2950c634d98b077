// Proves that what's behind the speaker hides nobody, whichever side of the stage the seat is on.
// A thing is behind if all of it is further along the line of sight, on the plan, than the face.
import ./cast { Figure }
import ./furniture { Piece }
import ./ground { Spot }
import ./masking
import ./shapes { Arrow, arrow_to, heading }
import ./sight { Fraction, Place, Point, Solid, place_along }

part proofs/behind

pub proof fn nothing_behind_hides_the_speaker(
  eye: Point,
  speaker: Figure,
  figures: [Figure],
  furniture: [Piece],
  name: Text,
) {
  require every piece in furniture {
    piece.name != name or is_piece_behind(piece, eye, speaker.face())
  }

  require every figure in figures {
    figure.name != name or is_circle_behind(figure.at, 50, eye, speaker.face())
  }

  claim not masking.is_in_the_way(name, eye, speaker, figures, furniture)

  prove every piece in furniture {
    piece.name != name
      or not piece.solid(piece.level_among(furniture)).is_met_before(eye, speaker.face())
  } by {
    level = piece.level_among(furniture)
    box_behind_is_clear(piece.solid(level), piece, level, eye, speaker.face())
    cylinder_behind_is_clear(
      piece.solid(level),
      piece.at,
      level,
      piece.width,
      piece.height,
      eye,
      speaker.face(),
    )
  }

  prove every figure in figures {
    figure.name != name
      or every solid in figure.solids() { not solid.is_between(eye, speaker.face()) }
  } by {
    cylinder_behind_is_clear(
      figure.solids()[0],
      figure.at,
      figure.level,
      50,
      figure.top - 24,
      eye,
      speaker.face(),
    )
    cylinder_behind_is_clear(
      figure.solids()[1],
      figure.at,
      figure.level,
      24,
      figure.top,
      eye,
      speaker.face(),
    )
  }
}

// Being behind doesn't ask too much: seen from straight ahead, a screen of any width only has to
// be upstage of the face.
pub proof fn a_screen_just_upstage_is_behind(piece: Piece, eye: Point, face: Point) {
  require eye.x == face.x and eye.y > face.y
  require piece.kind == :screen and piece.turn == 0 and 2 * piece.at.y + piece.depth < 2 * face.y
  claim is_piece_behind(piece, eye, face)
}

pub spec fn is_piece_behind(piece: Piece, eye: Point, face: Point) -> Bool {
  if piece.kind.is_round {
    is_circle_behind(piece.at, piece.width, eye, face)
  } else {
    is_box_behind(piece, eye, face)
  }
}

// Its center is further past the face than its nearest corner reaches back.
pub spec fn is_box_behind(piece: Piece, eye: Point, face: Point) -> Bool {
  (look, across) = (line_of_sight(eye, face), heading(piece.turn))
  across.along(across) * lead(piece.at, eye, face)
    > 500 * (
      piece.width * look.along(across).abs()
        + piece.depth * look.along(across.quarter_turned()).abs()
    )
}

// Its center is further past the face than its radius, with 1% to spare.
pub spec fn is_circle_behind(center: Spot, width: Int, eye: Point, face: Point) -> Bool {
  (look, past) = (line_of_sight(eye, face), lead(center, eye, face))
  past > 0 and 200 * 200 * past * past > 101 * 101 * width * width * look.along(look)
}

pub spec fn line_of_sight(eye: Point, face: Point) -> Arrow {
  Arrow { x: face.x - eye.x, y: face.y - eye.y }
}

// How far a spot is past the face, times the length of the line of sight.
pub spec fn lead(spot: Spot, eye: Point, face: Point) -> Int {
  Arrow { x: spot.x - face.x, y: spot.y - face.y }.along(line_of_sight(eye, face))
}
