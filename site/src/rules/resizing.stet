// Fits a scene to another stage. Nothing is scaled.
import ./cast { Actor, Stance }
import ./furniture { Piece }
import ./ground { Coordinate, Spot, Stage, farthest }
import ./house { House }
import ./scene { Scene }
import ./script { Cue, Line, Move, Script, Word }

// Plays the scene in this house, with the seats laid out afresh.
pub fn refit(edit scene: Scene, hall: House) {
  spec was = old scene
  claim scene.house == hall.laid_out()
  claim (scene.title, scene.source) == (was.title, was.source) and scene.script.reads_as(was.script)
  claim if was.is_fully_cast() { scene.is_fully_cast() }

  // Each opening place and piece is carried over, and nothing else about it changes.
  claim scene.cast.size == was.cast.size and scene.furniture.size == was.furniture.size
  claim every i, actor in was.cast {
    at = carried(actor.opening.at, was.house.stage, hall.stage)
    scene.cast[i] == Actor { ..actor, opening: Stance { ..actor.opening, at } }
  }

  claim every i, piece in was.furniture {
    scene.furniture[i] == Piece { ..piece, at: carried(piece.at, was.house.stage, hall.stage) }
  }

  // Every move stays on its word, even on a line that's cut, and no word gains one.
  claim every cue: Cue {
    every name: Text {
      is_carried(
        scene.script.move_on(cue, name),
        was.script.move_on(cue, name),
        was.house.stage,
        hall.stage,
      )
    }
  }

  (from, to) = (scene.house.stage, hall.stage)
  for edit actor in scene.cast { actor.opening.at = carried(actor.opening.at, from, to) }
  for edit piece in scene.furniture { piece.at = carried(piece.at, from, to) }
  carry_marks(edit scene.script, from, to)
  scene.house = hall.laid_out()
}

fn carry_marks(edit script: Script, from: Stage, to: Stage) {
  claim script.reads_as(old script)
  claim every number, line in script.lines {
    every at, word in line.words {
      has_marks_carried(word, (old script.lines)[number].words[at], from, to)
    }
  }

  for edit line in script.lines { carry_line(edit line, from, to) }
}

fn carry_line(edit line: Line, from: Stage, to: Stage) {
  claim line.speaker == old line.speaker and line.is_said_as(old line)
  claim every at, word in line.words { has_marks_carried(word, (old line.words)[at], from, to) }

  for edit word in line.words { carry_word(edit word, from, to) }
}

fn carry_word(edit word: Word, from: Stage, to: Stage) {
  claim word.text == old word.text and has_marks_carried(word, old word, from, to)

  for _, edit move in word.moves { move.to = carried(move.to, from, to) }
}

spec fn has_marks_carried(now: Word, was: Word, from: Stage, to: Stage) -> Bool {
  every name: Text {
    is_carried(now.moves.get(name), was.moves.get(name), from, to)
  }
}

pub spec fn is_carried(now: Move?, was: Move?, from: Stage, to: Stage) -> Bool {
  now == was.map(move => Move { ..move, to: carried(move.to, from, to) })
}

// Where a place goes when its stage is resized.
pub fn carried(spot: Spot, from: Stage, to: Stage) -> Spot {
  claim follows_edge(result.x, spot.x, from.width / 2, to.width / 2)
  claim follows_edge(result.y, spot.y, from.depth / 2, to.depth / 2)

  // Nothing is taken on or off the stage, or out of the wings, where a drag couldn't have put it.
  claim to.edges().has(result) == from.edges().has(spot)
  claim to.with_wings().has(result) == from.with_wings().has(spot)

  // Nothing on the stage moves without a question, and a change to the seats alone moves nothing.
  claim if from.edges().has(spot) { (result != spot) == must_come_in(spot, from, to) }
  claim if from == to { result == spot }

  Spot {
    x: carried_along(spot.x, from.edges().right, to.edges().right),
    y: carried_along(spot.y, from.edges().bottom, to.edges().bottom),
  }
}

// The rule for one direction, in which the edges are this far from the center.
pub spec fn follows_edge(now: Int, was: Int, old_edge: Int, new_edge: Int) -> Bool {
  (now < 0) == (was < 0)
    and now.abs()
      == if was.abs() <= old_edge {
        min(was.abs(), new_edge)
      } else {
        min(new_edge + (was.abs() - old_edge), farthest)
      }
}

fn carried_along(at: Coordinate, old_edge: Coordinate, new_edge: Coordinate) -> Coordinate {
  // Only a file that was written by hand has a place so far off that it would pass `farthest`.
  if at > old_edge { return min(at - old_edge + new_edge, farthest) }
  if at < -old_edge { return max(at + old_edge - new_edge, -farthest) }
  at.clamp(-new_edge, new_edge)
}

// Someone who waits in a wing can have to come in too, if the stage gets shallower.
pub fn must_come_in(spot: Spot, from: Stage, to: Stage) -> Bool {
  to.edges().right < spot.x.abs() <= from.edges().right
    or to.edges().bottom < spot.y.abs() <= from.edges().bottom
}

// How many opening places, marks and pieces would have to come in to the edge of this stage.
pub fn count_squeezed(scene: Scene, to: Stage) -> Size {
  // There's a question to ask just when one of them has to.
  spec from = scene.house.stage
  claim (result > 0)
    == ((any actor in scene.cast { must_come_in(actor.opening.at, from, to) })
      or (any piece in scene.furniture { must_come_in(piece.at, from, to) })
      or any line in scene.script.lines {
        any word in line.words {
          any _, move in word.moves { must_come_in(move.to, from, to) }
        }
      })

  stage = scene.house.stage
  scene.cast.count(actor => must_come_in(actor.opening.at, stage, to))
    + scene.furniture.count(piece => must_come_in(piece.at, stage, to))
    + scene.script.lines.sum(
      line => line.words.sum(
        word => word.moves.count((_, move) => must_come_in(move.to, stage, to))
      )
    )
}
