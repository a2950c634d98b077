// The actors, and the room that their bodies take up.
import json { Json }
import ./furniture { Level, Piece, is_footing, level_at }
import ./ground { Spot }
import ./script { Posture }
import ./shapes
import ./sight { Point, Solid }
import ./solids

pub const shortest = 100
pub const tallest = 215
pub type Height = Int where shortest <= it <= tallest

pub const shoulder_width = 50
pub const head_size = 24
pub type Top = Int where head_size <= it <= tallest

pub data Stance { at: Spot, posture: Posture = :stand }
pub data Actor { name: Text, height: Height = 172, opening: Stance }
pub Actor is Json

// An actor at one moment. Their feet are at `level`, and the top of their head is `top` above that.
pub data Figure { name: Text, at: Spot, level: Level, posture: Posture, top: Top }

pub fn Actor.figure(self, stance: Stance, furniture: [Piece]) -> Figure {
  claim is_footing(result.level, stance.at, furniture)
  claim result.name == @name and result.at == stance.at and result.posture == stance.posture
  claim result.top == match stance.posture {
    :stand => @height
    :sit => @height * 3 / 4
    :crouch => @height * 11 / 20
  }

  Figure {
    name: @name,
    at: stance.at,
    level: level_at(stance.at, furniture),
    posture: stance.posture,
    top: @height * stance.posture.percent / 100,
  }
}

pub fn Figure.face(self) -> Point {
  claim result.x == @at.x and result.y == @at.y and result.z == @level + @top - 12

  Point { x: @at.x, y: @at.y, z: @level + @top - head_size / 2 }
}

// The body up to the shoulders, and the head.
pub fn Figure.solids(self) -> List<Solid> {
  claim result.size == 2
  claim shapes.is_round(result[0], @at, @level, 50, @top - 24)
  claim shapes.is_round(result[1], @at, @level, 24, @top)

  [
    solids.column(@at, @level, shoulder_width, @top - head_size),
    solids.column(@at, @level, head_size, @top),
  ]
}
