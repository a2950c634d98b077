// The actors, and the room that their bodies take up.
import json { Json }
import ./ground { Spot }
import ./script { Posture }
import ./sight { Point, Solid }
import ./solids { Extent }

pub const shortest = 100
pub const tallest = 215
pub type Height = Int where shortest <= it <= tallest

pub const shoulder_width = 50
pub const head_size = 24

pub data Stance { at: Spot, posture: Posture = :stand }
pub data Actor { name: Text, height: Height = 172, opening: Stance }
pub Actor is Json

// An actor at one moment. `top` is the height of the top of their head.
pub data Figure { name: Text, at: Spot, posture: Posture, top: Extent }

pub fn Actor.figure(self, stance: Stance) -> Figure {
  Figure {
    name: @name,
    at: stance.at,
    posture: stance.posture,
    top: @height * stance.posture.percent / 100,
  }
}

pub fn Figure.face(self) -> Point { Point { x: @at.x, y: @at.y, z: @top - head_size / 2 } }

// The body up to the shoulders, and the head.
pub fn Figure.solids(self) -> List<Solid> {
  [solids.column(@at, shoulder_width, @top - head_size), solids.column(@at, head_size, @top)]
}
