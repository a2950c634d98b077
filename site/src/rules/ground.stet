// Places on the ground plan, in centimeters from the center of the stage. `x` grows toward the
// audience's right, and `y` grows downstage.
import json { Json }

pub type Coordinate = Int where -1000 <= it <= 1000
pub data Spot { x: Coordinate, y: Coordinate }
pub Spot is Json

pub data Bounds { left: Coordinate, top: Coordinate, right: Coordinate, bottom: Coordinate }
  where left <= right and top <= bottom

pub const stage = Bounds { left: -400, top: -250, right: 400, bottom: 250 }

// Actors and furniture can also wait in a strip just off the stage.
pub const stage_and_wings = Bounds { left: -460, top: -300, right: 460, bottom: 300 }

pub fn Bounds.width(self) -> Int { @right - @left }
pub fn Bounds.depth(self) -> Int { @bottom - @top }

pub fn Bounds.has(self, spot: Spot) -> Bool {
  @left <= spot.x <= @right and @top <= spot.y <= @bottom
}

pub fn Bounds.nearest(self, x: Int, y: Int) -> Spot {
  claim @has(result)

  Spot { x: x.clamp(@left, @right), y: y.clamp(@top, @bottom) }
}

pub fn Spot.distance_to(self, other: Spot) -> Size {
  // It's the straight distance, rounded down to a centimeter.
  spec squared = (other.x - @x) * (other.x - @x) + (other.y - @y) * (other.y - @y)
  claim result * result <= squared < (result + 1) * (result + 1)

  (across, down) = ((other.x - @x).abs(), (other.y - @y).abs())
  (across * across + down * down).isqrt()
}

// The name that an actor knows a place by. Left and right are the actor's, facing downstage.
pub fn Spot.area(self) -> Text {
  if @x < stage.left { return "off right" }
  if @x > stage.right { return "off left" }
  if @y < stage.top { return "off upstage" }
  if @y > stage.bottom { return "off downstage" }

  side = if @x * 3 < stage.left {
    "right"
  } else if @x * 3 > stage.right {
    "left"
  } else {
    "center"
  }

  if @y * 3 < stage.top { return "upstage {side}" }
  if @y * 3 > stage.bottom { return "downstage {side}" }
  if side == "center" { "center stage" } else { "stage {side}" }
}

expect Spot { x: 0, y: 0 }.area() == "center stage"
expect Spot { x: -300, y: 200 }.area() == "downstage right"
expect Spot { x: 134, y: 83 }.area() == "stage left"
expect Spot { x: 133, y: -84 }.area() == "upstage center"
expect Spot { x: 401, y: 0 }.area() == "off left"
expect Spot { x: 0, y: -251 }.area() == "off upstage"
expect Spot { x: 0, y: 251 }.area() == "off downstage"
expect Spot { x: -30, y: 0 }.distance_to(Spot { x: 0, y: 40 }) == 50
