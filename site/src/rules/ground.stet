// Places on the ground plan, in centimeters from the center of the stage. `x` grows toward the
// audience's right, and `y` grows downstage.
import json { Json }

// This reaches the walls of the largest house.
pub const farthest = 2100
pub type Coordinate = Int where -farthest <= it <= farthest
pub data Spot { x: Coordinate, y: Coordinate }
pub Spot is Json

pub data Bounds { left: Coordinate, top: Coordinate, right: Coordinate, bottom: Coordinate }
  where left <= right and top <= bottom

pub const stage_step = 50
pub const narrowest = 400
pub const widest = 1600
pub const shallowest = 300
pub const deepest = 1200
pub type StageWidth = Int where narrowest <= it <= widest and it % stage_step == 0
pub type StageDepth = Int where shallowest <= it <= deepest and it % stage_step == 0

pub data Stage { width: StageWidth = 800, depth: StageDepth = 500 }

pub fn Stage.edges(self) -> Bounds {
  claim result.left == -result.right and result.width() == @width
  claim result.top == -result.bottom and result.depth() == @depth

  Bounds { left: -@width / 2, top: -@depth / 2, right: @width / 2, bottom: @depth / 2 }
}

// Actors and furniture can also wait in a strip just off the stage.
pub fn Stage.with_wings(self) -> Bounds {
  (right, bottom) = (@width / 2 + 60, @depth / 2 + 50)
  Bounds { left: -right, top: -bottom, right, bottom }
}

// A grid of places for new actors and pieces, which keeps a little in from the edges.
pub fn Stage.arrival_spots(self) -> List<Spot> {
  claim every spot in result { @edges().has(spot) }

  (across, down) = ((@width / 2 - 40) / 80, (@depth / 2 - 45) / 90)
  var spots = List<Spot>()
  for row in -down..=down {
    for column in -across..=across { spots.push(Spot { x: column * 80, y: row * 90 }) }
  }

  spots
}

pub fn Bounds.width(self) -> Int { @right - @left }
pub fn Bounds.depth(self) -> Int { @bottom - @top }

pub fn Bounds.has(self, spot: Spot) -> Bool {
  @left <= spot.x <= @right and @top <= spot.y <= @bottom
}

pub fn Bounds.nearest(self, x: Int, y: Int) -> Spot {
  claim @has(result)

  Spot { x: x.clamp(@left, @right), y: y.clamp(@top, @bottom) }
}

pub fn Spot.distance_to(self, other: Spot) -> Size {
  // It's the straight distance, rounded down to a centimeter.
  spec squared = (other.x - @x) * (other.x - @x) + (other.y - @y) * (other.y - @y)
  claim result * result <= squared < (result + 1) * (result + 1)

  (across, down) = ((other.x - @x).abs(), (other.y - @y).abs())
  (across * across + down * down).isqrt()
}

// The name that an actor knows a place by. Left and right are the actor's, facing downstage.
pub fn Spot.area(self, stage: Stage) -> Text {
  edges = stage.edges()
  if @x < edges.left { return "off right" }
  if @x > edges.right { return "off left" }
  if @y < edges.top { return "off upstage" }
  if @y > edges.bottom { return "off downstage" }

  side = if @x * 3 < edges.left {
    "right"
  } else if @x * 3 > edges.right {
    "left"
  } else {
    "center"
  }

  if @y * 3 < edges.top { return "upstage {side}" }
  if @y * 3 > edges.bottom { return "downstage {side}" }
  if side == "center" { "center stage" } else { "stage {side}" }
}

expect Spot { x: 0, y: 0 }.area(Stage {}) == "center stage"
expect Spot { x: -300, y: 200 }.area(Stage {}) == "downstage right"
expect Spot { x: 134, y: 83 }.area(Stage {}) == "stage left"
expect Spot { x: 133, y: -84 }.area(Stage {}) == "upstage center"
expect Spot { x: 401, y: 0 }.area(Stage {}) == "off left"
expect Spot { x: 0, y: -251 }.area(Stage {}) == "off upstage"
expect Spot { x: 0, y: 251 }.area(Stage {}) == "off downstage"
expect Spot { x: 200, y: 133 }.area(Stage { width: 1200, depth: 800 }) == "center stage"
expect Spot { x: 201, y: 134 }.area(Stage { width: 1200, depth: 800 }) == "downstage left"
expect Spot { x: -201, y: 0 }.area(Stage { width: 400, depth: 300 }) == "off right"
expect Spot { x: -30, y: 0 }.distance_to(Spot { x: 0, y: 40 }) == 50
