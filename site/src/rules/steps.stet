// Finds where a walk rises or drops. It follows the exact line of the walk, so no platform is too
// thin to be noticed, and no gap.
import ./furniture { Piece }
import ./ground { Spot }
import ./sight { Fraction, Point, Stretch, is_at_most }

// Anything higher than this is flagged.
const easy_step = 45

// `platform` names the one on its higher side, and `along` is how far through the walk it comes.
pub data Step { platform: Text, height: Int, is_up: Bool, along: Fraction }

// The part of a walk that's over one platform.
data Crossing { platform: Piece, stretch: Stretch }

// The biggest step that's too high, or the first of several that are as big.
pub fn worst_step(from: Spot, to: Spot, furniture: [Piece]) -> Step? {
  var worst: Step? = none
  for step in steps_of(crossings_of(from, to, furniture)) {
    if step.height > easy_step and (worst.map(it => step.is_worse_than(it)) else true) {
      worst = step
    }
  }

  worst
}

fn Step.is_worse_than(self, other: Step) -> Bool {
  @height > other.height or (@height == other.height and is_before(@along, other.along))
}

fn crossings_of(from: Spot, to: Spot, furniture: [Piece]) -> List<Crossing> {
  (start, end) = (Point { x: from.x, y: from.y, z: 0 }, Point { x: to.x, y: to.y, z: 0 })
  furniture.filter(piece => piece.kind == :platform).filter_map(platform => {
    Crossing { platform, stretch: try platform.solid(0).stretch_inside(start, end) }
  })
}

// Each edge that's crossed is a step between its platform and whatever is highest just outside it.
// If a higher platform covers that edge, the step comes to nothing, or less.
fn steps_of(crossings: [Crossing]) -> List<Step> {
  var steps = List<Step>()
  for crossing in crossings {
    (platform, on, off) = (crossing.platform, crossing.stretch.from, crossing.stretch.to)
    if on.part > 0 {
      below = highest(crossings, it => is_before(it.from, on) and is_at_most(on, it.to))
      steps.push(Step {
        platform: platform.name,
        height: platform.height - below,
        is_up: true,
        along: on,
      })
    }

    if off.part < off.whole {
      below = highest(crossings, it => is_at_most(it.from, off) and is_before(off, it.to))
      steps.push(Step {
        platform: platform.name,
        height: platform.height - below,
        is_up: false,
        along: off,
      })
    }
  }

  steps
}

fn highest(crossings: [Crossing], is_underfoot: fn(Stretch) -> Bool) -> Int {
  crossings.filter(it => is_underfoot(it.stretch)).map(it => it.platform.height).max() else 0
}

fn is_before(a: Fraction, b: Fraction) -> Bool { not is_at_most(b, a) }
