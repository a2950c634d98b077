// Turns an actor's moves into walks, each with a start and an end.
import ./cast { Actor, Stance }
import ./ground { Spot }
import ./script { Cue, Move, Script }
import ./timing { Beat }

// `cued_at` is when its word begins.
pub data Walk { cue: Cue, move: Move, from: Spot, cued_at: Int, start: Int, end: Int }

// How long after its word begins the walk sets off, or arrives if it's set to.
pub fn Walk.delay(self) -> Int {
  match @move.on_word {
    :set_off => @start - @cued_at
    :arrive => @end - @cued_at
  }
}

// All the walks of one actor. Only this file can make one.
pub type Track { pub readonly actor: Actor, pub readonly walks: List<Walk> }
  // No actor is ever given two walks at once.
  claim every later in 0..@walks.size {
    every earlier in 0..later { @walks[earlier].end <= @walks[later].start }
  }
  // A walk sets off or arrives on its word, unless that would start it before the scene begins, or
  // before the last walk ends. Then it starts just at that moment.
  claim every i, walk in @walks {
    earliest = if i == 0 { 0 } else { @walks[i - 1].end }
    match walk.move.on_word {
      :set_off => walk.start == max(walk.cued_at, earliest)
      :arrive => walk.start >= earliest and (walk.end == walk.cued_at or walk.start == earliest)
    }
  }
  // Nobody has to jump, or to go faster than their gait.
  claim every i in 0..@walks.size {
    @walks[i].from == if i == 0 { @actor.opening.at } else { @walks[i - 1].move.to }
  }
  claim every walk in @walks {
    (walk.end - walk.start) * walk.move.gait.cm_a_second
      >= walk.from.distance_to(walk.move.to) * 1000
  }
  // Nobody dawdles either: a millisecond less wouldn't be enough.
  claim every walk in @walks {
    (walk.end - walk.start - 1) * walk.move.gait.cm_a_second
      < walk.from.distance_to(walk.move.to) * 1000
  }
  // No walk ends before its word begins, and only one that's set to arrive starts before then.
  claim every walk in @walks { walk.cued_at <= walk.end and 0 <= walk.start <= walk.end }
  claim every walk in @walks { walk.move.on_word == :arrive or walk.cued_at <= walk.start }

pub fn Track.new(actor: Actor, script: Script, beats: [Beat]) -> Track {
  claim result.actor == actor

  // There's one walk for each of the actor's moves on these beats, and no other.
  claim result.walks.map(walk => (walk.cue, walk.cued_at, some(walk.move)))
    == beats
      .filter(beat => script.move_on(beat.cue, actor.name) is not none)
      .map(beat => (beat.cue, beat.start, script.move_on(beat.cue, actor.name)))
  claim result.takes_every_move(script, beats)
  claim if timing.are_in_order(beats) { result.follows_the_script() }

  var track = Track { actor, walks: [] }
  for done, beat in beats {
    invariant if timing.are_in_order(beats) {
      track.follows_the_script() and every walk in track.walks {
        every later in beats[done..] { walk.cue.is_before(later.cue) }
      }
    }

    if script.move_on(beat.cue, actor.name) is some(move) { track.add(beat, move) }
  }

  track
}

pub spec fn Track.takes_every_move(self, script: Script, beats: [Beat]) -> Bool {
  every beat in beats {
    script.move_on(beat.cue, @actor.name) is none or any walk in @walks { walk.cue == beat.cue }
  }
}

pub spec fn Track.follows_the_script(self) -> Bool {
  every later in 0..@walks.size {
    every earlier in 0..later { @walks[earlier].cue.is_before(@walks[later].cue) }
  }
}

fn Track.add(edit self, beat: Beat, move: Move) {
  (from, free_at) = match @walks.last() {
    some(last) => (last.move.to, last.end)
    none => (@actor.opening.at, 0)
  }

  duration = (from.distance_to(move.to) * 1000).ceil_div(move.gait.cm_a_second)
  due = match move.on_word {
    :set_off => beat.start
    :arrive => beat.start - duration
  }

  start = max(due, free_at)
  @walks.push(Walk { cue: beat.cue, move, from, cued_at: beat.start, start, end: start + duration })
}

// An actor stands to walk, and goes in a straight line at an even speed.
pub fn Track.stance_at(self, time: Int) -> Stance {
  claim if every walk in @walks { time < walk.start } { result == @actor.opening }

  // They stay where a walk ended, in its posture, until the next one starts.
  claim every i, walk in @walks {
    if walk.end <= time and (i + 1 == @walks.size or time < @walks[i + 1].start) {
      result.at == walk.move.to and result.posture == walk.move.posture
    }
  }

  claim every walk in @walks {
    if walk.start <= time < walk.end {
      result.posture == :stand
        and walk.is_on_course(time, walk.from.x, walk.move.to.x, result.at.x)
        and walk.is_on_course(time, walk.from.y, walk.move.to.y, result.at.y)
    }
  }

  walk = @walks.last_where(it => it.start <= time) else return @actor.opening
  if time >= walk.end {
    return Stance { at: walk.move.to, posture: walk.move.posture }
  }

  (gone, duration) = (time - walk.start, walk.end - walk.start)
  x = walk.from.x + (walk.move.to.x - walk.from.x) * gone / duration
  y = walk.from.y + (walk.move.to.y - walk.from.y) * gone / duration
  Stance { at: Spot { x, y } }
}

// Whether, to within a centimeter, `at` is as far along the way as `time` is through the walk.
pub spec fn Walk.is_on_course(self, time: Int, from: Int, to: Int, at: Int) -> Bool {
  ((at - from) * (@end - @start) - (to - from) * (time - @start)).abs() < @end - @start
}
