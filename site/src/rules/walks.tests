import ./script { Line, Word }

const ann = Actor { name: "Ann", opening: Stance { at: Spot { x: 0, y: 0 }, posture: :sit } }

// Ann's walks in a line of ten words, which begin at 1000, 1400, 1800 and so on.
fn track_with(moves: [(Size, Move)]) -> Track {
  var speech = Script {
    lines: [Line { speaker: "Bo", words: List.filled(10, Word { text: "la" }) }],
  }

  for (word, move) in moves { speech.tie(Cue { line: 0, word }, "Ann", move) }
  Track(ann, speech, timing.beats_of(speech))
}

test "an actor rises on the word, crosses, and takes the new posture on arriving" {
  track = track_with([(1, Move { to: Spot { x: 120, y: -160 }, posture: :crouch })])
  expect track.stance_at(1399) == ann.opening
  expect track.stance_at(1900) == Stance { at: Spot { x: 30, y: -40 }, posture: :stand }
  expect track.stance_at(3400) == Stance { at: Spot { x: 120, y: -160 }, posture: :crouch }
}

test "a walk that's cued during another waits for it, and a later one is on time" {
  track = track_with([
    (9, Move { to: Spot { x: 200, y: 0 }, gait: :creep }),
    (0, Move { to: Spot { x: 200, y: 0 } }),
    (1, Move { to: Spot { x: 200, y: 100 }, gait: :hurry }),
  ])
  expect track.walks.map(walk => (walk.start, walk.end, walk.delay()))
    == [(1000, 3000, 0), (3000, 3500, 1600), (4600, 6600, 0)]
}

test "a move that goes nowhere only changes the posture" {
  track = track_with([(0, Move { to: ann.opening.at })])
  expect track.stance_at(1000) == Stance { at: ann.opening.at, posture: :stand }
}

fn arrival_at(x: ground.Coordinate) -> Move { Move { to: Spot { x, y: 0 }, on_word: :arrive } }

fn times_with(moves: [(Size, Move)]) -> List<(Int, Int, Int)> {
  track_with(moves).walks.map(walk => (walk.start, walk.end, walk.delay()))
}

test "an actor who's to arrive rises early, and takes the new posture as the word begins" {
  track = track_with([(8, Move { ..arrival_at(200), posture: :crouch })])
  expect track.stance_at(2199) == ann.opening
  expect track.stance_at(3200) == Stance { at: Spot { x: 100, y: 0 }, posture: :stand }
  expect track.stance_at(4199).posture == :stand
  expect track.stance_at(4200) == Stance { at: Spot { x: 200, y: 0 }, posture: :crouch }
}

test "a walk that would begin before the scene does begins with it, and arrives late" {
  expect times_with([(0, arrival_at(99))]) == [(10, 1000, 0)]
  expect times_with([(0, arrival_at(100))]) == [(0, 1000, 0)]
  expect times_with([(0, arrival_at(101))]) == [(0, 1010, 10)]
}

test "an arrival is timed from where the walk before it ends" {
  expect times_with([(2, arrival_at(100)), (9, arrival_at(150))])
    == [(800, 1800, 0), (4100, 4600, 0)]
}

test "an arrival waits for the walk before it, even if that one's word is still to come" {
  step = Move { to: Spot { x: 10, y: 0 } }
  expect times_with([(7, step), (8, arrival_at(210))]) == [(3800, 3900, 0), (3900, 5900, 1700)]
  expect times_with([(7, arrival_at(10)), (8, arrival_at(210))])
    == [(3700, 3800, 0), (3800, 5800, 1600)]
}

test "a late arrival holds up the walk after it" {
  expect times_with([(0, arrival_at(200)), (1, Move { to: Spot { x: 100, y: 0 } })])
    == [(0, 2000, 1000), (2000, 3000, 600)]
}

test "an arrival that goes nowhere changes the posture on its word, and no sooner" {
  track = track_with([(1, arrival_at(0))])
  expect [1399, 1400].map(time => track.stance_at(time).posture) == [:sit, :stand]
}
