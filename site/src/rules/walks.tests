import ./script { Line, Word }

const ann = Actor { name: "Ann", opening: Stance { at: Spot { x: 0, y: 0 }, posture: :sit } }

// Ann's walks in a line of ten words, which begin at 1000, 1400, 1800 and so on.
fn track_with(moves: [(Size, Move)]) -> Track {
  var speech = Script {
    lines: [Line { speaker: "Bo", words: List.filled(10, Word { text: "la" }) }],
  }

  for (word, move) in moves { speech.tie(Cue { line: 0, word }, "Ann", move) }
  Track(ann, speech, timing.beats_of(speech))
}

test "an actor rises on the word, crosses, and takes the new posture on arriving" {
  track = track_with([(1, Move { to: Spot { x: 120, y: -160 }, posture: :crouch })])
  expect track.stance_at(1399) == ann.opening
  expect track.stance_at(1900) == Stance { at: Spot { x: 30, y: -40 }, posture: :stand }
  expect track.stance_at(3400) == Stance { at: Spot { x: 120, y: -160 }, posture: :crouch }
}

test "a walk that's cued during another waits for it, and a later one is on time" {
  track = track_with([
    (9, Move { to: Spot { x: 200, y: 0 }, gait: :creep }),
    (0, Move { to: Spot { x: 200, y: 0 } }),
    (1, Move { to: Spot { x: 200, y: 100 }, gait: :hurry }),
  ])
  expect track.walks.map(walk => (walk.start, walk.end, walk.delay()))
    == [(1000, 3000, 0), (3000, 3500, 1600), (4600, 6600, 0)]
}

test "a move that goes nowhere only changes the posture" {
  track = track_with([(0, Move { to: ann.opening.at })])
  expect track.stance_at(1000) == Stance { at: ann.opening.at, posture: :stand }
}
