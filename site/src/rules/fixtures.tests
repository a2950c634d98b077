// Scenes that are small enough to work out by hand, and others that are drawn from a seed.
import random
import ./cast { Actor, Stance }
import ./furniture { Kind, Measure, Piece }
import ./ground { Coordinate, Spot, Stage }
import ./house { House, Layout }
import ./scene { Scene }
import ./script { Cue, Gait, Move, OnWord, Pace, Posture, Word }

pub const duet_source = "ANN: Who is there?\nBO: Only me."
pub const pillar_source = "ANN: Who is there?\nBO: Only me.\nANN: Come to the window."

pub const door_source =
  "ANN: Who is there? [She goes to the door and listens.] Speak.\nBO: Only me."

// Ann is at the center, 360 cm from one row of seats. Halfway there, a pillar that's 45 cm wide
// casts a shadow of 90 cm, which covers A7 and A8. From Bo's place it covers A12 to A14.
pub fn behind_pillar(source: Str) -> Scene {
  var scene =
    Scene("The pillar", source, [Piece(:pillar, Spot { x: 0, y: 180 })], House(:end_on, 1))
  scene.cast = [
    Actor { name: "Ann", opening: Stance { at: Spot { x: 0, y: 0 } } },
    Actor { name: "Bo", opening: Stance { at: Spot { x: -300, y: 0 } } },
  ]
  scene
}

// On "Come" Bo takes a second to reach (-140, 120), where his shoulders hide Ann from A1 and A2.
pub fn pillar_scene() -> Scene {
  var scene = behind_pillar(pillar_source)
  scene.script.tie(Cue { line: 2, word: 0 }, "Bo", Move {
    to: Spot { x: -140, y: 120 },
    gait: :hurry,
  })

  scene
}

pub fn words_in(scene: Scene) -> List<Word> { scene.script.lines.flat_map(line => line.words) }

// A move that can be told from others by its note.
pub fn noted(note: Str) -> Move { Move { to: Spot { x: -200, y: 0 }, note } }

// The actor has a move at each line and word, with that word as its note. Ann and Bo are behind the
// pillar, and any other speaker joins them.
pub fn blocked(source: Str, actor: Str, cues: [(Size, Size)]) -> Scene {
  var scene = behind_pillar("")
  _ = scene.rewrite(source)
  for (line, word) in cues {
    move = noted(scene.script.lines[line].words[word].text)
    scene.script.tie(Cue { line, word }, actor, move)
  }

  scene
}

// Each of these actors has a move on every word, with the bare word as its note.
pub fn blocked_throughout(source: Str, actors: [Text]) -> Scene {
  var scene = behind_pillar(source)
  for edit line in scene.script.lines {
    for edit word in line.words {
      for actor in actors { word.moves[actor] = noted(script.bare(word.text)) }
    }
  }

  scene
}

// Ann is at the center. Bo is 120 cm downstage of her, where he hides her from A7 and A8.
pub fn upstaged(furniture: List<Piece>) -> Scene {
  var scene = Scene { ..behind_pillar(duet_source), furniture }
  scene.cast[1].opening.at = Spot { x: 0, y: 120 }
  scene
}

// The same, with Bo out of the way.
pub fn alone_with(furniture: List<Piece>) -> Scene {
  Scene { ..behind_pillar(duet_source), furniture }
}

pub fn platform(
  height: Measure,
  x: Coordinate = 0,
  y: Coordinate = 0,
  width: Measure = 200,
  depth: Measure = 100,
) -> Piece {
  Piece { ..Piece(:platform, Spot { x, y }), width, depth, height }
}

// On "Who", Ann walks a meter downstage, to the center of a platform that's 60 cm high.
pub fn dais_scene() -> Scene {
  var scene = upstaged([Piece { ..platform(60), name: "Dais" }])
  scene.cast[0].opening.at.y = -100
  scene.script.tie(Cue { line: 0, word: 0 }, "Ann", Move { to: Spot { x: 0, y: 0 } })
  scene
}

pub const slam_source = "BO: Who is that out there?\n[A door slams.]\nANN: Only me, Bo."
pub const only = Cue { line: 2, word: 0 }

// Bo hides Ann from A7 and A8, until she walks 2 m to arrive on "Only", which begins at 4.2 s.
pub fn slam_scene(gait: Gait = :walk) -> Scene {
  var scene = Scene("The door", slam_source, [], House(:end_on, 1))
  scene.cast = [
    Actor { name: "Ann", opening: Stance { at: Spot { x: 0, y: 0 } } },
    Actor { name: "Bo", opening: Stance { at: Spot { x: 0, y: 120 } } },
  ]
  scene.script.tie(only, "Ann", Move { to: Spot { x: 160, y: 120 }, gait, on_word: :arrive })
  scene
}

// A stage of 12 m by 8 m, with 10 rows of 20.
pub fn large_house(layout: Layout) -> House {
  House {
    ..House(layout, 10),
    stage: Stage { width: 1200, depth: 800 },
    seats_across: 20,
  }.laid_out()
}

// No two words are alike.
const busy_source = """
  ANN: Who is (she listens) there?
  BO: Only me.
  [Enter Maid.]
  CY: And I, too.
  ANN: Come in.
  """

// Each move's note names its actor and its word.
pub fn busy_scene(seed: u32) -> Scene {
  var dice = random.new(seed)
  var scene = Scene("Busy", busy_source, [], House(Layout.all[dice.below(4)], 2))
  (scene.house.rake, scene.house.stage_height) = (dice.below(51), dice.below(101))
  scene.add_actor("Maid")
  for edit actor in scene.cast {
    actor.height = 100 + dice.below(116)
    actor.opening = Stance { at: any_spot(edit dice), posture: Posture.all[dice.below(3)] }
  }

  for _ in 0..3 {
    piece = Piece(Kind.all[dice.below(Kind.all.size)], any_spot(edit dice))
    scene.furniture.push(Piece { ..piece, turn: dice.below(24) })
  }

  for edit line in scene.script.lines {
    (line.pace, line.pause, line.is_cut) =
      (Pace.all[dice.below(4)], dice.below(4), dice.below(5) == 0)
    for edit word in line.words {
      for actor in scene.cast {
        if dice.below(5) > 0 { continue }
        word.moves[actor.name] = Move {
          to: any_spot(edit dice),
          gait: Gait.all[dice.below(3)],
          posture: Posture.all[dice.below(3)],
          note: "{actor.name} on {word.text}",
        }
      }
    }
  }

  for edit line in scene.script.lines {
    for edit word in line.words {
      for _, edit move in word.moves { move.on_word = OnWord.all[dice.below(2)] }
    }
  }

  scene
}

fn any_spot(edit dice: random.Rng) -> Spot {
  Spot { x: dice.below(921) - 460, y: dice.below(601) - 300 }
}
