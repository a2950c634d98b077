// A scene that's small enough to work out by hand.
import ./cast { Actor, Stance }
import ./furniture { Piece }
import ./ground { Spot }
import ./house { House }
import ./scene { Scene }
import ./script { Cue, Move }

pub const pillar_source = "ANN: Who is there?\nBO: Only me.\nANN: Come to the window."

pub const door_source =
  "ANN: Who is there? [She goes to the door and listens.] Speak.\nBO: Only me."

// Ann is at the center, 360 cm from one row of seats. Halfway there, a pillar that's 45 cm wide
// casts a shadow of 90 cm, which covers A7 and A8. From Bo's place it covers A12 to A14.
pub fn behind_pillar(source: Str) -> Scene {
  var scene =
    Scene("The pillar", source, [Piece(:pillar, Spot { x: 0, y: 180 })], House(:end_on, 1))
  scene.cast = [
    Actor { name: "Ann", opening: Stance { at: Spot { x: 0, y: 0 } } },
    Actor { name: "Bo", opening: Stance { at: Spot { x: -300, y: 0 } } },
  ]
  scene
}

// On "Come" Bo takes a second to reach (-140, 120), where his shoulders hide Ann from A1 and A2.
pub fn pillar_scene() -> Scene {
  var scene = behind_pillar(pillar_source)
  scene.script.tie(Cue { line: 2, word: 0 }, "Bo", Move {
    to: Spot { x: -140, y: 120 },
    gait: :hurry,
  })

  scene
}
