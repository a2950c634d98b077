import ./fixtures { pillar_scene }
import ./furniture { Kind, Piece }
import ./ground { Spot }

fn hidden_at(scene: Scene, time: Int) -> List<Text> {
  var found = List<Text>()
  for index, blocker in Performance(scene).tableau_at(time).blockers(scene) {
    if blocker is some(name) { found.push("{scene.house.seats[index].label()} {name}") }
  }

  found
}

test "the hidden seats follow the speaker and the walks" {
  scene = pillar_scene()
  expect hidden_at(scene, 999) == []
  expect hidden_at(scene, 1000) == ["A7 Pillar", "A8 Pillar"]
  expect hidden_at(scene, 2200) == ["A12 Pillar", "A13 Pillar", "A14 Pillar"]
  expect hidden_at(scene, 4200) == ["A1 Bo", "A2 Bo", "A7 Pillar", "A8 Pillar"]
}

test "nobody is hidden during a pause" {
  var scene = pillar_scene()
  scene.script.retime(0, :pause(1))
  expect hidden_at(scene, 2199).size == 2 and hidden_at(scene, 2200) == []
}

test "an actor who crouches is seen over" {
  var scene = pillar_scene()
  move = script.Move { to: Spot { x: -140, y: 120 }, gait: :hurry, posture: :crouch }
  scene.script.tie(Cue { line: 2, word: 0 }, "Bo", move)
  expect hidden_at(scene, 4200) == ["A7 Pillar", "A8 Pillar"]
}

test "the scene lasts until the last word, pause and walk are over" {
  var scene = pillar_scene()
  expect Performance(scene).length == 4600
  scene.script.retime(2, :pause(1))
  expect Performance(scene).length == 5600
  scene.script.tie(Cue { line: 2, word: 3 }, "Ann", script.Move { to: Spot { x: 300, y: 0 } })
  expect Performance(scene).length == 7200
}

test "an actor isn't shown as speaking through the pause between two of their lines" {
  var scene = pillar_scene()
  scene.script.retime(0, :pause(1))
  scene.script.retime(1, :cut)
  expect Performance(scene).speeches_of("Ann") == [(1000, 2200), (3200, 4800)]
}

test "a speaker who has backed into a tree is still hidden by it" {
  // The tree is 110 cm across, so over a meter of it is in front of Ann's face.
  var scene = pillar_scene()
  scene.furniture = [Piece(:tree, Spot { x: 0, y: each(56, 55, 50) })]
  expect hidden_at(scene, 1000) == scene.house.seats.map(seat => "{seat.label()} Tree")
}

test "a face on the surface of a wardrobe is hidden from just the far side" {
  (y, hidden) = each((30, 14), (-30, 0))
  var scene = pillar_scene()
  scene.furniture = [Piece(:wardrobe, Spot { x: 0, y })]
  expect hidden_at(scene, 1000).size == hidden
}

test "a speaker isn't hidden by a piece that they're on, however high its back is" {
  var scene = pillar_scene()
  kind = each(Kind.chair, Kind.bench, Kind.sofa, Kind.dining_table, Kind.plinth)
  scene.furniture = [Piece { ..Piece(kind, Spot { x: 0, y: 0 }), height: 200 }]
  expect hidden_at(scene, 1000) == []
}
