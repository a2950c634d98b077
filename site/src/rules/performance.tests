import ./fixtures { alone_with, dais_scene, pillar_scene, platform, upstaged }
import ./furniture { Kind, Piece }
import ./ground { Spot }
import ./sample

fn hidden_at(scene: Scene, time: Int) -> List<Text> {
  var found = List<Text>()
  for index, blocker in Performance(scene).tableau_at(time).blockers(scene) {
    if blocker is some(name) { found.push("{scene.house.seats[index].label()} {name}") }
  }

  found
}

test "the hidden seats follow the speaker and the walks" {
  scene = pillar_scene()
  expect hidden_at(scene, 999) == []
  expect hidden_at(scene, 1000) == ["A7 Pillar", "A8 Pillar"]
  expect hidden_at(scene, 2200) == ["A12 Pillar", "A13 Pillar", "A14 Pillar"]
  expect hidden_at(scene, 4200) == ["A1 Bo", "A2 Bo", "A7 Pillar", "A8 Pillar"]
}

test "nobody is hidden during a pause" {
  var scene = pillar_scene()
  scene.script.retime(0, :pause(1))
  expect hidden_at(scene, 2199).size == 2 and hidden_at(scene, 2200) == []
}

test "an actor who's very close hides less, since a body doesn't hide a face that's inside it" {
  (apart, hidden) = each((30, 56), (20, 50), (10, 0))
  var scene = alone_with([])
  scene.house = sample.box_tree_scene().house
  scene.cast[0].opening.posture = :sit
  scene.cast[1].opening.at = Spot { x: 0, y: apart }
  expect hidden_at(scene, 1000).size == hidden
}

test "an actor who crouches is seen over" {
  var scene = pillar_scene()
  move = script.Move { to: Spot { x: -140, y: 120 }, gait: :hurry, posture: :crouch }
  scene.script.tie(Cue { line: 2, word: 0 }, "Bo", move)
  expect hidden_at(scene, 4200) == ["A7 Pillar", "A8 Pillar"]
}

test "the scene lasts until the last word, pause and walk are over" {
  var scene = pillar_scene()
  expect Performance(scene).length == 4600
  scene.script.retime(2, :pause(1))
  expect Performance(scene).length == 5600
  scene.script.tie(Cue { line: 2, word: 3 }, "Ann", script.Move { to: Spot { x: 300, y: 0 } })
  expect Performance(scene).length == 7200
}

test "an actor isn't shown as speaking through the pause between two of their lines" {
  var scene = pillar_scene()
  scene.script.retime(0, :pause(1))
  scene.script.retime(1, :cut)
  expect Performance(scene).speeches_of("Ann") == [(1000, 2200), (3200, 4800)]
}

test "a speaker who has backed into a tree is still hidden by it" {
  // The tree is 110 cm across, so over a meter of it is in front of Ann's face.
  var scene = pillar_scene()
  scene.furniture = [Piece(:tree, Spot { x: 0, y: each(56, 55, 50) })]
  expect hidden_at(scene, 1000) == scene.house.seats.map(seat => "{seat.label()} Tree")
}

test "a face on the surface of a wardrobe is hidden from just the far side" {
  (y, hidden) = each((30, 14), (-30, 0))
  var scene = pillar_scene()
  scene.furniture = [Piece(:wardrobe, Spot { x: 0, y })]
  expect hidden_at(scene, 1000).size == hidden
}

test "a speaker isn't hidden by a piece that they're on, however high its back is" {
  var scene = pillar_scene()
  kind = each(Kind.chair, Kind.bench, Kind.sofa, Kind.dining_table, Kind.plinth)
  scene.furniture = [Piece { ..Piece(kind, Spot { x: 0, y: 0 }), height: 200 }]
  expect hidden_at(scene, 1000) == []
}

const behind_bo: List<Text> = ["A7 Bo", "A8 Bo"]

fn levels_at(scene: Scene, time: Int) -> List<Int> {
  Performance(scene).tableau_at(time).figures.map(figure => figure.level)
}

test "a speaker stands on the highest platform, and platforms don't stack" {
  cases: List<(List<Int>, Int)> = [
    ([], 0),
    ([20], 20),
    ([60], 60),
    ([20, 60], 60),
    ([60, 20], 60),
    ([30, 30], 30),
  ]
  (heights, level) = each(cases)
  scene = upstaged(heights.map(height => platform(height)))
  expect levels_at(scene, 1000) == [level, 0]
  expect hidden_at(scene, 1000) == behind_bo.filter(_ => level < 60)
}

test "a platform raises someone who sits by just its height" {
  var scene = upstaged([platform(60)])
  scene.cast[0].opening.posture = :sit
  expect Performance(scene).tableau_at(1000).speaker?.face().z == 60 + 129 - 12
  expect hidden_at(scene, 1000) == behind_bo
}

test "someone in the way is raised too, even by a platform's edge" {
  expect hidden_at(upstaged([platform(60, depth: 240)]), 1000) == behind_bo
  expect hidden_at(upstaged([platform(60, depth: 230)]), 1000) == []
}

test "a platform raises whoever is over it as it's turned" {
  turned = Piece { ..platform(60, x: 60, y: 60, depth: 20), turn: each(3, 9) }
  expect levels_at(upstaged([turned]), 0) == if turned.turn == 3 { [60, 0] } else { [0, 60] }
}

test "only a platform raises anyone" {
  piece = Piece(each(Kind.all), Spot { x: 0, y: 0 })
  expect levels_at(upstaged([piece]), 0)[0] == if piece.kind == :platform { 40 } else { 0 }
}

test "a walker is raised from the moment that they reach a platform" {
  expect hidden_at(dais_scene(), 1450) == behind_bo and hidden_at(dais_scene(), 1550) == []
  expect [1499, 1500].map(time => levels_at(dais_scene(), time)[0]) == [0, 60]
}

test "a piece that stands on a platform hides more" {
  (plinth, riser) = (Piece(:plinth, Spot { x: 0, y: 150 }), platform(80, y: 150))
  expect hidden_at(alone_with([plinth]), 1000) == [] and hidden_at(alone_with([riser]), 1000) == []
  expect hidden_at(alone_with([plinth, riser]), 1000) == ["A7 Plinth", "A8 Plinth"]
}

test "a platform hides someone who stands well back on it" {
  var scene =
    alone_with([Piece { ..platform(300, y: -100, width: 400, depth: 300), name: "Balcony" }])
  expect hidden_at(scene, 1000) == []
  scene.cast[0].opening.at.y = -240
  expect hidden_at(scene, 1000) == scene.house.seats.map(seat => "{seat.label()} Balcony")
}

test "the seats see under a piece that overhangs its platform" {
  tower = platform(200, x: 150, y: 150, width: 60, depth: 60)
  bench = Piece { ..Piece(:bench, tower.at), width: 400 }
  lost: List<Text> = ["A12 Platform", "A13 Platform", "A14 Platform"]
  expect hidden_at(alone_with([tower]), 1000) == lost
  expect hidden_at(alone_with([tower, bench]), 1000) == lost
}

test "the seats see under an actor who overhangs a platform" {
  // The sightlines from A7 and A8 pass 10 cm to each side of Bo's center.
  expect hidden_at(upstaged([platform(200, y: 120, width: 5, depth: 5)]), 1000) == []
  expect hidden_at(upstaged([platform(100, y: 120, width: 5, depth: 5)]), 1000) == behind_bo
}
