import ./script { Cue, Move }

fn duet() -> Scene {
  Scene("Duet", "ANN: Come here.\nBO: No.\nANN: Please.", [], House(:end_on, 1))
}

fn names(scene: Scene) -> List<Text> { scene.cast.map(actor => actor.name) }

test "each speaker joins the cast once, in a place of their own" {
  expect duet().cast.map(actor => (actor.name, actor.opening.at.x)) == [("Ann", 0), ("Bo", -160)]
}

test "a rewrite drops whoever was written out, but not a silent actor" {
  var scene = duet()
  scene.add_actor("Maid")
  expect scene.rewrite("ANN: Come here.\nCY: Coming.").is_empty()
  expect names(scene) == ["Ann", "Maid", "Cy"]
}

test "only a silent actor can be removed, and their moves go too" {
  var scene = duet()
  scene.add_actor("Maid")
  scene.script.tie(Cue { line: 0, word: 0 }, "Maid", Move { to: Spot { x: 0, y: 0 } })
  scene.remove_silent_actor("Maid")
  scene.remove_silent_actor("Bo")
  expect scene == duet()
}

test "a scene reads back, unless its cast is short or has a name twice" {
  scene = duet()
  expect Scene.read(json.encode(scene)) == scene
  expect Scene.read(json.encode(Scene { ..scene, cast: scene.cast[..1] })) is none
  expect Scene.read(json.encode(Scene { ..scene, cast: scene.cast + scene.cast })) is none
}
