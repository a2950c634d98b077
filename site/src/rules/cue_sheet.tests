import ./fixtures { alone_with, dais_scene, pillar_scene, platform, slam_scene }
import ./performance { Performance }
import ./sample

fn sheet(scene: Scene, actor: Size) -> List<Entry> {
  played = Performance(scene)
  entries(scene, played, played.tracks[actor])
}

test "an actor's moves are listed in order, with the words that prompt them" {
  said = sheet(sample.box_tree_scene(), 1)
    .map(it => "{it.quote.speaker}: {it.quote.lead_in}[{it.quote.word}] {it.instruction}")
  expect said == [
    "Sir Toby: Here [comes] Enter, hurry to downstage center",
    "Maria: …coming down this walk. [Lie] Walk to downstage center",
    "Maria: …must be caught with [tickling.] Hurry off right",
  ]
}

test "a walk is flagged if it's late, if it goes through furniture, or if its line is cut" {
  // Bo creeps 250 cm from 1 s to 6 s, and so is 3 s late for "Come".
  var scene = pillar_scene()
  scene.furniture[0].at = Spot { x: -250, y: 0 }
  scene.script.tie(Cue { line: 0, word: 0 }, "Bo", Move {
    to: Spot { x: -50, y: 0 },
    gait: :creep,
    posture: :sit,
  })

  expect sheet(scene, 1)[0].instruction == "Creep to center stage and sit"
  expect sheet(scene, 1).map(it => it.warnings.join(" "))
    == ["Goes through Pillar.", "Starts 3.0 s late, once the walk before it ends."]

  scene.script.retime(0, :cut)
  expect sheet(scene, 1).map(it => it.warnings.join(" "))
    == ["Not taken, since its line is cut.", ""]
}

test "the sample's walks are all on time, and go round the furniture" {
  expect sheet(sample.box_tree_scene(), each(0..5)).flat_map(it => it.warnings) == []
}

test "a cue is led into by words of its own kind" {
  var scene = fixtures.behind_pillar("ANN: One two three [She sits.] four five [She stands.] six")
  for word in [8, 9] {
    scene.script.tie(Cue { line: 0, word }, "Bo", Move { to: Spot { x: 0, y: 0 } })
  }

  expect sheet(scene, 1).map(it => "{it.quote.speaker}: {it.quote.lead_in}{it.quote.word}")
    == ["Direction: [She stands.]", "Ann: …two three four five six"]
}

test "a walk is flagged for crossing even a low piece, but not for ending on it" {
  var scene = pillar_scene()
  scene.furniture = [
    furniture.Piece(:chair, Spot { x: -220, y: 60 }),
    furniture.Piece(:bench, Spot { x: -140, y: 120 }),
  ]
  expect sheet(scene, 1)[0].warnings == ["Goes through Chair."]
}

test "a high step is flagged, until there's a stair or the platform is lower" {
  var scene = dais_scene()
  expect sheet(scene, 0)[0].instruction == "Walk to center stage on Dais"
  expect sheet(scene, 0)[0].walk.map(walk => (walk.start, walk.end)) == (1000, 2000)
  expect sheet(scene, 0)[0].warnings == ["Takes a step of 60 cm up onto Dais."]

  if each(true, false) {
    scene.furniture.insert(0, platform(30, y: -60, depth: 40))
  } else {
    scene.furniture[0].height = 45
  }

  expect sheet(scene, 0)[0].instruction == "Walk to center stage on Dais"
  expect sheet(scene, 0)[0].warnings == []
}

test "a walk goes through a raised piece, but never through a platform" {
  var scene = alone_with([furniture.Piece(:plinth, Spot { x: 0, y: 150 }), platform(80, y: 150)])
  scene.script.tie(Cue { line: 0, word: 0 }, "Ann", Move { to: Spot { x: 0, y: 220 } })
  expect sheet(scene, 0)[0].instruction == "Walk to downstage center"
  expect sheet(scene, 0)[0].warnings
    == ["Takes a step of 80 cm up onto Platform.", "Goes through Plinth."]
}

test "a drop is flagged, and the platform that's named is the highest one underfoot" {
  var scene =
    alone_with([platform(20, depth: 300), furniture.Piece { ..platform(90), name: "Dais" }])
  scene.script.tie(Cue { line: 0, word: 0 }, "Ann", Move {
    to: Spot { x: 0, y: 150 },
    posture: :sit,
  })

  expect place_name(scene, scene.cast[0].opening.at) == "center stage on Dais"
  expect sheet(scene, 0)[0].instruction == "Walk to downstage center on Platform and sit"
  expect sheet(scene, 0)[0].warnings == ["Takes a step of 70 cm down from Dais."]
}

test "an arrival is flagged just if it's late, with how late and why" {
  var scene = slam_scene(gait: :creep)
  expect sheet(scene, 0)[0].warnings == []
  scene.script.retime(1, :cut)
  expect sheet(scene, 0)[0].warnings == ["Arrives 1.0 s late, even from the top of the scene."]

  // Ann stays where she is on "is", at 1.4 s, and can't leave before then.
  scene.script.tie(Cue { line: 0, word: 1 }, "Ann", Move { to: Spot { x: 0, y: 0 } })
  expect sheet(scene, 0).map(it => it.warnings.join(" "))
    == ["", "Arrives 2.4 s late, since it waits for the walk before it."]
}

fn departures(scene: Scene, actor: Size) -> List<Text> {
  sheet(scene, actor).map(entry => match entry.departure {
    none => "none"
    some(:top_of_scene) => "top"
    some(:on(it)) => "{it.speaker}: {it.lead_in}{it.word}"
    some(:pause_after(it)) => "after {it.speaker}: {it.lead_in}{it.word}"
  })
}

test "an arrival sets off on the word being said, or just between two words, on the later" {
  // With a pause of a second after line 1, from 3 s to 4 s, "Only" begins at 5.2 s.
  (x, wanted) = each(
    (421, "top"),
    (420, "Bo: Who"),
    (381, "Bo: Who"),
    (380, "Bo: Who is"),
    (221, "Bo: Who is that out there?"),
    (220, "after Bo: Who is that out there?"),
    (121, "after Bo: Who is that out there?"),
    (120, "Direction: [A"),
    (1, "Direction: [A door slams.]"),
    (0, "Ann: Only"),
  )
  var scene = slam_scene()
  scene.script.retime(0, :pause(1))
  scene.script.tie(fixtures.only, "Ann", Move { to: Spot { x, y: 0 }, on_word: :arrive })
  expect departures(scene, 0) == [wanted]
}

test "an arrival that has to wait sets off when it really does, even after the last word" {
  // Ann's first walk starts at 1 s, and the last word is over at 5.4 s.
  (x, wanted) = each(
    (-10, "Bo: Who is that"),
    (-200, "Direction: [A"),
    (-400, "Ann: Only me, Bo."),
    (-450, "after Ann: Only me, Bo."),
  )
  var scene = slam_scene()
  scene.script.tie(Cue { line: 0, word: 0 }, "Ann", Move { to: Spot { x, y: 0 } })
  expect departures(scene, 0) == ["none", wanted]
}

test "nobody sets off on a word that's cut, or for a move that isn't taken" {
  var scene = slam_scene(gait: :hurry)
  scene.script.retime(1, :cut)
  expect departures(scene, 0) == ["Bo: Who is that"]
  scene.script.retime(2, :cut)
  expect departures(scene, 0) == ["none"]
}
