import ./cue_sheet
import ./fixtures
import ./openings
import ./performance
import ./report
import ./resizing
import ./script { Cue, Move }
import ./survey

fn duet() -> Scene {
  Scene("Duet", "ANN: Come here.\nBO: No.\nANN: Please.", [], House(:end_on, 1))
}

fn names(scene: Scene) -> List<Text> { scene.cast.map(actor => actor.name) }

test "each speaker joins the cast once, in a place of their own" {
  expect duet().cast.map(actor => (actor.name, actor.opening.at.x)) == [("Ann", 0), ("Bo", -160)]
}

test "a rewrite drops whoever was written out, but not a silent actor" {
  var scene = duet()
  scene.add_actor("Maid")
  expect scene.rewrite("ANN: Come here.\nCY: Coming.").is_empty()
  expect names(scene) == ["Ann", "Maid", "Cy"]
}

test "a silent actor stays on stage when a rewrite drops their last move" {
  var scene = duet()
  scene.add_actor("Maid")
  scene.script.tie(Cue { line: 0, word: 1 }, "Maid", Move { to: Spot { x: 0, y: 0 } })
  actors = copy scene.cast
  expect scene.rewrite("ANN: Come.\nBO: No.\nANN: Please.").size == 1
  expect scene.cast == actors
}

test "only a silent actor can be removed, and their moves go too" {
  var scene = duet()
  scene.add_actor("Maid")
  scene.script.tie(Cue { line: 0, word: 0 }, "Maid", Move { to: Spot { x: 0, y: 0 } })
  scene.remove_silent_actor("Maid")
  scene.remove_silent_actor("Bo")
  expect scene == duet()
}

test "a name adds an actor, and its words count, unless it stands for several people" {
  (name, joins) = each(
    ("ALL", false),
    ("OMNES", false),
    ("BOTH MURDERERS", false),
    ("ALL THREE", false),
    ("ANN AND BO", false),
    ("ANN & BO", false),
    ("ALL (singing)", false),
    ("ALLAN", true),
    ("SIR ANDREW", true),
    ("BOTHWELL", true),
    ("ROLAND", true),
    ("DO ALL", true),
  )
  for row in [
    "{name}: Good night.",
    "{name}. Good night.",
    "{name}\tGood night.",
    "{name}\nGood night.",
  ] {
    var scene = fixtures.behind_pillar(fixtures.duet_source)
    expect scene.rewrite("{scene.source}\n{row}") == [] and scene.script.lines.size == 3
    expect names(scene) == ["Ann", "Bo"] + [openings.tidy_name(name)].filter(_ => joins)
    expect survey.Survey(scene).words_spoken == if joins { 7 } else { 5 }
  }
}

test "a shared name needn't be in capitals" {
  name = each("ANN and BO", "Ann and Bo", "Ann & Bo", "All", "Both Murderers")
  scene = Scene("Duet", "{fixtures.duet_source}\n{name}: Good night.", [], House(:end_on, 1))
  expect names(scene) == ["Ann", "Bo"] and survey.Survey(scene).words_spoken == 5
}

test "a scene reads back, unless its cast is short or has a name twice" {
  scene = duet()
  expect Scene.read(json.encode(scene)) == scene
  expect Scene.read(json.encode(Scene { ..scene, cast: scene.cast[..1] })) is none
  expect Scene.read(json.encode(Scene { ..scene, cast: scene.cast + scene.cast })) is none
}

// A scene as an earlier version saved it, which read `source` as this one reads `as_read`. Ann has
// a move on the last word of each line.
fn saved_earlier(source: Str, as_read: Str) -> Scene {
  var scene = Scene { ..Scene("Old", as_read, [], House(:end_on, 1)), source }
  for edit line in scene.script.lines {
    line.words[line.words.size - 1].moves["Ann"] = Move { to: Spot { x: 0, y: 0 } }
  }

  scene
}

fn reopened(scene: Scene) -> Scene { Scene.read(json.encode(scene)) else panic("it's unreadable") }

fn said(scene: Scene) -> List<Text> {
  scene.script.lines.map(line => "{line.speaker else "-"}|{line.spoken_text()}")
}

fn cue_words(scene: Scene) -> List<Text> {
  words = scene.script.lines.flat_map(line => line.words)
  words.filter(word => word.moves.size > 0).map(word => word.text)
}

test "a scene that was saved with a line broken inside a direction opens mended" {
  scene = reopened(
    saved_earlier(
      "ANN: Who? [She turns to\nBO. He bows.] Speak.",
      "ANN: Who? [She turns to\nBO: He bows.] Speak.",
    )
  )
  expect said(scene) == ["Ann|Who? Speak."] and cue_words(scene) == ["to", "Speak."]
}

test "opening a scene never costs it a move" {
  scene = saved_earlier("ANN: Who (is\nBO  [Off]\nCY  Me.", "ANN: Who (is BO\nANN: CY Me.")
  expect reopened(scene) == scene
}

test "a bracket with no mate doesn't make a saved scene open with another reading" {
  (rows, as_read) = each(
    ("BO  Me.", "ANN: BO Me."),
    ("REV. HALE: Me.", "REV: HALE: Me."),
    ("BO (turning\naway). Me.", "ANN: BO (turning away). Me."),
    ("BO (nods).\nANN. Well?", "BO: ANN. Well?"),
    ("PROF. Me.", "PROF: Me."),
  )
  scene =
    saved_earlier("ANN. Who (is it?\n[A knock]\n{rows}", "ANN. Who (is it?\n[A knock]\n{as_read}")
  expect reopened(scene) == scene
}

test "a saved scene's missed names are found when its text is next saved" {
  saved = saved_earlier("BO  Who's there?\nANN\nNay.\nBO  Me.", "BO Who's there?\nANN: Nay. BO Me.")
  var scene = reopened(saved)
  expect scene == saved and scene.rewrite(saved.source) == []
  expect said(scene) == ["Bo|Who's there?", "Ann|Nay.", "Bo|Me."]
  expect cue_words(scene) == ["there?", "Me."]
}

test "a saved scene's missed entrances are found when its text is next saved" {
  saved =
    saved_earlier("ANN: Who?\nEnter a Messenger\nBO: Me.", "ANN: Who? Enter a Messenger\nBO: Me.")
  var scene = reopened(saved)
  expect scene == saved and scene.rewrite(saved.source) == []
  expect said(scene) == ["Ann|Who?", "-|", "Bo|Me."] and cue_words(scene) == ["Messenger", "Me."]
}

test "a cut keeps its moves in a saved scene whose names were missed" {
  var scene = saved_earlier(
    "ANN\nWho's there? Speak.\nBO  Only me, Ann.\nANN\nCome in.",
    "ANN: Who's there? Speak. BO Only me, Ann.\nANN: Come in.",
  )
  expect scene.rewrite("ANN\nWho's there?\nBO  Ann. Come in.") == []
  expect said(scene) == ["Ann|Who's there?", "Bo|Ann. Come in."]
  expect cue_words(scene) == ["Ann.", "in."]
}

// A proof says nothing of a call that panics, and a file can hold any scene at all.
test "any scene that opens can be surveyed, handed out, resized and rewritten" (
  drawn: Scene,
  stage: ground.Stage,
  draft: Text,
) {
  var scene = Scene { ..drawn, cast: [] }
  for actor in drawn.cast {
    if scene.actor_index(actor.name) is none { scene.cast.push(actor) }
  }

  for name in names_in(drawn.script) { scene.add_actor(name) }
  scene = reopened(scene)

  found = survey.Survey(scene)
  expect report.lost_lines(scene, found).is_empty() == (found.words_lost.sum() == 0)
  played = performance.Performance(scene)
  sheets = played.tracks.map(track => cue_sheet.entries(scene, played, track))
  expect sheets.sum(sheet => sheet.size) == move_count(drawn)
  resizing.refit(edit scene, House { ..scene.house, stage })
  lost = scene.rewrite(draft)
  expect lost.size + move_count(scene) == move_count(drawn)
}

test "a file's line that has no words doesn't stop a rewrite" {
  var saved = fixtures.pillar_scene()
  saved.script.lines[1].words.clear()
  var scene = reopened(saved)
  expect scene.rewrite(saved.source) == [] and scene == fixtures.pillar_scene()
}

fn move_count(scene: Scene) -> Int {
  scene.script.lines.sum(line => line.words.sum(word => word.moves.size))
}

test "a blocked scene reads back as it was saved" (seed: u32) {
  expect reopened(fixtures.busy_scene(seed)) == fixtures.busy_scene(seed)
}

test "new actors and pieces arrive on the smallest stage, each in a place of their own" {
  hall = House { ..House(:end_on, 1), stage: ground.Stage { width: 400, depth: 300 } }.laid_out()
  source =
    ["ANN", "BO", "CY", "DI", "ED", "FLO", "GUS", "HAL"].map(name => "{name}: Here.").join("\n")
  var scene = Scene("Crowd", source, [], hall)
  scene.add_piece(:platform)
  scene.add_piece(:chair)
  spots = scene.cast.map(actor => actor.opening.at) + scene.furniture.map(piece => piece.at)
  expect Set.of(spots).size == 10 and spots.all(spot => spot.x.abs() <= 200 and spot.y.abs() <= 150)
}
