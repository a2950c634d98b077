// Setting up the stage and the seats, from the page.
import json
import test_tabs { BrowserTab, css, open_tab }
import ./helpers {
  carry, is_drawn_at, open_pillar_scene, open_scene, open_stored, pick, saved_scene,
}
import ./rules/fixtures { large_house, pillar_scene }
import ./rules/ground { Spot, Stage }
import ./rules/house
import ./rules/sample
import ./rules/scene { Scene }
import ./rules/script { Cue, Move }

with test_tabs

// The sample, as it was saved by the last version that had only one stage.
const flat_stage_sample: [u8] = embed "golden/flat_stage_sample.json"

test "a scene that was saved before stages had sizes opens with the answers that it had" {
  tab = open_stored(flat_stage_sample)
  expect saved_scene(tab) == sample.box_tree_scene() and tab.count(css(".alert")) == 0
  expect tab.count(css(`#plan .boards rect[width="800"][height="500"]`)) == 1
  expect tab.count(css(".seat")) == 56
  tab.type("The view from seat", "A13")
  expect tab.has_text(css("#finding"), "This seat loses 32 of 131 words.")
  tab.click("Report")
  expect tab.texts(css("dd"))[..2] == ["83%", "6"]
}

test "every drawing shows the scene's own stage" {
  tab = open_scene(Scene { ..pillar_scene(), house: large_house(:end_on) })
  boards = `rect[x="-600"][y="-400"][width="1200"][height="800"]`
  expect tab.count(css("#plan {boards}")) == 1

  // From A10, the far corners are about 900 cm away, and 600 cm to each side.
  pick(tab, "Seat A10")
  expect tab.attribute(css("#picture .boards"), "points")
    == "-45.3,146.6 372.8,143.5 1523.0,353.1 -2207.8,582.2"
  tab.click("Report")
  expect tab.count(css("figure {boards}")) == 1
  tab.click("Cue sheets")
  expect tab.count(css(`.route[viewBox="-700 -485 1400 970"]`)) == 2
  expect tab.count(css(".route {boards}")) == 2
  expect tab.texts(css(".instruction")) == ["Hurry to center stage."]
}

test "things can be moved as far as the wings of the scene's own stage" {
  var scene = Scene { ..pillar_scene(), house: large_house(:end_on) }
  scene.furniture[0].at = Spot { x: 655, y: -445 }
  tab = open_scene(scene)
  pick(tab, "Pillar")
  tab.press("shift+right")
  tab.press("shift+up")
  expect is_drawn_at(tab, "Pillar", 660, -450)
}

fn resize(tab: BrowserTab, measure: Str, length: Str) {
  tab.click("Stage")
  tab.type(measure, length)
}

// Changes where an actor's move on this word ends.
fn shift_mark(edit scene: Scene, name: Str, line: Size, text: Str, x: ground.Coordinate) {
  word = scene.script.lines[line].words.find_where(it => it.text == text) else panic("no such word")
  move = scene.script.move_on(Cue { line, word }, name) else panic("no such move")
  scene.script.tie(Cue { line, word }, name, Move { ..move, to: Spot { ..move.to, x } })
}

// The sample, with its exit and its two opening places in the wings this far from the center line.
fn sample_with_wings_at(x: ground.Coordinate) -> Scene {
  var scene = sample.box_tree_scene()
  (scene.cast[1].opening.at.x, scene.cast[2].opening.at.x) = (x, x)
  shift_mark(edit scene, "Maria", 1, "tickling.", -x)
  scene
}

test "a larger stage asks nothing, moves nothing that's on it, and keeps the exits" {
  set_time_limit(120s)
  tab = open_scene(sample.box_tree_scene())
  resize(tab, "Width", "12 m")
  resize(tab, "Depth", "8 m")
  tab.click("Seats")
  tab.type("Rows", "10")
  tab.type("Seats across", "20")
  expect saved_scene(tab) == Scene { ..sample_with_wings_at(635), house: large_house(:end_on) }
  expect tab.count(css(".seat")) == 200
  expect is_drawn_at(tab, "Seat A1", -570, 510) and is_drawn_at(tab, "Seat J20", 570, 1230)

  tab.click("Cue sheets")
  expect tab.texts(css(".actor-1 .opening")) == ["Begin off left, standing."]
  expect tab.texts(css(".actor-1 li:last-child p"))
    == ["Maria: …must be caught with tickling.", "Hurry off right."]
  expect tab.texts(css(".actor-3 .opening")) == ["Begin stage right, standing."]
}

test "a reload, a paste and a file all keep the stage and the seats" {
  set_time_limit(120s)
  tab = open_scene(Scene { ..pillar_scene(), house: large_house(:end_on) })
  tab.click("Seats")
  tab.type("Layout", "Thrust")
  tab.reload()
  expect tab.count(css(".seat")) == 460
  tab.click("Paste a scene")
  tab.type("Text", "CY: Hello.")
  tab.click("Start blocking")
  tab.click("Save to a file and replace")
  expect saved_scene(tab).house == large_house(:thrust) and tab.texts(css(".token")) == ["Cy"]
  expect Scene.read(tab.downloads()[0].text())?.house == large_house(:thrust)
}

test "a smaller stage asks about the places that must come in, and one Undo takes it back" {
  set_time_limit(120s)
  tab = open_scene(sample.box_tree_scene())
  tab.click("Cut line 8")
  before = saved_scene(tab)
  resize(tab, "Width", "6 m")
  expect tab.is_visible("Bring 3 places in to the new edge?")
    and not tab.screen().contains("into rows")
  tab.click("Go back")
  expect saved_scene(tab) == before and tab.texts(css("select option:checked")).has("8 m")

  resize(tab, "Width", "6 m")
  tab.click("Resize the stage")
  var wanted = sample_with_wings_at(335)
  wanted.script.retime(7, :cut)
  shift_mark(edit wanted, "Sir Andrew", 1, "walk.", -300)
  shift_mark(edit wanted, "Sir Andrew", 7, "Peace,", -300)
  shift_mark(edit wanted, "Fabian", 10, "here?", -300)
  wanted.house.stage = Stage { width: 600 }
  expect saved_scene(tab) == wanted
  tab.click("Undo")
  expect saved_scene(tab) == before
}

test "each change to the stage or the rows asks before it undoes seats that were arranged by hand" {
  set_time_limit(120s)
  (topic, setting, choice, seats) = each(
    ("Stage", "Width", "16 m", 14),
    ("Stage", "Depth", "5.5 m", 14),
    ("Seats", "Rows", "15", 210),
    ("Seats", "Seats across", "4", 4),
  )
  var scene = pillar_scene()
  scene.house.add_seat()
  tab = open_scene(scene)
  tab.click(topic)
  tab.type(setting, choice)
  tab.click("Cancel")
  expect saved_scene(tab) == scene
  tab.type(setting, choice)
  tab.click("Lay them out")
  expect tab.count(css(".seat")) == seats and not saved_scene(tab).house.is_arranged_by_hand()
}

test "if another tab changes the scene while the page asks, it asks again" {
  tab = open_pillar_scene()
  resize(tab, "Width", "4 m")
  expect tab.is_visible("Bring 1 place in to the new edge?")
  var other = pillar_scene()
  other.furniture[0].at.x = 390
  other.house.add_seat()
  tab.store(:local, "scene", json.encode(other))
  tab.click("Resize the stage")
  expect tab.is_visible("Bring 2 places in to the new edge?") and tab.screen().contains("into rows")
  expect saved_scene(tab) == other
  tab.click("Resize the stage")
  expect is_drawn_at(tab, "Pillar", 200, 180) and tab.count(css(".seat")) == 14
}

fn pixels_high(tab: BrowserTab, target: Str) -> F64 { tab.bounding_box(target).height }

test "in a large house, names and actors are nearly as large on the screen as in the sample" {
  set_time_limit(120s)
  (ann, pillar) = (css(".token.actor-0 text"), css("#plan .piece text"))
  small = open_scene(Scene { ..pillar_scene(), house: sample.box_tree_scene().house })
  sizes = [ann, pillar, css(".actor-0 .shoulders")].map(target => pixels_high(small, target))
  small.close()

  tab = open_scene(Scene { ..pillar_scene(), house: large_house(each(house.Layout.all)) })
  for index, target in [ann, pillar, css(".handle.actor-0")] {
    expect pixels_high(tab, target) >= 0.85 * sizes[index]
  }
}

test "in a large house, an actor can be dragged from beside them, but not from a neighbor" {
  set_time_limit(120s)
  var scene = Scene { ..pillar_scene(), house: large_house(:thrust) }
  scene.cast[1].opening.at = Spot { x: 55, y: 0 }
  tab = open_scene(scene)
  tab.click("Opening places")
  (x, wanted) = each((-50, "Ann"), (10, "Ann"), (105, "Bo"))
  carry(tab, (x, 0), (x, -200))
  tab.pointer_up()
  moved = saved_scene(tab).cast.filter(actor => actor.opening.at.y != 0)
  expect moved.map(actor => actor.name) == [wanted] and (moved[0].opening.at.y + 200).abs() <= 5
}

test "zooming in on a large house gives everything its true size" {
  tab = open_scene(Scene { ..pillar_scene(), house: large_house(:end_on) })
  expect tab.count(css(".handle")) == 2
  tab.click("Zoom in")
  test_tabs.wait(1s)
  expect tab.count(css(".handle")) == 0
}
