// Setting up the stage and the seats, from the page.
import test_tabs { css, open_tab }
import ./helpers { is_drawn_at, open_scene, pick, saved_scene }
import ./rules/fixtures { large_house, pillar_scene }
import ./rules/ground { Spot }
import ./rules/sample
import ./rules/scene { Scene }

with test_tabs

// The sample, as it was saved by the last version that had only one stage.
const flat_stage_sample: [u8] = embed "golden/flat_stage_sample.json"

test "a scene that was saved before stages had sizes opens with the answers that it had" {
  tab = open_tab("/")
  tab.store(:local, "scene", flat_stage_sample.utf8_lossy())
  tab.reload()
  expect saved_scene(tab) == sample.box_tree_scene() and tab.count(css(".alert")) == 0
  expect tab.count(css(`#plan .boards rect[width="800"][height="500"]`)) == 1
  expect tab.count(css(".seat")) == 56
  tab.type("The view from seat", "A13")
  expect tab.has_text(css("#finding"), "This seat loses 32 of 131 words.")
  tab.click("Report")
  expect tab.texts(css("dd"))[..2] == ["83%", "6"]
}

test "every drawing shows the scene's own stage" {
  tab = open_scene(Scene { ..pillar_scene(), house: large_house(:end_on) })
  boards = `rect[x="-600"][y="-400"][width="1200"][height="800"]`
  expect tab.count(css("#plan {boards}")) == 1

  // From A10, the far corners are about 900 cm away, and 600 cm to each side.
  pick(tab, "Seat A10")
  expect tab.attribute(css("#picture .boards"), "points")
    == "-45.3,146.6 372.8,143.5 1523.0,353.1 -2207.8,582.2"
  tab.click("Report")
  expect tab.count(css("figure {boards}")) == 1
  tab.click("Cue sheets")
  expect tab.count(css(`.route[viewBox="-700 -485 1400 970"]`)) == 2
  expect tab.count(css(".route {boards}")) == 2
  expect tab.texts(css(".instruction")) == ["Hurry to center stage."]
}

test "things can be moved as far as the wings of the scene's own stage" {
  var scene = Scene { ..pillar_scene(), house: large_house(:end_on) }
  scene.furniture[0].at = Spot { x: 655, y: -445 }
  tab = open_scene(scene)
  pick(tab, "Pillar")
  tab.press("shift+right")
  tab.press("shift+up")
  expect is_drawn_at(tab, "Pillar", 660, -450)
}
