import test_tabs { css, wait }
import ../helpers {
  click_word, current_word, is_drawn_at, open_pillar_scene, open_scene, shaded_seats,
}
import ../rules/fixtures

with test_tabs

test "playing runs to the end, stops, and starts again from the top" {
  tab = open_pillar_scene()
  tab.click("Play")
  wait(1400ms)
  expect current_word(tab) == "Only" and shaded_seats(tab) == ["A12", "A13", "A14"]
  wait(5s)
  expect tab.texts(css("#clock")) == ["0:04 / 0:04"]
  tab.click("Play")
  wait(500ms)
  tab.click("Pause")
  wait(5s)
  expect current_word(tab) == "Opening places"
}

test "scrubbing finds an actor in the middle of a walk" {
  tab = open_pillar_scene()
  tab.type("Playhead", "3500")
  expect current_word(tab) == "to" and is_drawn_at(tab, "Bo", -220, 60)
  expect tab.attribute(css(".needle"), "style") == "left: 76.087%;"
}

test "the keys step by words and lines, and stop at both ends" {
  tab = open_pillar_scene()
  visited = ["left", "left", "down", "right", "down", "down", "down", "right", "up", "up"].map(
    key => {
      tab.press(key)
      current_word(tab)
    }
  )
  expect visited.join(",") == "Opening places,Opening places,Who,is,Only,Come,Come,to,Come,Only"
  click_word(tab, "window.")
  tab.press("right")
  expect current_word(tab) == "window."
}

test "Space plays from a word that was just clicked" {
  tab = open_pillar_scene()
  click_word(tab, "Only")
  tab.press("space")
  wait(500ms)
  expect current_word(tab) == "me."
}

test "the lanes show losses, speeches and walks to scale" {
  // This makes the scene 5 seconds long. Bo speaks from 1 s to 1.8 s, and then walks for 1 s.
  var scene = fixtures.pillar_scene()
  scene.script.retime(0, :cut)
  scene.script.retime(2, :pace(:very_slow))
  tab = open_scene(scene)
  styles = [
    ".actor-0 > .talking",
    ".actor-1 > .talking",
    ".actor-1 > .walking",
    ".lost:last-child",
  ].map(bar => tab.attribute(css(bar), "style") else "")
  expect styles == [
    "left: 36%; width: 64%;",
    "left: 20%; width: 16%;",
    "left: 36%; width: 20%;",
    "height: 28%; left: 84%; width: 16%;",
  ]
}
