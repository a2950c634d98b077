import test_tabs { css }
import ../helpers { click_word, current_word, is_drawn_at, open_pillar_scene, open_scene }
import ../rules/fixtures

with test_tabs

test "the script marks its moves, and the words that some seat loses" {
  var scene = fixtures.pillar_scene()
  scene.furniture.clear()
  tab = open_scene(scene)
  expect tab.texts(css(".cued:has(.flag) > *")) == ["Come", "Bo"]
  expect tab.texts(css(".word.masked")) == ["window."]
  expect tab.texts(css(".loss")) == ["Hidden from 2 seats"]
}

test "a move and the playhead stay on their words when earlier lines are cut or slowed" {
  tab = open_pillar_scene()
  click_word(tab, "Only")
  tab.type("Pace", "Very slow pace")
  tab.type("Pause after", "Then 3 s pause")
  expect tab.texts(css(".tempo")) == ["Very slow", "Pause, 3 s"]

  click_word(tab, "to")
  tab.click("Cut line 1")
  expect current_word(tab) == "to" and is_drawn_at(tab, "Bo", -236, 48)
  click_word(tab, "Come")
  expect is_drawn_at(tab, "Bo", -300, 0)
}

test "a move is cut with its own line, and comes back with it" {
  tab = open_pillar_scene()
  click_word(tab, "window.")
  tab.click("Cut line 3")
  expect tab.has_text(css(".toasts"), "That also cuts 1 move.")
  expect current_word(tab) == "me." and is_drawn_at(tab, "Bo", -300, 0)
  tab.click("Restore line 3")
  expect current_word(tab) == "window." and is_drawn_at(tab, "Bo", -140, 120)
}

test "with every line cut, the actors hold their opening places" {
  tab = open_pillar_scene()
  for number in 1..=3 { tab.click("Cut line {number}") }
  expect current_word(tab) == "Opening places"
}
