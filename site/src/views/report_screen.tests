import test_tabs { css }
import ../helpers { current_word, open_pillar_scene, open_scene }
import ../rules/fixtures

with test_tabs

test "the report totals the losses, and leads to a line's worst word" {
  tab = open_pillar_scene()
  tab.click("Report")
  expect tab.texts(css("dd")) == ["82%", "3", "7 of 14"]
  expect tab.texts(css(".tally text")).join(" ") == "1 1 0 0 0 0 7 7 0 0 0 2 2 2"
  expect tab.texts(css("tbody td")).chunks(6).list().map(row => row.join("|")) == [
    "Come to the window.|3|Ann|Pillar and Bo|4|A1–2, A7–8",
    "Only me.|2|Bo|Pillar|3|A12–14",
    "Who is there?|1|Ann|Pillar|2|A7–8",
  ]
  tab.click("Come to the window.")
  expect current_word(tab) == "window."
}

test "a house with no seats has nothing to report" {
  var scene = fixtures.pillar_scene()
  scene.house.seats.clear()
  tab = open_scene(scene)
  expect tab.is_visible("There are no seats to watch from.")
  tab.click("Report")
  expect tab.texts(css("dd")) == ["–", "0", "0 of 0"] and tab.is_visible("No seat loses any line.")
}
