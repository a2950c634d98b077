import test_tabs { css }
import ../helpers { open_pillar_scene }

with test_tabs

test "each actor gets their own moves, prompts and route" {
  tab = open_pillar_scene()
  tab.click("Cut line 2")
  tab.click("Cue sheets")
  expect tab.texts(css(".cue-sheet.actor-0 p"))
    == ["Begin center stage, standing.", "You have no moves in this scene."]
  expect tab.texts(css(".cue-sheet.actor-1 p"))
    == ["Begin stage right, standing.", "Ann: Come", "Hurry to downstage right."]
  expect tab.texts(css(".step")) == ["1"] and tab.texts(css(".stop")) == ["1"]
  expect tab.attribute(css(".stop"), "transform") == "translate(-140 120)"
}

test "a move on a cut line is flagged and left off the route, until the cut is undone" {
  tab = open_pillar_scene()
  tab.click("Cut line 3")
  tab.click("Cue sheets")
  expect tab.texts(css(".caution")) == ["Not taken, since its line is cut."]
    and tab.count(css(".stop")) == 0
  tab.click("Undo")
  expect tab.count(css(".caution")) == 0 and tab.count(css(".stop")) == 1
  tab.click("Redo")
  expect tab.count(css(".stop")) == 0
}
