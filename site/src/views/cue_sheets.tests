import test_tabs { css }
import ../helpers { open_pillar_scene, open_scene }
import ../rules/fixtures { slam_scene }
import ../rules/script

with test_tabs

test "each actor gets their own moves, prompts and route" {
  tab = open_pillar_scene()
  tab.click("Cut line 2")
  tab.click("Cue sheets")
  expect tab.texts(css(".cue-sheet.actor-0 p"))
    == ["Begin center stage, standing.", "You have no moves in this scene."]
  expect tab.texts(css(".cue-sheet.actor-1 p"))
    == ["Begin stage right, standing.", "Ann: Come", "Hurry to downstage right."]
  expect tab.texts(css(".step")) == ["1"] and tab.texts(css(".stop")) == ["1"]
  expect tab.attribute(css(".stop"), "transform") == "translate(-140 120)"
}

test "a move on a cut line is flagged and left off the route, until the cut is undone" {
  tab = open_pillar_scene()
  tab.click("Cut line 3")
  tab.click("Cue sheets")
  expect tab.texts(css(".caution")) == ["Not taken, since its line is cut."]
    and tab.count(css(".stop")) == 0
  tab.click("Undo")
  expect tab.count(css(".caution")) == 0 and tab.count(css(".stop")) == 1
  tab.click("Redo")
  expect tab.count(css(".stop")) == 0
}

test "an arrival gives the word to set off on, and the word to arrive on" {
  (gait, pause, wanted) = each(
    (script.Gait.walk, 0, "Set off on Bo: Who is that out"),
    (script.Gait.hurry, 0, "Set off on Direction: [A"),
    (script.Gait.creep, 0, "Set off at the top of the scene"),
    (script.Gait.walk, 3, "Set off in the pause after Direction: [A door slams.]"),
  )
  var scene = slam_scene(gait: gait)
  scene.script.retime(1, :pause(pause))
  tab = open_scene(scene)
  tab.click("Cue sheets")
  expect tab.texts(css(".prompt p"))
    == [wanted, "Arrive on Ann: Only", "{gait.label} to downstage left."]
}
