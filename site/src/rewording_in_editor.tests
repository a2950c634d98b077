// Text that's reworded in the editor, or both added to and deleted from.
import test_tabs
import ./helpers { cue_times, cue_words, open_scene, saves_text }
import ./rules/fixtures { blocked }

with test_tabs

test "a save that adds and deletes asks about just the move whose word went" {
  tab = open_scene(blocked("ANN: Come in. It is cold.\nBO: I know.", "Ann", [
    (0, 0), (0, 4), (1, 1),
  ]))
  expect not saves_text(tab, "ANN: Come in, quickly.\nBO: I know it well.")
  expect tab.is_visible("The new text has no cue for Ann on “cold.”.")
  tab.click("Drop")
  expect cue_words(tab) == ["Come", "know"] and cue_times(tab) == [1000, 2600]
}

test "adding words keeps every move, but adding letters to a word is rewording" {
  scene = blocked("ANN: Is that Bo at the door?\nBO: Yes.", "Ann", [(0, 2), (0, 5)])
  tab = open_scene(scene)
  expect saves_text(tab, "ANN: Is that old Bo at the back door?\nBO: Yes.")
  expect cue_words(tab) == ["Bo", "door?"] and cue_times(tab) == [2200, 3800]

  tab.click("Undo")
  expect not saves_text(tab, "ANN: Is that Bo's dog at the door?\nBO: Yes.")
  expect tab.is_visible("The new text has no cue for Ann on “Bo”.")
  tab.click("Drop")
  expect cue_words(tab) == ["door?"] and cue_times(tab) == [3400]
}
