// A direction within a speech, as each part of the page shows it.
import test_tabs { css }
import ./helpers { click_word, current_word, open_scene, shaded_seats, verdict }
import ./rules/fixtures { behind_pillar, door_source }
import ./rules/ground { Spot }
import ./rules/performance { Performance }
import ./rules/script { Cue, Move }

with test_tabs

const round_source = "ANN: Who is there? (She goes to the\ndoor and listens.) Speak.\nBO: Only me."

test "a direction within a speech takes time, but no seat loses it" {
  tab = open_scene(behind_pillar(each(door_source, round_source)))
  expect tab.count(css(".speech")) == 2
  click_word(tab, "door")
  expect verdict(tab) == "Nobody is speaking" and shaded_seats(tab) == []
  tab.type("Playhead", "4950")
  expect shaded_seats(tab) == []
  tab.type("Playhead", "5000")
  expect current_word(tab) == "Speak." and shaded_seats(tab) == ["A7", "A8"]

  expect tab.texts(css(".word.masked")).join(" ") == "Who is there? Speak. Only me."
  expect tab.count(css(".word.unspoken")) == 7 and tab.count(css(".unspoken.masked")) == 0
  expect tab.count(css(".lost")) == 6 and tab.count(css(".actor-0 > .talking")) == 2
  expect tab.screen().contains("This seat loses 4 of 6 words.")

  tab.click("Report")
  expect tab.texts(css("dd")) == ["83%", "2", "9 of 14"]
  expect tab.texts(css(".quote")) == ["Only me.", "Who is there? Speak."]
}

test "a direction within a speech can cue a move, and is cut with its line" {
  var scene = behind_pillar(door_source)
  scene.script.tie(Cue { line: 0, word: 7 }, "Bo", Move { to: Spot { x: -200, y: 0 } })
  scene.script.tie(Cue { line: 0, word: 10 }, "Ann", Move { to: Spot { x: 100, y: 0 } })
  expect Performance(scene).tracks[1].walks.map(walk => walk.start) == [3800]

  tab = open_scene(scene)
  tab.click("Cue sheets")
  expect tab.texts(css(".cue")) == ["Ann: Who is there? Speak.", "Direction: [She goes to the door"]
  tab.click("Blocking")
  tab.click("Cut line 1")
  tab.click("Cue sheets")
  expect tab.texts(css(".actor-1 .caution")) == ["Not taken, since its line is cut."]
}

test "a word with brackets in it is spoken, and so are those after a bracket with no mate" {
  tab = open_scene(behind_pillar("ANN: Bring your friend(s) and (please hurry.\nBO: Yes."))
  expect tab.screen().contains("This seat loses 6 of 7 words.")
}
