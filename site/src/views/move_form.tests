import test_tabs { css }
import ../helpers { click_word, is_drawn_at, open_pillar_scene, pick, shaded_seats }

with test_tabs

test "a move's posture, speed and note can be changed, and are kept after a reload" {
  tab = open_pillar_scene()
  tab.click("Bo’s move on Come")
  tab.click("Crouch")
  click_word(tab, "window.")
  expect shaded_seats(tab) == ["A7", "A8"]
  tab.click("Creep")
  expect is_drawn_at(tab, "Bo", -252, 36)

  tab.type("Note", "On tiptoe")
  tab.click("Done")
  tab.reload()
  tab.click("Cue sheets")
  expect tab.texts(css(".instruction")) == ["Creep to downstage right and crouch. On tiptoe"]
}

test "a note that's still being typed outlasts Escape" {
  tab = open_pillar_scene()
  tab.click("Bo’s move on Come")
  tab.type("Note", "On tiptoe")
  tab.press("escape")
  tab.click("Bo’s move on Come")
  expect tab.value("Note") == "On tiptoe"
}

test "a move is rescued from a cut line, as the notice says" {
  tab = open_pillar_scene()
  tab.click("Cut line 3")
  tab.click("Bo’s move on Come")
  click_word(tab, "Who")
  tab.click("Tie it to “Who” instead")
  expect tab.texts(css(".cued:has(.flag) > *")) == ["Who", "Bo"]
  click_word(tab, "Only")
  expect is_drawn_at(tab, "Bo", -140, 120)
  tab.click("Remove this move")
  expect tab.count(css(".flag")) == 0
}

test "a cut that brings two walks together makes the second wait" {
  // Creeping 50 cm takes a second, and without line 2 the next cue comes after 0.4 s.
  tab = open_pillar_scene()
  click_word(tab, "there?")
  pick(tab, "Bo")
  for _ in 0..5 { tab.press("shift+up") }
  tab.click("Creep")
  expect tab.texts(css(".flag")) == ["Bo", "Bo"]

  tab.click("Cut line 2")
  tab.click("Bo’s move on Come")
  expect tab.texts(css(".flag")) == ["Bo", "Bo, late"]
  expect tab.texts(css(".caution")) == ["Starts 0.6 s late, once the walk before it ends."]
  click_word(tab, "to")
  expect is_drawn_at(tab, "Bo", -300, -40)
  click_word(tab, "there?")
  expect tab.is_visible("Bo already has a move on “there?”")
}
