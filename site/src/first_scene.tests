// The example in README.md, step by step.
import test_tabs { css, open_tab }
import ./helpers { click_word, is_drawn_at, on_plan, shaded_seats, verdict }

with test_tabs

test "a newcomer's first scene gives the answers that README.md shows" {
  tab = open_tab("/")
  tab.click("Paste a scene")
  tab.type("Text", "ANN: Who is there?\nBO: Only me.\nANN: Come to the window.")
  tab.click("Start blocking")
  expect is_drawn_at(tab, "Ann", 0, 0) and is_drawn_at(tab, "Bo", -160, 0)

  click_word(tab, "Only")
  tab.click(on_plan("Bo"))
  for _ in 0..15 { tab.press("shift+down") }
  click_word(tab, "window.")
  expect verdict(tab) == "Ann is hidden from 2 of 56 seats by Bo"
  expect shaded_seats(tab) == ["A1", "A2"]

  tab.click("Report")
  expect tab.texts(css("dd")) == ["99%", "1", "54 of 56"]
  expect tab.texts(css("tbody td")) == ["Come to the window.", "3", "Ann", "Bo", "2", "A1–2"]

  tab.click("Cue sheets")
  expect tab.texts(css(".cue-sheet.actor-1 p"))
    == ["Begin stage right, standing.", "Bo: Only", "Walk to downstage right."]
}
