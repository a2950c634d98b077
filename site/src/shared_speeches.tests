// A speech that several people say, as each part of the page shows it.
import test_tabs { BrowserTab, css }
import ./helpers {
  click_word, cue_words, open_scene, pick, saved_scene, saves_text, shaded_seats, verdict,
}
import ./rules/fixtures { behind_pillar, duet_source }
import ./rules/ground { Spot }
import ./rules/house { House }
import ./rules/performance { Performance }
import ./rules/scene { Scene }
import ./rules/script { Cue, Move }

with test_tabs

const source = duet_source + "\nALL: Good night."

fn open_with_shared_line() -> BrowserTab {
  tab = open_scene(behind_pillar(duet_source))
  expect saves_text(tab, source)
  tab
}

test "“ALL:” puts no body in the way" {
  tab = open_with_shared_line()
  tab.click("Seats")
  tab.type("Layout", "Thrust")
  click_word(tab, "Who")
  expect shaded_seats(tab) == ["A7", "A8", "A26", "A27"]
  expect tab.texts(css(".token")) == ["Ann", "Bo"]
}

test "a shared line is in the script, but shades no seat and counts in no total" {
  tab = open_with_shared_line()
  expect tab.texts(css(".speech h3")) == ["Ann", "Bo", "All"]
  click_word(tab, "Good")
  expect shaded_seats(tab) == [] and verdict(tab) == "Said by All. Shared lines aren’t checked."
  expect tab.texts(css("#finding")) == ["This seat loses 3 of 5 words."]
  expect tab.texts(css(".word.masked")).join(" ") == "Who is there? Only me."
  expect tab.count(css(".word.unspoken")) == 0 and tab.count(css(".lost")) == 5

  tab.click("Report")
  expect tab.texts(css("dd")) == ["82%", "2", "9 of 14"]
  expect tab.texts(css(".quote")) == ["Only me.", "Who is there?"]
}

test "nobody is speaking in a shared line's direction, or in its pause" {
  tab = open_scene(behind_pillar(duet_source + "\nALL: Good (they bow) night."))
  click_word(tab, "bow)")
  expect verdict(tab) == "Nobody is speaking"
  tab.type("Pause after", "Then 1 s pause")
  tab.type("Playhead", "4550")
  expect verdict(tab) == "Said by All. Shared lines aren’t checked."
  tab.type("Playhead", "4600")
  expect verdict(tab) == "Nobody is speaking"
}

fn starts_of_bo(tab: BrowserTab) -> List<Int> {
  Performance(saved_scene(tab)).tracks[1].walks.map(walk => walk.start)
}

test "a shared line takes time, and cues a move as said by its name" {
  tab = open_with_shared_line()
  click_word(tab, "night.")
  pick(tab, "Bo")
  tab.press("shift+down")
  expect starts_of_bo(tab) == [3400]
  tab.click("Cut line 1")
  expect starts_of_bo(tab) == [2200]
  tab.click("Cue sheets")
  expect tab.texts(css(".cue-sheet h3")) == ["Ann", "Bo"]
  expect tab.texts(css(".actor-1 .cue")) == ["All: Good night."]
}

test "the body that an earlier version gave All is a silent part, and stays away once it's removed" {
  set_time_limit(120s)
  var earlier = behind_pillar(source)
  earlier.add_actor("All")
  earlier.script.tie(Cue { line: 1, word: 0 }, "All", Move { to: Spot { x: 200, y: 100 } })
  tab = open_scene(earlier)
  expect saves_text(tab, source + " Sleep (well).") and saves_text(tab, source)
  expect saved_scene(tab) == earlier and tab.texts(css(".token")) == ["Ann", "Bo", "All"]
  expect cue_words(tab) == ["Only"] and tab.screen().contains(" of 5 words.")
  click_word(tab, "Good")
  expect shaded_seats(tab) == [] and tab.count(css(".token.speaking")) == 0

  tab.click("Edit All")
  tab.click("Remove this actor")
  tab.reload()
  expect saved_scene(tab) == behind_pillar(source) and tab.texts(css(".token")) == ["Ann", "Bo"]
  expect saves_text(tab, source + " Sleep well.") and tab.texts(css(".token")) == ["Ann", "Bo"]
  expect tab.texts(css(".speech h3")) == ["Ann", "Bo", "All"]
}

test "a scene whose only speech is shared has an empty stage" {
  tab = open_scene(Scene("Chorus", "ALL: Good night.", [], House(:end_on, 1)))
  expect tab.count(css(".token")) == 0 and tab.texts(css(".speech h3")) == ["All"]
  tab.click("Report")
  expect tab.texts(css("dd")) == ["–", "0", "14 of 14"]
  tab.click("Cue sheets")
  expect tab.is_visible("Print") and tab.count(css(".cue-sheet")) == 0
}
