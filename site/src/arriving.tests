// Moves that arrive on their words, from the page.
import test_tabs { BrowserTab, css, open_tab }
import ./helpers {
  carry, click_word, is_drawn_at, on_plan, open_scene, open_stored, pick, saved_scene, saves_text,
  shaded_seats,
}
import ./rules/fixtures { slam_scene }
import ./rules/ground { Spot }
import ./rules/script { Cue, Move }
import ./rules/sample
import ./rules/performance

with test_tabs

// The sample, as it was saved by the last version in which every move set off on its word.
const set_off_only_sample: [u8] = embed "golden/set_off_only_sample.json"

test "a scene that was saved before moves could arrive opens with the answers that it had" {
  tab = open_stored(set_off_only_sample)
  expect saved_scene(tab) == sample.box_tree_scene() and tab.count(css(".alert")) == 0
  expect times_of(tab, "Malvolio")
    == [(16_600, 19_570), (21_000, 23_080), (39_800, 42_760), (48_600, 50_870), (53_800, 54_480)]
  tab.click("Report")
  expect tab.texts(css("dd"))[..2] == ["83%", "6"]
}

fn times_of(tab: BrowserTab, name: Str) -> List<(Int, Int)> {
  played = performance.Performance(saved_scene(tab))
  track = played.track_of(name) else panic("they aren't in the cast")
  track.walks.map(walk => (walk.start, walk.end))
}

// Opens the scene with the form for Ann's move.
fn open_slam_scene() -> BrowserTab {
  tab = open_scene(slam_scene())
  tab.click("Ann’s move on Only")
  tab
}

fn departure(tab: BrowserTab) -> Text { tab.texts(css(".departure")).join("|") }

fn flags(tab: BrowserTab) -> List<Text> { tab.texts(css(".flag")) }

fn lost_words(tab: BrowserTab) -> List<Text> { tab.texts(css(".word.masked")) }

test "an actor who arrives on her word is in the clear for it" {
  tab = open_slam_scene()
  expect times_of(tab, "Ann") == [(2200, 4200)] and flags(tab) == ["Ann arrives"]
  expect is_drawn_at(tab, "Ann", 160, 120) and shaded_seats(tab) == [] and lost_words(tab) == []
  expect tab.texts(css("#hint"))
    == ["Play from earlier to see Ann take the walk that’s tied to “Only”"]
  tab.type("Playhead", "3200")
  expect is_drawn_at(tab, "Ann", 80, 60)
  expect tab.attribute(css(".walking"), "style") == "left: 40.741%; width: 37.037%;"
  tab.click("Report")
  expect tab.is_visible("No seat loses any line.")
  tab.click("Cue sheets")
  expect tab.texts(css(".actor-0 .prompt p"))
    == ["Set off on Bo: Who is that out", "Arrive on Ann: Only", "Walk to downstage left."]
}

test "the choice can be changed and undone, and is kept after a reload" {
  tab = open_slam_scene()
  tab.click("Set off")
  expect times_of(tab, "Ann") == [(4200, 6200)] and flags(tab) == ["Ann"] and departure(tab) == ""
  expect shaded_seats(tab) == ["A7", "A8"] and lost_words(tab) == ["Only", "me,", "Bo."]
  tab.click("Undo")
  expect tab.attribute("Arrive", "aria-pressed") == "true"
  tab.reload()
  expect saved_scene(tab) == slam_scene() and flags(tab) == ["Ann arrives"]
}

test "the choice goes into a file, and comes back from it" {
  tab = open_scene(slam_scene())
  helpers.choose(tab, "Save to a file")
  other = open_tab("/", browser: "other")
  other.add_file("door.json", "application/json", tab.downloads()[0].text().bytes)
  other.type(css("input[type=file]"), "door.json")
  expect saved_scene(other) == slam_scene() and flags(other) == ["Ann arrives"]
}

test "a new move sets off on its word" {
  tab = open_scene(slam_scene())
  click_word(tab, "out")
  pick(tab, "Bo")
  tab.press("shift+left")
  expect times_of(tab, "Bo") == [(2200, 2300)] and flags(tab) == ["Bo", "Ann arrives"]
}

test "an arrival follows its speed" {
  (gait, start, wanted) = each(
    ("Hurry", 3200, "Set off on Direction: [A"),
    ("Creep", 200, "Set off at the top of the scene"),
  )
  tab = open_slam_scene()
  tab.click(gait)
  expect times_of(tab, "Ann") == [(start, 4200)] and departure(tab) == wanted
  expect tab.count(css(".caution")) == 0 and flags(tab) == ["Ann arrives"]
}

test "an arrival follows cuts and pauses, and isn't taken if its own line is cut" {
  tab = open_slam_scene()
  tab.click("Cut line 2")
  expect times_of(tab, "Ann") == [(1000, 3000)] and departure(tab) == "Set off on Bo: Who"
  tab.click("Restore line 2")
  click_word(tab, "door")
  tab.type("Pause after", "Then 3 s pause")
  expect times_of(tab, "Ann") == [(5200, 7200)]
  expect departure(tab) == "Set off in the pause after Direction: [A door slams.]"
  tab.click("Cut line 3")
  tab.type("Playhead", "7200")
  expect times_of(tab, "Ann") == [] and is_drawn_at(tab, "Ann", 0, 0)
  expect tab.texts(css(".prompt p"))
    == ["Arrive on Ann: Only", "Walk to downstage left.", "Not taken, since its line is cut."]
}

test "an arrival that can't start early enough is flagged, and the words don't wait for it" {
  tab = open_slam_scene()
  tab.click("Cut line 2")
  tab.click("Creep")
  expect times_of(tab, "Ann") == [(0, 4000)] and flags(tab) == ["Ann arrives 1.0 s late"]
  tab.type("Playhead", "950")
  expect helpers.current_word(tab) == "Opening places"
  tab.type("Playhead", "1000")
  expect helpers.current_word(tab) == "Who" and is_drawn_at(tab, "Ann", 40, 30)
  tab.click("Cue sheets")
  expect departure(tab) == "Set off at the top of the scene"
  expect tab.texts(css(".caution")) == ["Arrives 1.0 s late, even from the top of the scene."]
}

test "the choice stays with a move through its posture, its word, its mark and a cut in the text" {
  set_time_limit(120s)
  tab = open_slam_scene()
  tab.click("Sit")
  played = performance.Performance(saved_scene(tab))
  expect [4100, 4200].map(time => played.tracks[0].stance_at(time).posture) == [:stand, :sit]

  click_word(tab, "Bo.")
  tab.click("Tie it to “Bo.” instead")
  expect times_of(tab, "Ann") == [(3000, 5000)]

  // A pixel is over a centimeter, so the drag is checked for being near, and the keys are exact.
  carry(tab, (160, 120), (240, 180))
  tab.pointer_up()
  expect times_of(tab, "Ann").all(((start, end)) => (start - 2000).abs() <= 20 and end == 5000)
  tab.click("Undo")
  pick(tab, "Ann’s mark on Bo.")
  for _ in 0..8 { tab.press("shift+right") }
  for _ in 0..6 { tab.press("shift+down") }
  expect times_of(tab, "Ann") == [(2000, 5000)] and departure(tab) == "Set off on Bo: Who is that"

  expect saves_text(tab, fixtures.slam_source.replace("Only me, ", ""))
  expect times_of(tab, "Ann") == [(1200, 4200)] and flags(tab) == ["Ann arrives"]
}

test "someone who arrives on another's word can hide them on it" {
  var scene = slam_scene()
  scene.script.untie(fixtures.only, "Ann")
  scene.cast[0].opening.at = Spot { x: -240, y: 200 }
  scene.script.tie(Cue { line: 0, word: 4 }, "Ann", Move {
    to: Spot { x: 0, y: 200 },
    gait: :hurry,
  })

  tab = open_scene(scene)
  tab.click("Ann’s move on there?")
  expect lost_words(tab) == [] and shaded_seats(tab) == []

  // On her way, she also crosses in front of A1 to A4.
  tab.click("Arrive")
  expect times_of(tab, "Ann") == [(1400, 2600)] and lost_words(tab) == ["that", "out", "there?"]
  expect shaded_seats(tab) == ["A7", "A8"] and tab.count(css(".losses .lost")) == 3
  expect helpers.verdict(tab) == "Bo is hidden from 2 of 14 seats by Ann"
  tab.click("Report")
  expect tab.texts(css("tbody td"))
    == ["Who is that out there?", "1", "Bo", "Ann", "6", "A1–4, A7–8"]
  expect tab.texts(css(".tally text"))[4..].join(" ") == "0 0 1 1 0 0 0 0 0 0"
}

test "the plan shows an arrival's walk from when it starts, in an earlier line" {
  tab = open_scene(slam_scene())
  (time, marks) = each(("2150", 0), ("2200", 1))
  tab.type("Playhead", time)
  expect tab.count(on_plan("Ann’s mark on Only")) == marks
}

test "Malvolio can arrive on his first word, and his other walks are timed as before" {
  set_time_limit(120s)
  tab = open_stored(set_off_only_sample)
  expect flags(tab).size == 14 and not flags(tab).any(flag => flag.contains("arrives"))
  before = times_of(tab, "Malvolio")
  tab.click("Malvolio’s move on Enter")
  click_word(tab, "’Tis")
  tab.click("Tie it to “’Tis” instead")
  tab.click("Arrive")
  expect times_of(tab, "Malvolio") == [(15_630, 18_600)] + before[1..]
  tab.click("Cue sheets")
  expect tab.texts(css(".actor-2 li:first-child p"))[..2]
    == ["Set off on Maria: …must be caught with tickling.", "Arrive on Malvolio: ’Tis"]
}
