// Correcting a speaker's name in the editor.
import test_tabs { BrowserTab, css, open_tab }
import unicode
import ./helpers { click_word, open_scene, saved_scene, saves_text, shaded_seats }
import ./rules/fixtures { behind_pillar, duet_source, pillar_source }
import ./rules/ground { Spot }
import ./rules/performance { Performance }
import ./rules/scene { Scene }
import ./rules/script { Cue, Move }
import ./rules/survey { Survey }

with test_tabs

const name_question = "Is Bob the same actor as Bo?"
const same_actor = "Yes, the same actor"
const corrected: Text = pillar_source.replace("BO:", "BOB:")

// The second actor is 190 cm tall, and has moves on "Come" and "window.".
fn with_tall_actor(source: Str, name: Str) -> Scene {
  var scene = behind_pillar(source)
  (scene.cast[1].name, scene.cast[1].height) = (name, 190)
  if scene.script.lines.size > 2 {
    scene.script.tie(Cue { line: 2, word: 0 }, name, Move { to: Spot { x: -140, y: 120 } })
    scene.script.tie(Cue { line: 2, word: 3 }, name, Move { to: Spot { x: 200, y: -100 } })
  }

  scene
}

fn before() -> Scene { with_tall_actor(pillar_source, "Bo") }

fn submit(tab: BrowserTab, text: Str) {
  tab.click("Edit text")
  tab.type("Text", text)
  tab.click("Save the text")
}

test "a corrected name stays with its actor, and one Undo takes it back" {
  tab = open_scene(before())
  submit(tab, corrected)
  expect tab.is_visible(name_question)
  tab.click(same_actor)
  click_word(tab, "Only")
  expect shaded_seats(tab) == ["A12", "A13", "A14"]
  expect saved_scene(tab) == with_tall_actor(corrected, "Bob")
  expect tab.texts(css(".roster .actor-1 small")) == ["190 cm, 2 moves"]
  expect tab.texts(css(".flag.actor-1")) == ["Bob", "Bob, late"]
  tab.click("Undo")
  expect saved_scene(tab) == before() and tab.is_disabled("Undo")
}

test "whoever is renamed in a busy scene, the walks and each seat's view stay as they were" {
  set_time_limit(120s)
  (seed, was, now) = each((1, "Ann", "Zoe"), (2, "Bo", "Old Bo"), (3, "Cy", "Abe"))
  scene = fixtures.busy_scene(u32(seed))
  tab = open_scene(scene)
  submit(tab, scene.source.replace("{unicode.upper(was)}:", "{unicode.upper(now)}:"))
  expect tab.is_visible("Is {now} the same actor as {was}?")
  tab.click(same_actor)
  after = saved_scene(tab)
  expect after.has_lines(now)
  expect Performance(after).tracks.map(it => it.walks)
    == Performance(scene).tracks.map(it => it.walks)
  expect Survey(after).lines.map(it => (it.hidden_counts, it.seats))
    == Survey(scene).lines.map(it => (it.hidden_counts, it.seats))
}

test "if it's a new actor, the old one stays as a silent part with their moves" {
  tab = open_scene(before())
  submit(tab, corrected)
  tab.click("No, a new actor")
  expect tab.texts(css(".token")) == ["Ann", "Bo", "Bob"]
  expect tab.texts(css(".roster small"))
    == ["172 cm, 0 moves", "190 cm, 2 moves", "172 cm, 0 moves"]
  expect tab.texts(css(".speech h3")) == ["Ann", "Bob", "Ann"]
}

test "nothing is saved until both the name and the lost moves are agreed" {
  set_time_limit(120s)
  shorter = duet_source.replace("BO:", "BOB:")
  tab = open_scene(before())
  submit(tab, shorter)
  for way_back in [["Go back"][..], [same_actor, "Keep editing"][..]] {
    expect tab.is_visible(name_question)
    for label in way_back { tab.click(label) }
    expect saved_scene(tab) == before() and tab.value("Text") == shorter
    tab.click("Save the text")
  }

  tab.click(same_actor)
  expect tab.is_visible("The new text has no cue for Bob on “Come” and Bob on “window.”.")
  expect saved_scene(tab) == before()
  tab.click("Drop")
  expect saved_scene(tab) == with_tall_actor(shorter, "Bob")
  tab.click("Undo")
  expect saved_scene(tab) == before() and tab.is_disabled("Undo")
}

test "Escape goes back to the editor, and isn't taken for a no" {
  tab = open_scene(before())
  submit(tab, corrected)
  tab.press("escape")
  expect saved_scene(tab) == before() and tab.value("Text") == corrected
  expect tab.count(css("dialog")) == 1
}

test "nothing is asked if lines go to someone in the cast, or if two names change" {
  text = each(pillar_source.replace("BO:", "ANN:"), corrected.replace("ANN:", "ANNE:"))
  expect saves_text(open_scene(before()), text)
}

test "what another tab does to the actor while the page is asking is kept" {
  first = open_scene(before())
  submit(first, corrected)
  second = open_tab("/")
  second.click("Edit Bo")
  second.click("Crouch")
  first.click(same_actor)
  var wanted = with_tall_actor(corrected, "Bob")
  wanted.cast[1].opening.posture = :crouch
  expect saved_scene(first) == wanted
}

test "a yes doesn't merge the actor with one whom another tab has just added" {
  first = open_scene(before())
  submit(first, corrected)
  second = open_tab("/")
  second.type("A silent part", "Bob")
  second.click("Add")
  actors = saved_scene(second).cast
  first.click(same_actor)
  expect saved_scene(first).cast == actors and saved_scene(first).source == corrected
}
