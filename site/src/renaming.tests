// Correcting a speaker's name in the editor.
import test_tabs { BrowserTab, css }
import unicode
import ./helpers { click_word, open_scene, saved_scene, shaded_seats }
import ./rules/fixtures { behind_pillar, pillar_source }
import ./rules/ground { Spot }
import ./rules/performance { Performance }
import ./rules/scene { Scene }
import ./rules/script { Cue, Move }
import ./rules/survey { Survey }

with test_tabs

const same_actor = "Yes, the same actor"
const corrected: Text = pillar_source.replace("BO:", "BOB:")

// The second actor is 190 cm tall, and has moves on "Come" and "window.".
fn blocked(source: Str, name: Str) -> Scene {
  var scene = behind_pillar(source)
  (scene.cast[1].name, scene.cast[1].height) = (name, 190)
  if scene.script.lines.size > 2 {
    scene.script.tie(Cue { line: 2, word: 0 }, name, Move { to: Spot { x: -140, y: 120 } })
    scene.script.tie(Cue { line: 2, word: 3 }, name, Move { to: Spot { x: 200, y: -100 } })
  }

  scene
}

fn before() -> Scene { blocked(pillar_source, "Bo") }

fn submit(tab: BrowserTab, text: Str) {
  tab.click("Edit text")
  tab.type("Text", text)
  tab.click("Save the text")
}

test "a corrected name stays with its actor, and one Undo takes it back" {
  tab = open_scene(before())
  submit(tab, corrected)
  if tab.is_visible("Is Bob the same actor as Bo?") { tab.click(same_actor) }
  click_word(tab, "Only")
  expect shaded_seats(tab) == ["A12", "A13", "A14"]
  expect saved_scene(tab) == blocked(corrected, "Bob")
  expect tab.texts(css(".roster .actor-1 small")) == ["190 cm, 2 moves"]
  expect tab.texts(css(".flag.actor-1")) == ["Bob", "Bob, late"]
  tab.click("Undo")
  expect saved_scene(tab) == before() and tab.is_disabled("Undo")
}

test "whoever is renamed in a busy scene, the walks and each seat's view stay as they were" {
  set_time_limit(120s)
  (seed, was, now) = each((1, "Ann", "Zoe"), (2, "Bo", "Old Bo"), (3, "Cy", "Abe"))
  scene = fixtures.busy_scene(u32(seed))
  tab = open_scene(scene)
  submit(tab, scene.source.replace("{unicode.upper(was)}:", "{unicode.upper(now)}:"))
  if tab.is_visible("Is {now} the same actor as {was}?") { tab.click(same_actor) }
  after = saved_scene(tab)
  expect after.has_lines(now)
  expect Performance(after).tracks.map(it => it.walks)
    == Performance(scene).tracks.map(it => it.walks)
  expect Survey(after).lines.map(it => (it.hidden_counts, it.seats))
    == Survey(scene).lines.map(it => (it.hidden_counts, it.seats))
}
