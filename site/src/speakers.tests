// Who is taken to say what, from the page.
import test_tabs { BrowserTab, open_tab }
import ./helpers {
  cue_words, current_word, open_pillar_scene, open_stored, saved_scene, saves_text, shaded_seats,
}
import ./rules/scene { Scene }

with test_tabs

// As it was saved by the last version that read both of its names as "Rev".
const one_rev: [u8] = embed "golden/one_rev.json"

fn cast_of(tab: BrowserTab) -> List<Text> { saved_scene(tab).cast.map(actor => actor.name) }

test "a saved scene keeps its reading when it's opened, and when only its title is changed" {
  tab = open_stored(one_rev)
  expect cast_of(tab) == ["Rev"] and cue_words(tab) == ["sight!"]
  opened = saved_scene(tab)
  tab.click("Edit text")
  tab.type("Title", "Act Two")
  tab.click("Save the text")
  expect saved_scene(tab) == Scene { ..opened, title: "Act Two" }
}

test "an edit finds the two actors who were saved as one, and that one keeps his move" {
  tab = open_stored(one_rev)
  expect saves_text(tab, "{saved_scene(tab).source}\nREV. HALE: Sit.")
  expect cast_of(tab) == ["Rev", "Rev. Parris", "Rev. Hale"] and cue_words(tab) == ["sight!"]
  expect saved_scene(tab).script.lines[0].words[3].moves.keys() == ["Rev"]
  expect not saved_scene(tab).has_lines("Rev")
  expect tab.screen().contains(" of 8 words.")
}

test "a speech whose direction wraps is checked against its own speaker's face" {
  tab = open_pillar_scene()
  tab.click("Edit text")
  tab.type("Text", "BO. Yes?\nANN (looking at him\nsadly). No, never.")
  expect tab.is_visible("Found 2 lines for Bo and Ann.")
  tab.click("Save the text")
  tab.click("Drop")
  tab.type("Playhead", "1350")
  expect current_word(tab) == "Yes?" and shaded_seats(tab) == ["A12", "A13", "A14"]
  tab.type("Playhead", "1400")
  expect current_word(tab) == "No," and shaded_seats(tab) == ["A7", "A8"]
}
