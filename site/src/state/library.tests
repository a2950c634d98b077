import test_tabs { BrowserTab, css, open_tab }
import ../helpers { current_word, open_pillar_scene, saved_scene }
import ../rules/fixtures { pillar_scene }

with test_tabs

fn choose(tab: BrowserTab, item: Str) {
  tab.click("Scene")
  tab.click(item)
}

test "a pasted scene gets its cast on a bare stage, and Undo brings back the old one" {
  tab = open_pillar_scene()
  tab.click("Paste a scene")
  tab.type("Text", "just some prose")
  expect tab.is_disabled("Start blocking")
  tab.type("Text", "NORA\nHide the tree.\n[A door shuts.]\nHELMER\nIs that my lark?\nNORA\nYes!")
  expect tab.texts(css("#speakers-found")) == ["Found 3 lines for Nora and Helmer."]
  tab.click("Start blocking")
  expect tab.texts(css("h1")) == ["Untitled scene"] and current_word(tab) == "Opening places"
  expect tab.texts(css(".token")) == ["Nora", "Helmer"]
  expect tab.count(css(".piece")) == 0 and tab.count(css(".seat")) == 14
  tab.click("Undo")
  expect saved_scene(tab) == pillar_scene()
}

test "a rewrite keeps a move on its word, and asks before dropping one" {
  tab = open_pillar_scene()
  choose(tab, "Edit the text")
  tab.type("Text", "BO: Only me.\nANN: Then come to the window.")
  tab.click("Save the text")
  expect tab.texts(css(".cued:has(.flag) > *")) == ["come", "Bo"]

  choose(tab, "Edit the text")
  tab.type("Text", "BO: Only me.")
  tab.click("Save the text")
  expect tab.is_visible("The new text has no cue for Bo on “come”.")
  tab.click("Keep editing")
  expect tab.value("Text") == "BO: Only me." and saved_scene(tab).script.lines.size == 2
  tab.click("Save the text")
  tab.click("Drop")
  expect tab.count(css(".flag")) == 0 and tab.texts(css(".token")) == ["Bo"]
}

test "Escape doesn't throw away typed text without asking" {
  tab = open_pillar_scene()
  tab.click("Paste a scene")
  tab.type("Text", "NORA: Hide the")
  tab.press("escape")
  tab.click("Keep editing")
  expect tab.value("Text") == "NORA: Hide the"
  tab.click("Cancel")
  tab.click("Discard")
  expect tab.count("Text") == 0 and saved_scene(tab) == pillar_scene()
}

test "a saved file opens again, and any other is turned down" {
  tab = open_pillar_scene()
  choose(tab, "Save to a file")
  tab.add_file("good.json", "application/json", tab.downloads()[0].body)
  tab.add_file("bad.json", "application/json", `{"title": 3}`.bytes)
  choose(tab, "Open the sample")
  tab.type(css("input[type=file]"), "bad.json")
  expect tab.has_text(css(".toasts"), "isn’t a scene")
    and saved_scene(tab) == sample.box_tree_scene()
  tab.type(css("input[type=file]"), "good.json")
  expect saved_scene(tab) == pillar_scene()
}

test "two tabs share the scene, and neither can undo the other's work" {
  first = open_pillar_scene()
  second = open_tab("/")
  first.click("Cut line 1")
  second.click("Cut line 2")
  expect first.count(css(".speech.cut")) == 2 and first.is_disabled("Undo")
}

test "a new scene can keep the furniture" {
  tab = open_pillar_scene()
  tab.click("Paste a scene")
  tab.type("Title", "Act 2")
  tab.type("Text", "NORA: Someone is coming.")
  tab.click("Keep the furniture")
  tab.click("Start blocking")
  expect tab.texts(css("h1")) == ["Act 2"] and tab.texts(css(".piece")) == ["Pillar"]
}
