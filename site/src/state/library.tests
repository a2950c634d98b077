import test_tabs { BrowserTab, css, open_tab }
import ../helpers {
  choose, click_word, cue_words, current_word, open_pillar_scene, open_scene, pick, saved_scene,
  saves_text,
}
import ../rules/fixtures { behind_pillar, blocked, pillar_scene }

with test_tabs

test "a pasted scene gets its cast on a bare stage, and Undo brings back the old one" {
  tab = open_pillar_scene()
  tab.click("Paste a scene")
  tab.type("Text", "just some prose")
  expect tab.is_disabled("Start blocking")
  tab.type("Text", "NORA\nHide the tree.\n[A door shuts.]\nHELMER\nIs that my lark?\nNORA\nYes!")
  expect tab.texts(css("#speakers-found")) == ["Found 3 lines for Nora and Helmer."]
  tab.click("Start blocking")
  tab.click("Just replace it")
  expect tab.texts(css("h1")) == ["Untitled scene"] and current_word(tab) == "Opening places"
  expect tab.texts(css(".token")) == ["Nora", "Helmer"]
  expect tab.count(css(".piece")) == 0 and tab.count(css(".seat")) == 14
  tab.click("Undo")
  expect saved_scene(tab) == pillar_scene()
}

test "short speeches beside their names go to the right actors" {
  gap = each("  ", "\t")
  tab = open_pillar_scene()
  tab.click("Paste a scene")
  tab.type(
    "Text",
    "BARNARDO{gap}Who's there?\nFRANCISCO\nNay, answer me.\nBARNARDO{gap}Long live the King!",
  )
  tab.click("Start blocking")
  tab.click("Just replace it")
  expect tab.texts(css(".speech h3")) == ["Barnardo", "Francisco", "Barnardo"]
  expect tab.texts(css(".token")) == ["Barnardo", "Francisco"]
  expect tab.screen().contains(" of 9 words.")
}

test "the forms that are read stay in view while a text is pasted or edited" {
  forms: List<Text> = [
    "NAME: and the speech",
    "NAME. and the speech",
    "NAME, then a tab or two or more spaces, and the speech",
    "NAME on a row of its own, with the speech below",
  ]
  tab = open_pillar_scene()
  tab.click(each("Paste a scene", "Edit text"))
  expect tab.texts(css("#forms li")) == forms
  tab.type("Text", "NORA: Hide the tree.")
  expect tab.is_visible("Found 1 line for Nora.") and tab.texts(css("#forms li")) == forms
}

test "a rewrite keeps a move on its word, and asks before dropping one" {
  tab = open_pillar_scene()
  choose(tab, "Edit the text")
  tab.type("Text", "BO: Only me.\nANN: Then come to the window.")
  tab.click("Save the text")
  expect tab.texts(css(".cued:has(.flag) > *")) == ["come", "Bo"]

  choose(tab, "Edit the text")
  tab.type("Text", "BO: Only me.")
  tab.click("Save the text")
  expect tab.is_visible("The new text has no cue for Bo on “come”.")
  tab.click("Keep editing")
  expect tab.value("Text") == "BO: Only me." and saved_scene(tab).script.lines.size == 2
  tab.click("Save the text")
  tab.click("Drop")
  expect tab.count(css(".flag")) == 0 and tab.texts(css(".token")) == ["Bo"]
}

test "a move that another tab adds while the page is asking isn't dropped unasked" {
  first = open_pillar_scene()
  expect not saves_text(first, "ANN: Who is there?\nBO: Only me.")
  expect first.is_visible("The new text has no cue for Bo on “Come”.")

  second = open_tab("/")
  click_word(second, "window.")
  pick(second, "Ann")
  second.press("shift+left")

  first.click("Drop")
  expect cue_words(second) == ["Come", "window."]
  expect first.is_visible("The new text has no cue for Bo on “Come” and Ann on “window.”.")
  first.click("Drop")
  expect cue_words(second) == [] and saved_scene(first).script.lines.size == 2
}

test "another tab's move on a word that stays is kept, with no second question" {
  first = open_pillar_scene()
  expect not saves_text(first, "ANN: Who is there?\nBO: Only me.")

  second = open_tab("/")
  click_word(second, "Only")
  pick(second, "Ann")
  second.press("shift+left")

  first.click("Drop")
  expect cue_words(first) == ["Only"] and cue_words(second) == ["Only"]
}

test "an editor that was left open doesn't wipe out another tab's new speech" {
  first = open_pillar_scene()
  first.click("Edit text")
  expect saves_text(open_tab("/"), fixtures.pillar_source + "\nCY: Wait for me.")
  first.type("Text", fixtures.pillar_source.replace("Who", "Ho, who"))
  first.click("Save the text")
  expect saved_scene(first).source.contains("Wait for me.")
}

type Elsewhere = new_speech | new_title | other_scene

fn Elsewhere.make(self, tab: BrowserTab) {
  match self {
    :new_speech => expect saves_text(tab, fixtures.pillar_source + "\nCY: Wait for me.")
    :new_title => {
      tab.click("Edit text")
      tab.type("Title", "Act 2")
      tab.click("Save the text")
    }
    :other_scene => {
      choose(tab, "Open the sample")
      tab.click("Just replace it")
    }
  }
}

test "whatever another tab writes, and whenever, it's only replaced if the director says so" {
  set_time_limit(120s)
  (change, is_asking) = (each(Elsewhere.all), each(false, true))
  draft = "ANN: Who is there?\nBO: Only me."
  first = open_pillar_scene()
  first.click("Edit text")
  first.type("Text", draft)
  if is_asking { first.click("Save the text") }

  second = open_tab("/")
  change.make(second)
  theirs = saved_scene(second)
  first.click(if is_asking { "Drop" } else { "Save the text" })
  expect first.is_visible("Replace another tab’s changes?")
  first.click("Keep editing")
  expect saved_scene(first) == theirs and first.value("Text") == draft

  first.click("Save the text")
  first.click("Replace")
  first.click("Drop")
  expect saved_scene(first).source == draft and saved_scene(first).title == "The pillar"
  first.click("Undo")
  expect saved_scene(first) == theirs
}

test "deleting a direction's row and putting it back keeps the moves around it" {
  source = "BO: Well?\nANN: I have waited all night for you.\n[She sits.]\nCome to the window."
  tab = open_scene(blocked(source, "Bo", [(1, 4), (3, 3)]))
  expect saves_text(tab, source.replace("[She sits.]\n", ""))
  expect cue_words(tab) == ["night", "window."]

  click_word(tab, "night")
  tab.type("Pace", "Slow pace")
  tab.type("Pause after", "Then 2 s pause")
  expect saves_text(tab, source)
  expect cue_words(tab) == ["night", "window."]
  expect saved_scene(tab).script.lines.map(line => (line.pace.name, line.pause))
    == [("natural", 0), ("slow", 0), ("natural", 0), ("slow", 2)]
}

test "correcting a name that was missed keeps the moves after it" {
  source = "BO\nSpeak, if you can: what are you there?\nFirst Witch\nAll hail!"
  tab = open_scene(blocked(source, "Bo", [(0, 11)]))
  expect tab.texts(css(".speech h3")) == ["Bo"]
  expect saves_text(tab, source.replace("First Witch", "FIRST WITCH"))
  expect cue_words(tab) == ["hail!"] and tab.texts(css(".speech:has(.flag) h3")) == ["First Witch"]
}

test "Escape doesn't throw away typed text without asking" {
  tab = open_pillar_scene()
  tab.click("Paste a scene")
  tab.type("Text", "NORA: Hide the")
  tab.press("escape")
  tab.click("Keep editing")
  expect tab.value("Text") == "NORA: Hide the"
  tab.click("Cancel")
  tab.click("Discard")
  expect tab.count("Text") == 0 and saved_scene(tab) == pillar_scene()
}

test "a reload doesn't throw away a pasted text without asking" {
  tab = open_pillar_scene()
  tab.click("Paste a scene")
  tab.type("Text", "NORA: Hide the tree.")
  tab.reload()
  expect tab.browser_messages() == ["Leave site?"]
}

test "a saved file opens again, and any other is turned down" {
  tab = open_pillar_scene()
  choose(tab, "Save to a file")
  tab.add_file("good.json", "application/json", tab.downloads()[0].body)
  tab.add_file("bad.json", "application/json", `{"title": 3}`.bytes)
  choose(tab, "Open the sample")
  tab.click("Just replace it")
  tab.type(css("input[type=file]"), "bad.json")
  expect tab.has_text(css(".toasts"), "isn’t a scene")
    and saved_scene(tab) == sample.box_tree_scene()
  tab.type(css("input[type=file]"), "good.json")
  expect saved_scene(tab) == pillar_scene()
}

test "two tabs share the scene, and neither can undo the other's work" {
  first = open_pillar_scene()
  second = open_tab("/")
  first.click("Cut line 1")
  second.click("Cut line 2")
  expect first.count(css(".speech.cut")) == 2 and first.is_disabled("Undo")
}

test "a new scene can keep the furniture" {
  tab = open_pillar_scene()
  tab.click("Paste a scene")
  tab.type("Title", "Act 2")
  tab.type("Text", "NORA: Someone is coming.")
  tab.click("Keep the furniture")
  tab.click("Start blocking")
  tab.click("Just replace it")
  expect tab.texts(css("h1")) == ["Act 2"] and tab.texts(css(".piece")) == ["Pillar"]
}
