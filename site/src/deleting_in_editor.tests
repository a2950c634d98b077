// Cuts that are made by deleting text in the editor.
import test_tabs { BrowserTab, css }
import ./helpers { cue_words, current_word, open_scene, saved_scene, saves_text }
import ./rules/fixtures { blocked, words_in }

with test_tabs

const supper = """
  LADY: He has almost supp'd: why have you left the chamber?
  MACBETH: Hath he ask'd for me?
  LADY: Know you not he has?
  """

fn notes(tab: BrowserTab) -> List<Text> {
  words_in(saved_scene(tab)).flat_map(word => word.moves.map((_, move) => move.note))
}

test "a cut from the middle of one speech into another keeps the moves on both sides" {
  tab = open_scene(blocked(supper, "Bo", [(0, 3), (2, 0)]))
  expect saves_text(tab, "LADY: He has almost supp'd: Know you not he has?")
  expect cue_words(tab) == ["supp'd:", "Know"] and notes(tab) == cue_words(tab)
}

test "a cut with mended ends asks about just the move whose word went" {
  scene = blocked(supper, "Bo", [(0, 3), (0, 9), (2, 0)])
  tab = open_scene(scene)
  expect not saves_text(tab, "LADY: He has almost supp'd; know you not he has?")
  expect tab.is_visible("The new text has no cue for Bo on “chamber?”.")
  tab.click("Keep editing")
  expect saved_scene(tab) == scene
  tab.click("Save the text")
  tab.click("Drop")
  expect cue_words(tab) == ["supp'd;", "know"] and notes(tab) == ["supp'd:", "Know"]
}

test "a deleted word's move isn't put on a like word before the cut" {
  source = """
    MACBETH: Hath he ask'd for me?
    LADY: Know you not he has?
    MACBETH: He hath honour'd me of late; and I have bought golden opinions.
    """
  tab = open_scene(blocked(source, "Bo", [(2, 3), (2, 10)]))
  expect not saves_text(tab, "MACBETH: Hath he ask'd for me? and I have bought golden opinions.")
  expect tab.is_visible("The new text has no cue for Bo on “me”.")
  tab.click("Drop")
  expect cue_words(tab) == ["golden"] and notes(tab) == ["golden"]
}

test "a speech that a cut joins has its first part's pace and its last part's pause" {
  source = "BO: Well?\nANN: I have waited all night for you. It was cold.\n[She sits.]\nCome to the window."
  var scene = blocked(source, "Bo", [(1, 2), (3, 3)])
  scene.script.retime(1, :pace(:slow))
  scene.script.retime(1, :pause(1))
  scene.script.retime(3, :pace(:brisk))
  scene.script.retime(3, :pause(2))
  tab = open_scene(scene)
  expect saves_text(tab, source.replace(" It was cold.\n[She sits.]", ""))
  expect cue_words(tab) == ["waited", "window."]
  expect saved_scene(tab).script.lines.map(line => (line.pace.name, line.pause))
    == [("natural", 0), ("slow", 2)]
  tab.type("Playhead", "6850")
  expect current_word(tab) == "the"
  tab.type("Playhead", "6900")
  expect current_word(tab) == "window."
}

test "an actor whose words a cut gives to another keeps his moves" {
  tab = open_scene(blocked("ANN: Come in. It is cold.\nBO: I know. Shut the door.", "Bo", [
    (0, 0), (1, 4),
  ]))
  expect saves_text(tab, "ANN: Come in. Shut the door.")
  expect tab.texts(css(".token")) == ["Ann", "Bo"]
  tab.click("Cue sheets")
  expect tab.texts(css(".actor-1 .cue")) == ["Ann: Come", "Ann: Come in. Shut the door."]
}

test "two cuts in one save keep their moves, and one Undo takes both back" {
  source = """
    ANN: Come in. It is cold.
    BO: I know.
    ANN: Shut the door.
    BO: Where is the key? I had it.
    ANN: Look again.
    BO: Here it is.
    """
  scene = blocked(source, "Bo", [(0, 0), (2, 2), (3, 3), (5, 0)])
  tab = open_scene(scene)
  expect saves_text(tab, "ANN: Come in. Shut the door.\nBO: Where is the key? Here it is.")
  expect cue_words(tab) == ["Come", "door.", "key?", "Here"] and notes(tab) == cue_words(tab)
  tab.click("Undo")
  expect saved_scene(tab) == scene and tab.count(css(".speech")) == 6
}

const errands = "ANN: Go to the door and then go to the window."

test "if either of two like words could be the one that's left, it's the one with a move" {
  tab = open_scene(blocked(errands, "Bo", [(0, each(2, 8))]))
  expect saves_text(tab, "ANN: Go to the window.") and cue_words(tab) == ["the"]
}

test "if both like words have a move, the page asks about one" {
  tab = open_scene(blocked(errands, "Bo", [(0, 2), (0, 8)]))
  expect not saves_text(tab, "ANN: Go to the window.") and tab.is_visible("Drop 1 move?")
  tab.click("Drop")
  expect cue_words(tab) == ["the"]
}
