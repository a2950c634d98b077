// Text that's added in the editor.
import test_tabs { css }
import ./helpers { cue_times, cue_words, open_scene, saved_scene, saves_text }
import ./rules/fixtures { blocked }
import ./rules/ground { Spot }
import ./rules/performance { Performance }
import ./rules/scene { Scene }
import ./rules/script { Cue, Move }

with test_tabs

fn cues_of(scene: Scene) -> List<(Size, Size)> {
  Performance(scene).tracks.flat_map(track => track.walks.map(it => (it.cue.line, it.cue.word)))
}

test "a sentence that's put in front of a cue doesn't take its move" {
  (added, start) = each(("No, I am too tired to argue.", 3800), ("I will not argue.", 2600))
  tab = open_scene(blocked("ANN: I will go.\nBO: Yes.", "Ann", [(0, 0)]))
  expect saves_text(tab, "ANN: {added} I will go.\nBO: Yes.") and cue_words(tab) == ["I"]
  expect Performance(saved_scene(tab)).tracks[0].walks.map(walk => walk.start) == [start]
}

test "a cut that's put back splits a speech, which keeps its moves and its timing" {
  var scene = blocked("LADY: Know you not he has? Hath it slept since?", "Lady", [])
  first = Move { to: Spot { x: 100, y: 50 }, gait: :hurry, note: "To him" }
  second = Move { to: Spot { x: -50, y: 0 }, gait: :creep, note: "Away", on_word: :arrive }
  scene.script.tie(Cue { line: 0, word: 1 }, "Lady", first)
  scene.script.tie(Cue { line: 0, word: 7 }, "Lady", second)
  scene.script.retime(0, :pace(:slow))
  scene.script.retime(0, :pause(2))
  restored = """
    LADY: Know you not he has?
    MACBETH: We will proceed no further in this business.
    LADY: Was the hope drunk wherein you dress'd yourself? Hath it slept since?
    """
  tab = open_scene(scene)
  expect saves_text(tab, restored) and cue_words(tab) == ["you", "slept"]
  saved = saved_scene(tab).script
  expect saved.move_on(Cue { line: 0, word: 1 }, "Lady") == first
  expect saved.move_on(Cue { line: 2, word: 10 }, "Lady") == second
  expect saved.lines.map(line => (line.pace.name, line.pause))
    == [("slow", 0), ("natural", 0), ("slow", 2)]
  tab.click("Undo")
  expect saved_scene(tab) == scene and tab.count(css(".speech")) == 1
}

test "two additions in one save keep their moves, though their neighbors are mended" {
  source = "ANN: Go to the door.\nBO: Yes.\nANN: Shut it."
  tab = open_scene(blocked(source, "Ann", [(0, 0), (0, 3), (2, 1)]))
  draft = "ANN: Go to the door, and go quietly.\nBO: Yes.\nANN: Is it open? Then shut it."
  expect saves_text(tab, draft) and cue_words(tab) == ["Go", "door,", "it."]
  expect cues_of(saved_scene(tab)) == [(0, 0), (0, 3), (2, 5)]
}

test "a cut speech that's split and added to stays cut, and the speech between its parts isn't" {
  tab = open_scene(blocked("ANN: Who is there?\nBO: Only me. Open up.\nANN: Come in.", "Ann", [
    (2, 0),
  ]))
  tab.click("Cut line 2")
  draft = "ANN: Who is there?\nBO: Only me.\nANN: Who?\nBO: Open up, please.\nANN: Come in."
  expect saves_text(tab, draft) and tab.texts(css(".speech.cut h3")) == ["Bo", "Bo"]
  expect cue_words(tab) == ["Come"] and cue_times(tab) == [2600]
}
