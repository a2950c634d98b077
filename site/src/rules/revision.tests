import ./ground { Spot }
import ./reading { read_script }
import ./script { Move }

// Revises a scene in which a star marks each word that has a move, and returns it marked that way.
fn revised(marked: Str, draft: Str) -> (Text, List<Text>) {
  var before = read_script(marked)
  for edit line in before.lines {
    for edit word in line.words {
      if word.text.has('*') { word.moves["Ann"] = Move { to: Spot { x: 0, y: 0 } } }
      word.text = word.text.replace("*", "")
    }
  }

  revision = revise(before, read_script(draft))
  rows = revision.script.lines.map(line => {
    words = line.words.map(word => word.text + "*".repeat(word.moves.size))
    "{line.speaker else ""}: {words.join(" ")}"
  })

  (rows.join("\n"), revision.lost.map(move => move.word))
}

fn keeps(marked: Str, marked_draft: Str) -> Bool {
  (text, lost) = revised(marked, marked_draft.replace("*", ""))
  text == marked_draft and lost.is_empty()
}

expect keeps("A: Go to the door\nB: Shut the* door", "B: Shut the* door")
expect keeps("B: Shut the door*", "A: The door\nB: Oh, do shut that DOOR!*")
expect keeps("A: Yes\nB: Well\nA: Yes*\nB: Good", "A: Yes*\nB: Good")
expect keeps("A: Yes*\nB: Well\nA: Yes\nB: Good", "A: Yes*\nB: Good")
expect keeps("A: Never, never, never,* never", "A: Never, never,* never")
expect keeps("A: One*\nB: Two*\nA: Three*", "A: Three*\nA: One*\nB: Two*")
expect keeps("A: Come here*", "C: Come here*")

test "a move whose word has gone is reported, and isn't put on the same word in another line" {
  (text, lost) = revised("A: Go to the door*\nB: Shut the door now*", "B: Shut the door")
  expect text == "B: Shut the door" and lost == ["door", "now"]
}

test "a line keeps its pace, its pause and its cut" {
  var before = read_script("A: One two")
  for change in [script.Retiming.cut, :pace(:slow), :pause(3)] { before.retime(0, change) }
  lines = revise(before, read_script("B: New\nA: One two three")).script.lines
  expect lines.map(line => (line.is_cut, line.pace.name, line.pause))
    == [(false, "natural", 0), (true, "slow", 3)]
}

type Saying = yes | no | yes_no | no_no_yes

test "a move stays on its word whichever earlier lines are deleted" (
  earlier: List<(Saying, Bool)>,
) {
  var before = "", after = ""
  for (saying, is_kept) in earlier {
    row = "A: {saying.name.replace("_", " ")}\n"
    before += row
    if is_kept { after += row }
  }

  expect keeps(before + "A: yes no*", after + "A: yes no*")
}
