import ./ground { Spot }
import ./reading { read_script }
import ./script { Cue, Line, Move, Pace, PauseSeconds }

// Revises a scene in which a star marks each word that has a move, and returns it marked that way.
fn revised(marked: Str, draft: Str) -> (Text, List<Text>) {
  var before = read_script(marked)
  for edit line in before.lines {
    for edit word in line.words {
      if word.text.has('*') { word.moves["Ann"] = Move { to: Spot { x: 0, y: 0 } } }
      word.text = word.text.replace("*", "")
    }
  }

  revision = revise(before, marked.replace("*", ""), draft)
  rows = revision.script.lines.map(line => {
    words = line.words.map(word => word.text + "*".repeat(word.moves.size))
    line.speaker.map(name => "{name}: {words.join(" ")}") else words.join(" ")
  })

  (rows.join("\n"), revision.lost.map(move => move.word))
}

fn keeps(marked: Str, marked_draft: Str) -> Bool {
  (text, lost) = revised(marked, marked_draft.replace("*", ""))
  text == marked_draft and lost.is_empty()
}

expect keeps("A: Go to the door\nB: Shut the* door", "B: Shut the* door")
expect keeps("B: Shut the door*", "A: The door\nB: Oh, do shut that DOOR!*")
expect keeps("A: Yes\nB: Well\nA: Yes*\nB: Good", "A: Yes*\nB: Good")
expect keeps("A: Yes*\nB: Well\nA: Yes\nB: Good", "A: Yes*\nB: Good")
expect keeps("A: Never, never, never,* never", "A: Never, never,* never")
expect keeps("A: One*\nB: Two*\nA: Three*", "A: Three*\nA: One*\nB: Two*")
expect keeps("A: Come here*", "C: Come here*")
expect keeps("Bo: Yes\nCy: O* Bo, come*", "Bo: Yes\nCy: O* Cy, come*")

test "a move whose word has gone is reported, and isn't put on the same word in another line" {
  (text, lost) = revised("A: Go to the door*\nB: Shut the door now*", "B: Shut the door")
  expect text == "B: Shut the door" and lost == ["door", "now"]
}

test "a line keeps its pace, its pause and its cut" {
  var before = read_script("A: One two")
  for change in [script.Retiming.cut, :pace(:slow), :pause(3)] { before.retime(0, change) }
  lines = revise(before, "A: One two", "B: New\nA: One two three").script.lines
  expect lines.map(line => (line.is_cut, line.pace.name, line.pause))
    == [(false, "natural", 0), (true, "slow", 3)]
}

type Saying = yes | no | yes_no | no_no_yes

test "a move stays on its word whichever earlier lines are deleted" (
  earlier: List<(Saying, Bool)>,
) {
  var before = "", after = ""
  for (saying, is_kept) in earlier {
    row = "A: {saying.name.replace("_", " ")}\n"
    before += row
    if is_kept { after += row }
  }

  expect keeps(before + "A: yes no*", after + "A: yes no*")
}

test "a speech can be split or joined in many ways" {
  (one, other) = each(
    ("A: Go to* the* door*", "A: Go to*\n[She goes to the door]\nA: the* door*"),
    ("A: Stay. No.* Never*", "A: Stay.\nB: No.\nA: No.* Never*"),
    ("A: Stay,* and* sit.*", "A: Stay—*\nB: Why?\nA: And* sit.*"),
    ("A: Stay* [She* sits.] here*", "A: Stay*\n[She* sits.]\nA: here*"),
    ("A: One* two*\n[She sits* down.]\nA: three*", "A: One*\n[She sits* down.]\nA: two* three*"),
    ("A: No* No\nA: No", "A: No*\nA: No\nA: No"),
    ("A: Who?* Ber. (off stage) He.*", "A: Who?*\nBarnardo: He.*"),
    ("A: Who?\n[Thunder]\nA: 1 Witch Hail!*", "A: Who?\n[Thunder]\nFirst Witch: Hail!*"),
    ("A: Who?* Bo Me.* Cy\n[Off]\nA: And me.*", "A: Who?*\nBo: Me.*\n[Off]\nCy: And me.*"),
  )
  expect keeps(one, other) and keeps(other, one)
}

test "other lines can be deleted, reworded and moved in the same edit as a join" {
  expect keeps(
    "B: Well?*\nB: Cut me\nA: I wait*\n[She sits.]\nA: Come here*\nB: Shut the door*",
    "A: I wait* Come here*\nB: Shut that door*\nB: Well?*",
  )
}

test "a move is still reported if its word went in a split or a join" {
  expect revised("A: Go to\n[to the* door]\nA: the door*", "A: Go to the door")
    == ("A: Go to the door*", ["the"])
  expect revised("A: Who? Old Man* Man* of Kent", "A: Who?\nOLD MAN: Man of Kent")
    == ("A: Who?\nOld Man: Man* of Kent", ["Man"])
}

test "a direction that's put in or deleted isn't taken for a like one nearby" {
  (one, other) = each(
    ("A: One two\n[A* pause]", "A: One\n[A pause]\nA: two\n[A* pause]"),
    ("[A* pause]\nA: One two", "[A* pause]\nA: One\n[A pause]\nA: two"),
  )
  expect keeps(one, other) and keeps(other, one)
  expect revised("A: One\n[A* pause]\ntwo\n[A pause]", "A: One two\n[A pause]")
    == ("A: One two\n[A pause]", ["[A"])
}

test "a trimmed line isn't taken for a split, though its neighbor has the words that went" {
  expect revised("A: Go. Now.*\nB: Now.\nA: End", "A: Go.\nB: Now.")
    == ("A: Go.\nB: Now.", ["Now."])
  expect revised("B: So\nA: Now.\nB: Now.* Go.", "A: Now.\nB: Go.") == ("A: Now.\nB: Go.", ["Now."])
}

test "a cut's ends can be mended in many ways" {
  draft = each(
    "A: Come* in;* shut* the door.*",
    "A: Come* in* — shut* the door.*",
    "A: Come* in…* “Shut* the door.*",
    "A: Come* in.*\nB: Shut* the door.*",
    "A: Come* in.*\n[She sits.]\nA: Shut* the door.*",
  )
  source = "A: Come* in,* it is cold.\n[She sits.]\nA: Well?\nB: I know, shut* the door.*"
  expect keeps(source, draft)
}

expect keeps("A: I said “go* now, or\nB: stay here”* to him", "A: I said go* here* to him")
expect keeps("A: Go* now\nB: (and truly)* stay", "A: Go.* Truly,* stay")
expect keeps("A: Go* —* now\nB: or — stay*", "A: Go* —* stay*")

expect revised("ANN. Go\nBO. stay*\nCY. Oh, sit*", "ANN.\nBO. Stay sit")
  == ("Ann: BO. Stay* sit*", [])

expect revised("ANN: Go* on\nCY: now*\nBO  No (sits, sighs)", "ANN: Go now\nBO  (Sits)")
  == ("Ann: Go* now*", [])

expect keeps("A: Come now, Bo.*\nBO: Yes", "A: Come, Bo.* Yes")

test "a dash that makes one word of two keeps their moves, unless they're the same actor's" {
  expect revised("A: Come in now.\nB: Oh, shut* it.*", "A: Come in—shut it.")
    == ("A: Come in—shut* it.*", [])
  expect revised("A: Come in* now.\nB: Oh, shut* it.", "A: Come in—shut it.")
    == ("A: Come in—shut* it.", ["shut"])
}

test "a cut can end at a dash within a word, and only that word's move is reported" {
  expect revised("A: Come* in—it* is cold.\nB: Oh—shut it.*", "A: Come in. Shut it.")
    == ("A: Come* in. Shut it.*", ["in—it"])
}

test "like words are told apart by punctuation that isn't where a cut's ends meet" {
  expect revised("A: Ask for me?\nB: He knows me.*\nA: So.", "A: Ask for me?\nA: So.")
    == ("A: Ask for me?\nA: So.", ["me."])
  expect keeps("A: Go to the door and then go* to bed.", "A: Go* to bed.")
}

test "a speaker's name counts as text only where it's written" {
  expect revised("A: Go* on.\nB: Go on. Now.", "B: Go on. Now.") == ("B: Go on. Now.", ["Go"])
  expect revised("A: Go* on.\nB: No.\n[He sits.]\nNot yet.*", "A: Go\n[He sits.]\nNot yet.")
    == ("A: Go*\n[He sits.]\nA: Not yet.*", [])
}

test "a deleted speech gives no timing to one that begins with the same word" {
  source = "A: I went.\nB: Why?\nA: I forget."
  var before = read_script(source)
  before.retime(0, :pace(:slow))
  expect revise(before, source, "A: I forget.").script.lines == before.lines[2..]
}

test "a word that's changed away from any cut makes it a best match" {
  expect keeps("B: So\nB: Well?\nA: Yes.\nA: Yes!*", "B: Well?\nA: Yes!*\nA: Yes.")
}

test "a join and a split keep their moves, though deleting could give the same text" {
  expect keeps("A: Go.\nB: No.\nA: No.* Stay.", "A: Go. No.*\nA: Stay.")
  expect revised(
    "A: Go.\nC: No.\nA: No.* Stay.\nB: Here.\n[Off]\nNow.",
    "A: Go. No.\nA: Stay. Here.\n[Off]\nNow.",
  ) == ("A: Go. No.*\nA: Stay. Here.\n[Off]\nA: Now.", [])
  expect revised("ANN: Go.\nOLD MAN\nNo.*\nCY: No. Why?\nANN: Stay.", "ANN: Go. Old Man No. Stay.")
    == ("Ann: Go. Old Man No.* Stay.", [])
}

test "a cut isn't taken for a split just because a later speech has the words that went" {
  expect revised("A: Come. Shut it.*\nB: Shut it now.", "A: Come.\nB: Shut it.")
    == ("A: Come.\nB: Shut it.", ["it."])
}

test "an addition's ends can be mended in many ways" {
  draft = each(
    "A: Come* in;* it is cold, so shut* the door.*",
    "A: Come* in* — quick — shut* the door.*",
    "A: Come* in,* man.\nB: Why?\nA: I said “shut* the door.”*",
    "A: Oh—come* in—do.* Shut* the door.*\nB: Come in. Shut it.",
    "A: Come* in.*\n[Shut* the door.]*",
  )
  expect keeps("A: Come* in.* Shut* the door.*", draft)
}

test "where an addition could be in several places, the likeliest is taken" {
  (marked, draft) = each(
    ("A: Stop. I* will go.", "A: Stop. I will not argue. I* will go."),
    ("A: I will go.*", "A: I will go.* You may go."),
    ("A: [Aside] I* will go.", "A: [Aside] I will not. I* will go."),
    ("A: Ask* Mr. Brown.", "A: Ask Mr. Green. Ask* Mr. Brown."),
    ("A: Stop; I* will go.", "A: Stop; I will not argue; I* will go."),
    ("A: I will go,* now.", "A: I will go,* and you go, now."),
    ("A: Go.*", "A: Go,* now.\nB: Go."),
    ("A: Yes.* Go.", "A: Yes. Wait.\nB: Why?\nA: Yes.* Go."),
  )
  expect keeps(marked, draft)
}

test "an addition isn't read in a way that would cost a move, even to save a passage" {
  (marked, draft) = each(
    ("A: Come —* now", "A: Come in —* right now"),
    ("A: Come to-day* then", "A: Come to me to-day* or any day then"),
    ("A: Go—* go* on", "A: Go—go on. Go—* go* right on"),
  )
  expect keeps(marked, draft)
}

expect keeps("A: Too late—and* cold*", "A: Too late—far* too late for that—and cold*")

test "a split and a join keep their moves, though adding could give the same text" {
  expect keeps("A: Go. No.*\nA: Stay.", "A: Go.\nB: No.\nA: No.* Stay.")
}

type Divider = direction | same_name | other_name | interruption

fn Divider.text(self, number: Int) -> Text {
  match self {
    :direction => "\n[no]\n"
    :same_name => "\nANN: "
    :other_name => "\nBO: "
    :interruption => "\nCY: no {number}\nANN: "
  }
}

// What's just before a word, in the old text and the new.
type Seam =
  | untouched
  | kept(Divider)
  | split(Divider)
  | joined(Divider)
  | name_corrected
  | name_spoiled

// If the word begins a line of the old text, that line gets this pace, pause and cut.
data Slot { seam: Seam, is_yes: Bool, pace: Pace, pause: PauseSeconds, is_cut: Bool }

// There are only two words, which the directions and interruptions echo, so that it's easy to take
// one for another.
fn text_of(slots: [Slot], is_new: Bool) -> Text {
  var text = "ANN:"
  for number, slot in slots {
    text += match slot.seam {
      _ if number == 0 => " "
      :untouched => " "
      :name_corrected => if is_new { "\nFIRST WITCH\n" } else { "\nFirst Witch\n" }
      :name_spoiled => if is_new { "\nOld Man\n" } else { "\nOLD MAN\n" }
      :kept(divider) => divider.text(number)
      :split(divider) => if is_new { divider.text(number) } else { " " }
      :joined(divider) => if is_new { " " } else { divider.text(number) }
    }

    text += if slot.is_yes { "yes" } else { "no" }
  }

  text
}

// Where each slot's word is.
fn cues_in(script: Script) -> List<Cue> {
  var cues = List<Cue>()
  for number, line in script.lines {
    for index, word in line.words {
      if line.speaker != "Cy" and word.text is "yes" | "no" {
        cues.push(Cue { line: number, word: index })
      }
    }
  }

  cues
}

test "however speeches are split and joined, each word keeps its move and each part its timing" (
  slots: List<Slot>,
) {
  var before = read_script(text_of(slots, false))
  old_cues = cues_in(before)
  for number, cue in old_cues {
    before.tie(cue, "Ann", Move { to: Spot { x: 0, y: 0 }, note: "{number}" })
    if cue.word == 0 {
      edit line = before.lines[cue.line]
      slot = slots[number]
      line = Line { ..line, pace: slot.pace, pause: slot.pause, is_cut: slot.is_cut }
    }
  }

  Revision { script: after, lost } = revise(before, text_of(slots, false), text_of(slots, true))
  new_cues = cues_in(after)
  expect lost == []
  expect new_cues.map(cue => after.move_on(cue, "Ann")?.note)
    == List.filled_by(slots.size, number => some("{number}"))

  numbers = List.filled_by(slots.size, number => number)
  for speech in numbers.chunks_by(number => new_cues[number].line) {
    (first, last) = (speech[0], speech[speech.size - 1])
    line = after.lines[new_cues[first].line]
    was_last = old_cues.get(last + 1)?.line != old_cues[last].line
    expect line.pace == before.lines[old_cues[first].line].pace
    expect line.pause == if was_last { before.lines[old_cues[last].line].pause } else { 0 }
    expect line.is_cut == speech.all(number => before.lines[old_cues[number].line].is_cut)
  }
}
