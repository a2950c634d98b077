// Drawn saves that only delete text.
import sim
import ./drawn_texts { Setting, Term }
import ./fixtures { behind_pillar, blocked_throughout, noted, words_in }
import ./scene { Scene }
import ./script { Line, Pace, PauseSeconds }

type Fate = kept | setting_deleted | word_deleted | both_deleted

// The pace, pause and cut are for the old line that has the same number as the slot.
data Slot {
  setting: Setting,
  fate: Fate,
  is_mended: Bool,
  pace: Pace,
  pause: PauseSeconds,
  is_cut: Bool,
}

fn Slot.keeps_word(self) -> Bool { @fate is :kept | :setting_deleted }

// No two words are alike, so there's no doubt which ones went.
fn text_of(slots: [Slot], is_new: Bool) -> Text {
  var text = "ANN\nwell"
  for number, slot in slots {
    is_by_cut = [number - 1, number + 1].any(at => slots.get(at)?.fate == :both_deleted)
    setting = if is_new and slot.fate is :setting_deleted | :both_deleted {
      Setting.plain
    } else {
      slot.setting
    }

    word = if is_new and not slot.keeps_word() {
      ""
    } else if is_new and slot.is_mended and is_by_cut {
      "Word{number};"
    } else {
      "word{number},"
    }

    text += if word == "" and setting.after != "" {
      ""
    } else {
      setting.before + word + setting.after
    }
  }

  text
}

// This leaves out the names that are read as words when the speech above them is empty.
fn bare_words(line: Line) -> List<Text> {
  line.words.map(word => script.bare(word.text)).filter(word => word is not "old" | "man" | "bo")
}

test "whatever is deleted, each word that's left keeps its move and each part its timing" (
  slots: List<Slot>,
) {
  var before = blocked_throughout(text_of(slots, false), ["Ann"])
  for number, edit line in before.script.lines {
    if slots.get(number) is some(slot) {
      line = Line { ..line, pace: slot.pace, pause: slot.pause, is_cut: slot.is_cut }
    }
  }

  var after = copy before
  lost = after.rewrite(text_of(slots, true))
  left = after.script.lines.flat_map(bare_words)
  expect words_in(after).filter_map(word => word.moves.get("Ann")?.note) == left
  expect lost.map(move => script.bare(move.word))
    == before.script.lines.flat_map(bare_words).filter(word => not left.has(word))

  for line in after.script.lines {
    words = bare_words(line)
    if words.is_empty() { continue }
    parts = before.script.lines.filter(part => bare_words(part).any(word => words.has(word)))
    last = parts[parts.size - 1]
    ends_here = bare_words(last).last_where(word => left.has(word)) == words.last()
    expect line.pace == parts[0].pace and line.is_cut == parts.all(part => part.is_cut)
    expect line.pause == if ends_here { last.pause } else { 0 }
  }
}

type MoveCount = Int where 0 <= it <= 2
data Item { term: Term, moves: MoveCount, is_deleted: Bool, is_mended: Bool }
type Items = List<Item> where it.size <= 9

const opening = Item { term: :ann, moves: 0, is_deleted: false, is_mended: false }

// The ways to write an item, from untouched to fully mended. Its capital can be mended after a cut,
// and its stop before one, even with a name between.
fn spellings(items: [Item], at: Size) -> List<Text> {
  term = items[at].term
  above = items[..at].last_where(it => it.is_deleted or not it.term.is_name)
  below = items[at + 1..].first_where(it => it.is_deleted or not it.term.is_name)
  word = if above?.is_deleted == true { term.mended_word } else { term.word }
  stop = if below?.is_deleted == true { term.mended_stop } else { term.stop }
  [term.word + term.stop, word + term.stop, term.word + stop, word + stop]
}

fn places_left(items: [Item]) -> List<Size> {
  List.filled_by(items.size, at => Size(at)).filter(at => not items[at].is_deleted)
}

fn draft_of(items: [Item]) -> List<Text> {
  places_left(items).map(at => spellings(items, at)[if items[at].is_mended { 3 } else { 0 }])
}

// Tries every way to delete items. For each of the best that give the draft, it returns the notes
// of the moves on each word that's left.
fn best_outcomes(items: [Item]) -> List<List<List<Text>>> {
  draft = draft_of(items)
  var readings = List<((Int, Int), List<List<Text>>)>(), tried = items.list()
  for choice in 0..1 << items.size {
    for at, edit item in tried { item.is_deleted = (choice >> at) % 2 == 1 }
    left = places_left(tried)
    var fits = left.size == draft.size
    for index, at in left { fits = fits and spellings(tried, at).has(draft[index]) }
    if not fits { continue }
    passages = tried.chunks_by(item => item.is_deleted).count(run => run[0].is_deleted)
    notes =
      left.filter(at => not items[at].term.is_name).map(at => List.filled(items[at].moves, "{at}"))
    readings.push(((passages, -notes.sum(it => it.size)), notes))
  }

  best = readings.map(reading => reading.0).min()
  readings.filter(reading => reading.0 == best).map(reading => reading.1)
}

// Each move's note is its item's place.
fn scene_of(items: [Item]) -> Scene {
  var scene = behind_pillar(items.map(item => item.term.word + item.term.stop).join("")), at = 0
  for edit line in scene.script.lines {
    for edit word in line.words {
      while items[at].term.is_name { at += 1 }
      for actor in ["Ann", "Bo"][..items[at].moves] { word.moves[actor] = noted("{at}") }
      at += 1
    }
  }

  scene
}

fn expect_a_best_reading(items: [Item]) {
  var scene = scene_of(items)
  lost = scene.rewrite(draft_of(items).join(""))
  notes = words_in(scene).map(word => word.moves.map((_, move) => move.note))
  expect best_outcomes(items).has(notes)
  expect lost.size + notes.sum(it => it.size)
    == items.filter(it => not it.term.is_name).sum(it => Int(it.moves))
}

test "among repeated words, the fewest passages are taken to have gone" (items: Items) {
  expect_a_best_reading([opening] + items.map(item => Item { ..item, moves: 1 }))
}

test "a passage that could have been any of several is the one that costs the fewest moves" (
  drawn: Items,
) {
  from = Sim.below(drawn.size + 1)
  to = from + Sim.below(drawn.size - from + 1)
  expect_a_best_reading(
    [opening] + List.filled_by(drawn.size, at => Item { ..drawn[at], is_deleted: from <= at < to })
  )
}

test "several cuts that leave one speech keep as many moves as their fewest passages can" (
  items: Items,
) {
  expect_a_best_reading(
    [opening] + items.map(item => Item { ..item, is_deleted: item.is_deleted or item.term.is_name })
  )
}

test "a long cut is found in 2,800 words that repeat" {
  speech = "\nANN: one two three four five six seven eight nine ten"
  var scene = behind_pillar(speech.repeat(280))
  scene.script.lines[69].words[2].moves["Ann"] = noted("before")
  scene.script.lines[100].words[4].moves["Ann"] = noted("within")
  scene.script.lines[210].words[7].moves["Ann"] = noted("after")
  lost = scene.rewrite("{speech.repeat(69)}\nANN: one two three eight nine ten{speech.repeat(69)}")
  expect lost.map(move => move.word) == ["five"]
  expect scene.script.lines[69].words.map(word => word.moves.size) == [0, 0, 1, 1, 0, 0]
}
