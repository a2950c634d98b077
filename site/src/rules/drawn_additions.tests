// Drawn saves that only add text.
import sim
import ./drawn_texts { Setting, Term }
import ./fixtures { behind_pillar, blocked_throughout, noted, words_in }
import ./script { Line, Pace, PauseSeconds, bare }

type Origin = was_there | setting_added | both_added

// The pace, pause and cut are for the old line that has the same number as the slot.
data Slot {
  setting: Setting,
  origin: Origin,
  is_mended: Bool,
  pace: Pace,
  pause: PauseSeconds,
  is_cut: Bool,
}

// No two words are alike, so there's no doubt which ones are new.
fn text_of(slots: [Slot], is_new: Bool) -> Text {
  var text = "ANN\nwell"
  for number, slot in slots {
    if not is_new and slot.origin == :both_added { continue }
    setting = if is_new or slot.origin == :was_there { slot.setting } else { Setting.plain }
    is_by_addition = [number - 1, number + 1].any(at => slots.get(at)?.origin == :both_added)
    is_mended = is_new and slot.is_mended and is_by_addition
    word = if is_mended { "Word{number};" } else { "word{number}," }
    text += setting.before + word + setting.after
  }

  text
}

fn bare_words(line: Line) -> List<Text> { line.words.map(word => bare(word.text)) }

test "whatever is added, each old word keeps its move and each part its timing" (
  slots: List<Slot>,
) {
  var before = blocked_throughout(text_of(slots, false), ["Ann"])
  for number, edit line in before.script.lines {
    if slots.get(number) is some(slot) {
      line = Line { ..line, pace: slot.pace, pause: slot.pause, is_cut: slot.is_cut }
    }
  }

  var after = copy before
  expect after.rewrite(text_of(slots, true)) == []
  had = before.script.lines.flat_map(bare_words)
  expect words_in(after).map(word => word.moves.get("Ann")?.note)
    == after.script.lines.flat_map(bare_words).map(word => had.first_where(it => it == word))

  for line in after.script.lines {
    words = bare_words(line).filter(word => had.has(word))
    parts = before.script.lines.filter(part => bare_words(part).any(word => words.has(word)))
    last = parts.last() else {
      expect (line.pace, line.pause, line.is_cut) == (Pace.natural, 0, false)
      continue
    }

    expect line.pace == parts[0].pace and line.is_cut == parts.all(part => part.is_cut)
    expect line.pause == if bare_words(last).last() == words.last() { last.pause } else { 0 }
  }
}

data Item { term: Term, is_added: Bool, is_mended: Bool }
type Items = List<Item> where it.size <= 9

const opening = Item { term: :ann, is_added: false, is_mended: false }

// The ways that an old item could have been written. Its capital can be mended after an addition,
// and its stop before one, even with a name between.
fn old_spellings(items: [Item], at: Size) -> List<Text> {
  term = items[at].term
  above = items[..at].last_where(it => it.is_added or not it.term.is_name)
  below = items[at + 1..].first_where(it => it.is_added or not it.term.is_name)
  word = if above?.is_added == true { term.mended_word } else { term.word }
  stop = if below?.is_added == true { term.mended_stop } else { term.stop }
  [term.word + term.stop, word + term.stop, term.word + stop, word + stop]
}

fn old_places(items: [Item]) -> List<Size> {
  List.filled_by(items.size, at => Size(at)).filter(at => not items[at].is_added)
}

fn old_text_of(items: [Item]) -> List<Text> {
  old_places(items).map(at => old_spellings(items, at)[if items[at].is_mended { 3 } else { 0 }])
}

// Tries every choice of added items. For each of the best that fit the old text, it returns which
// of the new text's words are old ones.
fn best_outcomes(items: [Item]) -> List<List<Bool>> {
  was = old_text_of(items)
  var readings = List<((Int, Int), List<Bool>)>(), tried = items.list()
  for choice in 0..1 << items.size {
    for at, edit item in tried { item.is_added = (choice >> at) % 2 == 1 }
    places = old_places(tried)
    var fits = places.size == was.size, inside = 0
    for index, at in places {
      fits = fits and old_spellings(tried, at).has(was[index])
      follows_addition = index > 0 and places[index - 1] < at - 1
      if fits
          and follows_addition
          and was[index - 1].ends_with(",")
          and not items[at].term.is_name {
        inside += 1
      }
    }

    if not fits { continue }
    passages = tried.chunks_by(item => item.is_added).count(run => run[0].is_added)
    words = tried.filter(item => not item.term.is_name)
    readings.push(((passages, inside), words.map(word => not word.is_added)))
  }

  best = readings.map(reading => reading.0).min()
  readings.filter(reading => reading.0 == best).map(reading => reading.1)
}

// Each old word has a move, whose note is the word's place.
fn expect_a_best_reading(items: [Item]) {
  var scene = behind_pillar(old_text_of(items).join(""))
  var old_line_of = Map<Text, Size>()
  for number, edit line in scene.script.lines {
    for index, edit word in line.words {
      word.moves["Ann"] = noted("{number}.{index}")
      old_line_of["{number}.{index}"] = number
    }
  }

  expect scene.rewrite(items.map(item => item.term.word + item.term.stop).join("")) == []
  notes = scene.script.lines.map(line => line.words.map(word => word.moves.get("Ann")?.note))
  expect notes.flat_map(line => line.filter_map(note => note)) == old_line_of.keys()

  // A text that could come from only splitting and joining speeches is taken as that.
  sources = notes.map(line => Set.of(line.map(note => old_line_of.get(try note))))
  is_split = old_line_of.values().any(old_line => sources.count(it => it.has(old_line)) > 1)
  is_regrouped = is_split and sources.all(it => it.size == 1 or not it.has(none))
  expect best_outcomes(items).has(words_in(scene).map(word => word.moves.size > 0)) or is_regrouped
}

test "among repeated words, the fewest passages are taken to be new, between sentences if they can" (
  items: Items,
) {
  expect_a_best_reading([opening] + items)
}

test "one passage that could have gone in at several places goes between sentences if it can" (
  drawn: Items,
) {
  from = Sim.below(drawn.size + 1)
  to = from + Sim.below(drawn.size - from + 1)
  expect_a_best_reading(
    [opening] + List.filled_by(drawn.size, at => Item { ..drawn[at], is_added: from <= at < to })
  )
}

test "a long addition is found in 2,800 words that repeat" {
  speech = "\nANN: one two three four five six seven eight nine ten"
  var scene = behind_pillar("{speech.repeat(69)}\nANN: one two nine ten{speech.repeat(69)}")
  scene.script.lines[69].words[1].moves["Ann"] = noted("before")
  scene.script.lines[69].words[2].moves["Ann"] = noted("after")
  expect scene.rewrite(speech.repeat(280)) == []
  expect scene.script.lines[69].words[1].moves.get("Ann")?.note == "before"
  expect scene.script.lines[210].words[8].moves.get("Ann")?.note == "after"
}
