// The best match, which pairs old lines with the new ones that are most like them, and then their
// words. It's for a draft that no exact account fits, such as one that's been reworded.
import ./script { Line, Word }
import ./word_runs { Run }

// How alike two lines or two words are, in thousandths. The pairing with the greatest total wins.
const exact = 1000

// A word whose capitals or punctuation have changed. One such loses to an exact word, and two win.
const respelled = 600

// A line that's been given to another speaker, word for word. A reworded line scores up to 500, and
// 250 if half of its words were replaced, so this only beats one that has changed a good deal.
const reassigned = 300

// If one of two equal lines or words has gone, the text may not say which. The least of bonuses
// then keeps the one that has moves.
const bonus_for_moves = 1

// Where each old line is in the draft. One that's out of order is found if it's unchanged.
pub fn find_lines(before: [Line], after: [Line], runs: [Run]) -> List<Size?> {
  var old_keys = before.map(line_key_of), new_keys = after.map(line_key_of)
  for parts in runs.chunks_by(run => run.to.line) {
    note_runs(edit old_keys, parts, run => run.from.line)
  }

  for parts in runs.chunks_by(run => run.from.line) {
    note_runs(edit new_keys, parts, run => run.to.line)
  }

  var places = align(old_keys, new_keys, line_likeness)
  for place, new_key in new_keys {
    for number, old_key in old_keys {
      is_same = places[number] is none
        and (old_key.speaker, old_key.text, old_key.runs)
          == (new_key.speaker, new_key.text, new_key.runs)
      if is_same and not places.has(place) { places[number] = place }
    }
  }

  places
}

// Where each word of an old line is in the new one.
pub fn find_words(before: [Word], after: [Word]) -> List<Size?> {
  align(before.map(key_of), after.map(key_of), word_likeness)
}

// `parts` make up one line of the other draft.
fn note_runs(edit keys: [LineKey], parts: [Run], line_of: fn(Run) -> Size) {
  for part in parts { keys[line_of(part)].runs.push(part) }
  for line in line_of(parts[0])..=line_of(parts[parts.size - 1]) { keys[line].is_among_runs = true }
}

data WordKey { text: Text, bare: Text, has_moves: Bool }

// A line has `runs` only if it was split or joined.
data LineKey {
  speaker: Text?,
  text: Text,
  bare_words: Set<Text>,
  has_moves: Bool,
  runs: List<Run> = [],
  is_among_runs: Bool = false,
}

fn key_of(word: Word) -> WordKey {
  WordKey { text: word.text, bare: script.bare(word.text), has_moves: word.moves.size > 0 }
}

fn line_key_of(line: Line) -> LineKey {
  keys = line.words.map(key_of)
  LineKey {
    speaker: line.speaker,
    text: line.text(),
    bare_words: Set.of(keys.map(it => it.bare)),
    has_moves: keys.any(it => it.has_moves),
  }
}

fn word_likeness(before: WordKey, after: WordKey) -> Int {
  if before.bare != after.bare { return 0 }
  bonus = if before.has_moves { bonus_for_moves } else { 0 }
  bonus + if before.text == after.text { exact } else { respelled }
}

fn line_likeness(before: LineKey, after: LineKey) -> Int {
  // A line with runs is found already, and is only here to keep the others in order. One
  // between two runs has been put in, deleted or moved, so it isn't any like line nearby.
  if before.is_among_runs or after.is_among_runs {
    return if before.runs.any(run => after.runs.has(run)) { exact } else { 0 }
  }

  bonus = if before.has_moves { bonus_for_moves } else { 0 }
  if before.text == after.text {
    return bonus + if before.speaker == after.speaker { exact } else { reassigned }
  }

  if before.speaker != after.speaker { return 0 }

  // A reworded line still has at least half of the shorter version's words.
  var shared = 0
  for word in before.bare_words {
    if after.bare_words.has(word) { shared += 1 }
  }

  if shared == 0 or shared * 2 < min(before.bare_words.size, after.bare_words.size) { return 0 }
  bonus + exact * shared / (before.bare_words.size + after.bare_words.size)
}

// Pairs items in order, for the greatest total likeness, and returns where each old one went.
fn align<T>(before: [T], after: [T], likeness: fn(T, T) -> Int) -> List<Size?> {
  // best[i][j] is the greatest total for before[i..] and after[j..].
  var best = List.filled(before.size + 1, List.filled(after.size + 1, 0))
  for i in reverse 0..before.size {
    for j in reverse 0..after.size {
      paired = likeness(before[i], after[j]) + best[i + 1][j + 1]
      best[i][j] = max(paired, max(best[i + 1][j], best[i][j + 1]))
    }
  }

  var places = List<Size?>(), next: Size = 0
  for i in 0..before.size {
    if best[i][next] == best[i + 1][next] {
      places.push(none)
      continue
    }

    while best[i][next] != likeness(before[i], after[next]) + best[i + 1][next + 1] { next += 1 }
    places.push(next)
    next += 1
  }

  places
}
