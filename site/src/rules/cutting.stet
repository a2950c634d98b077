// Finds the old words in a draft that only deletes text, or only adds it.
//
// Each token of a draft that deletes is an old one, in the same order, perhaps with its capitals or
// punctuation mended at a cut. The search takes the new tokens in turn, and keeps the best reading
// for each old token that the latest one could be.
//
// An addition is found as the cut that would undo it. So there the search's `before` is the draft,
// and its `after` is the old text.
import unicode
import ./brackets
import ./tokens { Token }
import ./word_runs { Run, add_run }

// What's left of the old lines, in order, or none if the draft does more than delete.
pub fn find_runs(before: [Token], after: [Token]) -> List<Run>? {
  places = try find_places(before, after, :deletion)
  var runs = List<Run>(), at = 0
  for parts in before.chunks_by(token => token.cue) {
    cues = places[at..at + parts.size].filter_map(place => after.get(try place)?.cue)
    at += parts.size
    (some(from), some(to)) = (parts[0].cue, cues.first()) else continue

    // A part of a word doesn't take the word's moves, but it keeps its line's timing.
    size = if cues.count(cue => cue == to) == parts.size { 1 } else { 0 }
    add_run(edit runs, Run { from, to, size })
  }

  runs
}

// Where the old lines are, in order, or none if the draft does more than add.
pub fn find_runs_among_additions(before: [Token], after: [Token]) -> List<Run>? {
  places = try find_places(after, before, :addition)
  var runs = List<Run>()
  for at, token in after {
    was = before[places[at] else continue]
    (some(from), some(to)) = (was.cue, token.cue) else continue

    // If text has gone into a word, at its dash, the first part takes the word's moves.
    add_run(edit runs, Run { from, to, size: if was.starts_word { 1 } else { 0 } })
  }

  runs
}

// What the director did.
type Change = deletion | addition

fn find_places(before: [Token], after: [Token], change: Change) -> List<Size?>? {
  // Both texts are given an end, so that a cut that reaches it is like any other.
  end = Token { text: "", key: "", role: :speech, starts_line: true }
  (longer, shorter) = (before + [end], after + [end])

  // Most saves change one passage, and that's quick to find however often the words repeat.
  search(longer, shorter, change, :one_passage) else search(longer, shorter, change, :any_number)
}

// The best reading deletes the fewest passages, and then keeps the most moves. Ties go to the one
// that mends the least, and then to the one whose cuts least often begin or end within a line.
// A far mend is at the end of a word that's away from the cut, and is only a last resort.
//
// An addition needn't cost any move, so it first puts the fewest at risk: those on a word that it
// would drop, tear apart, run into the last or turn into a name. After the passages, it has the
// fewest of them in an old sentence, and then leaves the most words with their speaker.
data Cost {
  moves_at_risk: Int = 0,
  far_mends: Int = 0,
  passages: Int = 0,
  minus_moves: Int = 0,
  in_sentences: Int = 0,
  new_speakers: Int = 0,
  mends: Int = 0,
  in_clauses: Int = 0,
  ragged_ends: Int = 0,
}

Cost is Ordered

// What lies between the last spoken word and the next. A mend has to be at a cut, with no spoken
// word between them.
type Seam = plain | cut | awaits_cut

// A reading of the draft so far, which uses up the old tokens before `next`. `last` is where its
// last pair of tokens is in the links.
data Reading {
  change: Change,
  next: Size = 0,
  seam: Seam = :plain,
  cost: Cost = Cost {},
  last: Size? = none,
}

data Link { from: Size, to: Size, previous: Size? }

type Scope = one_passage | any_number

fn Scope.allows(self, cost: Cost, passages_to_come: Int = 0) -> Bool {
  self == :any_number
    or (cost.moves_at_risk == 0 and cost.far_mends == 0 and cost.passages + passages_to_come <= 1)
}

// Where each old token is in the draft.
fn search(before: [Token], after: [Token], change: Change, scope: Scope) -> List<Size?>? {
  latest = try latest_places(before, after)
  places_of = List.filled_by(before.size, at => Size(at)).group_by(at => before[at].key)

  var readings: List<Reading> = [Reading { change }], links = List<Link>()
  for to, token in after {
    // `leap` is the best of the `passed` readings to begin a cut from.
    var onward = List<Reading>(), leap: Reading? = none, passed = 0
    for from in places_of.get(token.key) else [] {
      if from > latest[to] { break }
      while readings.get(passed) is some(reading) and reading.next < from {
        begun = reading.cutting_from(before[reading.next])
        if leap is not some(best) or begun.cost < best.cost { leap = begun }
        passed += 1
      }

      var starts = readings[passed..].first_items(Seam.all.size).filter(it => it.next == from)
      needs_a_later_cut = before.size - from > after.size - to
      if leap is some(begun)
          and scope.allows(begun.cost, passages_to_come: Int(needs_a_later_cut)) {
        starts.push(begun.cutting_to(before[from], token))
      }

      for edit start in starts {
        is_in_last_word = start.next > 0 and before[start.next - 1].cue == before[from].cue
        if token.starts_word and is_in_last_word { start.cost.moves_at_risk += token.moves }
        for reading in start.pairing(before[from], token) {
          links.push(Link { from, to, previous: reading.last })
          offer(edit onward, Reading { ..reading, next: from + 1, last: links.size - 1 })
        }
      }
    }

    // A mend may put in a mark that stands alone.
    if token.is_mark {
      for reading in readings.filter_map(it => it.adding(token)) { offer(edit onward, reading) }
    }

    onward.retain(reading => scope.allows(reading.cost))
    if onward.is_empty() { return none }
    readings = onward
  }

  var places = List<Size?>.filled(before.size, none)
  var next = (try readings.min_by(it => it.cost)).last
  while next is some(at) {
    places[links[at].from] = links[at].to
    next = links[at].previous
  }

  places
}

// The last old token that each new one could be, and still leave room for the rest.
fn latest_places(before: [Token], after: [Token]) -> List<Int>? {
  var latest = List<Int>(), end = before.size
  for token in reverse after {
    if not token.is_mark {
      end = try before[..end].find_last_where(it => it.key == token.key)
    }

    latest.push(end)
  }

  latest.reversed()
}

// Keeps the readings in order, and only the best of those that can go on in the same ways.
fn offer(edit readings: List<Reading>, reading: Reading) {
  var at = readings.size
  while at > 0 and readings[at - 1].next >= reading.next {
    at -= 1
    if readings[at].next == reading.next and readings[at].seam == reading.seam {
      if reading.cost < readings[at].cost { readings[at] = reading }
      return
    }
  }

  readings.insert(at, reading)
}

fn Reading.cutting_from(take self, first_gone: Token) -> Reading {
  @cost.passages += 1
  if not first_gone.starts_word { @cost.minus_moves += first_gone.moves }
  if not first_gone.starts_line { @cost.ragged_ends += 1 }
  self
}

fn Reading.cutting_to(take self, first_left: Token, after: Token) -> Reading {
  @seam = :cut
  if not first_left.starts_line { @cost.ragged_ends += 1 }
  if @change == :addition {
    if not after.starts_word { @cost.moves_at_risk += after.moves }
    if after.follows != :sentence { @cost.in_sentences += 1 }
    if after.follows == :space { @cost.in_clauses += 1 }
  }

  self
}

// The ways to go on by taking two tokens with the same key for one.
fn Reading.pairing(take self, before: Token, after: Token) -> List<Reading> {
  if before.starts_word and after.role != :name { @cost.minus_moves -= before.moves }
  if before.role == :name { @cost.moves_at_risk += after.moves }
  if @change == :addition and before.speaker != after.speaker { @cost.new_speakers += 1 }
  is_spoken = before.role == :speech and after.role == :speech and not after.is_mark
  var ways = List<Reading>()
  if before.text == after.text {
    if @passing(is_spoken) is some(way) { ways.push(way) }
    return ways
  }

  (old_front, old_back) = unicode.split_suffix_where(before.text, unicode.is_punctuation_or_symbol)
  (new_front, new_back) = unicode.split_suffix_where(after.text, unicode.is_punctuation_or_symbol)
  (front_changed, back_changed) = (old_front != new_front, old_back != new_back)

  // Punctuation that's deleted from either end of a word may be a passage of its own. It always is
  // if it changes the word's role, as a bracket does.
  var trimmed = copy self
  trimmed.cost.passages += Int(front_changed) + Int(back_changed)
  if @change == :addition {
    trimmed.cost.in_sentences += Int(front_changed) + Int(back_changed)
  }

  if is_shortened(before.text, after.text) { ways.push(Reading { ..trimmed, seam: :cut }) }
  if not could_be_mended(before, after) { return ways }

  var mended = if before.role == after.role { copy self } else { copy trimmed }
  mended.cost.mends += 1
  if (@seam == :cut or not front_changed) and mended.passing(is_spoken) is some(near) {
    ways.push(if back_changed { Reading { ..near, seam: :awaits_cut } } else { near })
  }

  mended.cost.far_mends += 1
  if mended.passing_by_a_cut(is_spoken) is some(far) { ways.push(far) }
  ways
}

fn Reading.passing(take self, is_spoken: Bool) -> Reading? {
  if not is_spoken { return self }
  if @seam == :awaits_cut { none } else { Reading { ..self, seam: :plain } }
}

// Goes past a token that needs a cut on one side or the other.
fn Reading.passing_by_a_cut(self, is_spoken: Bool) -> Reading? {
  passed = try @passing(is_spoken)
  if @seam == :cut { passed } else { Reading { ..passed, seam: :awaits_cut } }
}

fn Reading.adding(self, mark: Token) -> Reading? {
  var mended = try @passing_by_a_cut(false)
  mended.cost.moves_at_risk += mark.moves
  mended.cost.mends += 1
  mended
}

// To correct a missed name, or to put a spoken word in brackets, is more than a mend.
fn could_be_mended(before: Token, after: Token) -> Bool {
  match (before.role, after.role) {
    (:name, :speech) | (:speech, :name) => false
    (:speech, :direction) => brackets.pairs_in(after.text).is_empty()
    else => true
  }
}

fn is_shortened(before: Str, after: Str) -> Bool {
  var found = 0
  for byte in before.bytes {
    if after.get(found) == byte { found += 1 }
  }

  found == after.size
}
