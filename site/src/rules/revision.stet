// Carries the blocking over to a new draft of the text, by finding each old word in it.
import ./cutting
import ./reading
import ./regrouping { Piece }
import ./script { ActorMove, Line, Move, Script, Word, times_given }
import ./tokens { tokens_of }

// A move whose word isn't in the new draft.
pub data LostMove { actor: Text, word: Text, move: Move }
pub data Revision { script: Script, lost: List<LostMove> }

// `before` was read from `old_source`. Unless the new one only deletes or only adds, it gets a best
// match.
pub fn revise(before: Script, old_source: Str, new_source: Str) -> Revision {
  claim accounts_for(before, result.script, result.lost)
  claim if reading.read_script(new_source).speeches() == before.speeches() {
    identical(result.script, before) and result.lost.is_empty()
  }

  // If a name has been shortened and every speech is as it was, the text could still pass for a
  // cut.
  draft = reading.read_script(new_source)
  if draft.speeches() == before.speeches() { return Revision { script: before, lost: [] } }

  (was, now) = (tokens_of(old_source, before), tokens_of(new_source, draft))
  cut = carry_found(before, draft, () => cutting.find_pieces(try was, try now))
  if cut is some(it) and it.lost.is_empty() { return it }

  // With repeated words, a split and a join can look like an addition or a cut, and they must never
  // drop a move or put it on another word.
  pieces = regrouping.find_pieces(before.lines, draft.lines)
  is_regrouped = regrouping.only_splits_and_joins(before.lines, draft.lines, pieces)
  added = carry_found(before, draft, () => cutting.find_pieces_among_additions(try was, try now))
  if added is some(it) and not (is_regrouped and regrouping.fill_their_lines(pieces, draft.lines)) {
    return it
  }

  if cut is some(it) and not is_regrouped { return it }

  matched = carry_all_over(before, draft, pieces, find_lines(before.lines, draft.lines, pieces))
  if added is some(it) and it.lost.size < matched.lost.size { return it }
  if cut is some(it) and it.lost.size <= matched.lost.size { it } else { matched }
}

// Each move is either kept or reported, just once, and none is made up or altered.
pub spec fn accounts_for(before: Script, after: Script, lost: [LostMove]) -> Bool {
  (every given: ActorMove {
    after.times_given(given) + times_lost(lost, given) == before.times_given(given)
  })
    and every it in lost {
      any line in before.lines { it.was_on(line.words) }
    }
}

pub proof fn makes_no_new_mover(before: Script, after: Script, lost: [LostMove], name: Text) {
  require accounts_for(before, after, lost)
  claim if after.has_moves_for(name) { before.has_moves_for(name) }

  prove every line in after.lines {
    every word in line.words {
      if word.moves.get(name) is some(move) {
        given = ActorMove { actor: name, move }
        times_given(line.words, given) > 0
          and after.times_given(given) > 0
          and before.times_given(given) > 0
          and before.has_moves_for(name)
      }
    }
  }
}

pub spec fn times_lost(lost: [LostMove], given: ActorMove) -> Int {
  lost.count(it => it.actor == given.actor and it.move == given.move)
}

pub spec fn LostMove.was_on(self, words: [Word]) -> Bool {
  any word in words { word.text == @word and word.moves.get(@actor) == @move }
}

// `find` gives all that's left of the old script, unless the draft isn't of its kind.
fn carry_found(before: Script, draft: Script, find: fn() -> List<Piece>?) -> Revision? {
  proved require script.has_no_moves(draft.lines)
  claim if result is some(it) { accounts_for(before, it.script, it.lost) }

  carry_all_over(before, draft, try find(), List.filled(before.lines.size, none))
}

// An old line goes where its pieces do, or if it has none, to its place in the draft.
fn carry_all_over(before: Script, draft: Script, pieces: [Piece], places: [Size?]) -> Revision {
  proved require script.has_no_moves(draft.lines)
  claim accounts_for(before, result.script, result.lost)

  var revision = Revision { script: draft, lost: [] }
  for parts in pieces.chunks_by(piece => piece.to.line) {
    time_by_parts(before, pieces, parts, edit revision.script.lines[parts[0].to.line])
  }

  for number, line in before.lines {
    invariant every given: ActorMove {
      revision.script.times_given(given) + times_lost(revision.lost, given)
        == before.lines[..number].sum(it => times_given(it.words, given))
    }

    own_pieces = pieces.filter(piece => piece.from.line == number)
    if not own_pieces.is_empty() {
      revision.lost.append(carry_pieces_over(line, own_pieces, edit revision.script))
    } else if places[number] is some(place) {
      revision.lost.append(carry_over(line, edit revision.script.lines[place]))
    } else {
      revision.lost.append(moves_lost_with(line.words))
    }
  }

  revision
}

fn carry_over(take before: Line, edit after: Line) -> List<LostMove> {
  claim every given: ActorMove {
    times_given(after.words, given) + times_lost(result, given)
      == times_given(old after.words, given) + times_given(old before.words, given)
  }

  claim every it in result { it.was_on(old before.words) }

  after = Line { ..before, speaker: after.speaker, words: after.words }
  places = align(before.words.map(key_of), after.words.map(key_of), word_likeness)
  for number, place in places {
    invariant is_left_of(before.words, old before.words)
    invariant every given: ActorMove {
      times_given(after.words, given) + times_given(before.words, given)
        == times_given(old after.words, given) + times_given(old before.words, given)
    }

    if place is some(to) { hand_over(edit before.words[number], edit after.words[to]) }
  }

  moves_lost_with(before.words)
}

// Whether these are the same words, with some or all of their moves.
spec fn is_left_of(words: [Word], was: [Word]) -> Bool {
  words.size == was.size and every at, word in words {
    word.text == was[at].text
      and every actor, move in word.moves { was[at].moves.get(actor) == move }
  }
}

// A line that was split off or joined up has its first part's pace, and is cut if every part was.
// A pause stays after the last piece of its old line, so long as a line still ends there.
fn time_by_parts(before: Script, pieces: [Piece], parts: [Piece], edit after: Line) {
  last = parts[parts.size - 1]
  goes_on = pieces.any(piece => piece.from.line == last.from.line and piece.to.line > last.to.line)
  after.pace = before.lines[parts[0].from.line].pace
  after.pause = if goes_on { 0 } else { before.lines[last.from.line].pause }
  after.is_cut = parts.all(part => before.lines[part.from.line].is_cut)
}

fn carry_pieces_over(take before: Line, pieces: [Piece], edit after: Script) -> List<LostMove> {
  claim every given: ActorMove {
    after.times_given(given) + times_lost(result, given)
      == (old after).times_given(given) + times_given(old before.words, given)
  }

  claim every it in result { it.was_on(old before.words) }

  for piece in pieces {
    for step in 0..piece.size {
      invariant is_left_of(before.words, old before.words)
      invariant every given: ActorMove {
        after.times_given(given) + times_given(before.words, given)
          == (old after).times_given(given) + times_given(old before.words, given)
      }

      hand_over(
        edit before.words[piece.from.word + step],
        edit after.lines[piece.to.line].words[piece.to.word + step],
      )
    }
  }

  moves_lost_with(before.words)
}

// A dash at a cut can make one word of two. If an actor has a move on each, the second stays
// behind.
fn hand_over(edit from: Word, edit to: Word) {
  claim every given: ActorMove {
    Int(from.gives(given)) + Int(to.gives(given))
      == Int((old from).gives(given)) + Int((old to).gives(given))
  }

  claim from.text == old from.text and to.text == old to.text
  claim every actor, move in from.moves {
    (old from).moves.get(actor) == move and old to.moves.has(actor)
  }

  moves = replace(edit from.moves, Map())
  for actor, move in moves {
    invariant every name: Text {
      (had, met) = ((old from).moves.get(name), (old to).moves.get(name))
      is_done = not _rest.has(name)
      to.moves.get(name) == (if is_done and met is none { had } else { met })
        and from.moves.get(name) == if is_done and met is not none { had } else { none }
    }

    if to.moves.has(actor) { from.moves[actor] = move } else { to.moves[actor] = move }
  }
}

fn moves_lost_with(words: [Word]) -> List<LostMove> {
  claim every given: ActorMove { times_lost(result, given) == times_given(words, given) }
  claim every it in result { it.was_on(words) }

  var lost = List<LostMove>()
  for done, word in words {
    for actor, move in word.moves {
      invariant every given: ActorMove {
        times_lost(lost, given)
          == times_given(words[..done], given)
            + Int(word.gives(given) and not _rest.has(given.actor))
      }

      lost.push(LostMove { actor, word: word.text, move })
    }
  }

  lost
}

// Where each old line is in the draft. One that's out of order is found if it's unchanged.
fn find_lines(before: [Line], after: [Line], pieces: [Piece]) -> List<Size?> {
  var old_keys = before.map(line_key_of), new_keys = after.map(line_key_of)
  for parts in pieces.chunks_by(piece => piece.to.line) {
    note_pieces(edit old_keys, parts, piece => piece.from.line)
  }

  for parts in pieces.chunks_by(piece => piece.from.line) {
    note_pieces(edit new_keys, parts, piece => piece.to.line)
  }

  var places = align(old_keys, new_keys, line_likeness)
  for place, new_key in new_keys {
    for number, old_key in old_keys {
      is_same = places[number] is none
        and (old_key.speaker, old_key.text, old_key.pieces)
          == (new_key.speaker, new_key.text, new_key.pieces)
      if is_same and not places.has(place) { places[number] = place }
    }
  }

  places
}

// `parts` make up one line of the other draft.
fn note_pieces(edit keys: [LineKey], parts: [Piece], line_of: fn(Piece) -> Size) {
  for part in parts { keys[line_of(part)].pieces.push(part) }
  for line in line_of(parts[0])..=line_of(parts[parts.size - 1]) {
    keys[line].is_among_pieces = true
  }
}

data WordKey { text: Text, bare: Text, has_moves: Bool }

// A line has `pieces` only if it was split or joined.
data LineKey {
  speaker: Text?,
  text: Text,
  bare_words: Set<Text>,
  has_moves: Bool,
  pieces: List<Piece> = [],
  is_among_pieces: Bool = false,
}

fn key_of(word: Word) -> WordKey {
  WordKey { text: word.text, bare: script.bare(word.text), has_moves: word.moves.size > 0 }
}

fn line_key_of(line: Line) -> LineKey {
  keys = line.words.map(key_of)
  LineKey {
    speaker: line.speaker,
    text: line.text(),
    bare_words: Set.of(keys.map(it => it.bare)),
    has_moves: keys.any(it => it.has_moves),
  }
}

// If one of two equal lines or words has gone, the text may not say which. The extra point for
// having moves then keeps the one that has them.
fn word_likeness(before: WordKey, after: WordKey) -> Int {
  if before.bare != after.bare { return 0 }
  (if before.text == after.text { 1000 } else { 600 }) + if before.has_moves { 1 } else { 0 }
}

fn line_likeness(before: LineKey, after: LineKey) -> Int {
  // A line with pieces is found already, and is only here to keep the others in order. One
  // between two pieces has been put in, deleted or moved, so it isn't any like line nearby.
  if before.is_among_pieces or after.is_among_pieces {
    return if before.pieces.any(piece => after.pieces.has(piece)) { 1000 } else { 0 }
  }

  extra = if before.has_moves { 1 } else { 0 }
  if before.text == after.text {
    return extra + if before.speaker == after.speaker { 1000 } else { 300 }
  }

  if before.speaker != after.speaker { return 0 }

  // A reworded line still has at least half of the shorter version's words.
  var shared = 0
  for word in before.bare_words {
    if after.bare_words.has(word) { shared += 1 }
  }

  if shared == 0 or shared * 2 < min(before.bare_words.size, after.bare_words.size) { return 0 }
  extra + 1000 * shared / (before.bare_words.size + after.bare_words.size)
}

// Pairs items in order, for the greatest total likeness, and returns where each old one went.
fn align<T>(before: [T], after: [T], likeness: fn(T, T) -> Int) -> List<Size?> {
  // best[i][j] is the greatest total for before[i..] and after[j..].
  var best = List.filled(before.size + 1, List.filled(after.size + 1, 0))
  for i in reverse 0..before.size {
    for j in reverse 0..after.size {
      paired = likeness(before[i], after[j]) + best[i + 1][j + 1]
      best[i][j] = max(paired, max(best[i + 1][j], best[i][j + 1]))
    }
  }

  var places = List<Size?>(), next: Size = 0
  for i in 0..before.size {
    if best[i][next] == best[i + 1][next] {
      places.push(none)
      continue
    }

    while best[i][next] != likeness(before[i], after[next]) + best[i + 1][next + 1] { next += 1 }
    places.push(next)
    next += 1
  }

  places
}
