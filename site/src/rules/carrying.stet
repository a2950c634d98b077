// Carries the moves and the timing over to a new draft, once its old words have been found.
import ./matching
import ./script { ActorMove, Line, Move, Script, Word, times_given }
import ./word_runs { Run }

// A move whose word isn't in the new draft.
pub data LostMove { actor: Text, word: Text, move: Move }
pub data Revision { script: Script, lost: List<LostMove> }

// Each move is either kept or reported, just once, and none is made up or altered.
pub spec fn accounts_for(before: Script, after: Script, lost: [LostMove]) -> Bool {
  (every given: ActorMove {
    after.times_given(given) + times_lost(lost, given) == before.times_given(given)
  })
    and every it in lost {
      any line in before.lines { it.was_on(line.words) }
    }
}

pub proof fn makes_no_new_mover(before: Script, after: Script, lost: [LostMove], name: Text) {
  require accounts_for(before, after, lost)
  claim if after.has_moves_for(name) { before.has_moves_for(name) }

  prove every line in after.lines {
    every word in line.words {
      if word.moves.get(name) is some(move) {
        given = ActorMove { actor: name, move }
        times_given(line.words, given) > 0
          and after.times_given(given) > 0
          and before.times_given(given) > 0
          and before.has_moves_for(name)
      }
    }
  }
}

pub spec fn times_lost(lost: [LostMove], given: ActorMove) -> Int {
  lost.count(it => it.actor == given.actor and it.move == given.move)
}

pub spec fn LostMove.was_on(self, words: [Word]) -> Bool {
  any word in words { word.text == @word and word.moves.get(@actor) == @move }
}

// An old line goes where its runs do, or if it has none, to its place in the draft.
pub fn carry_all_over(before: Script, draft: Script, runs: [Run], places: [Size?]) -> Revision {
  proved require script.has_no_moves(draft.lines)
  claim accounts_for(before, result.script, result.lost)

  var revision = Revision { script: draft, lost: [] }
  for parts in runs.chunks_by(run => run.to.line) {
    time_by_parts(before, runs, parts, edit revision.script.lines[parts[0].to.line])
  }

  for number, line in before.lines {
    invariant every given: ActorMove {
      revision.script.times_given(given) + times_lost(revision.lost, given)
        == before.lines[..number].sum(it => times_given(it.words, given))
    }

    own_runs = runs.filter(run => run.from.line == number)
    if not own_runs.is_empty() {
      revision.lost.append(carry_runs_over(line, own_runs, edit revision.script))
    } else if places[number] is some(place) {
      revision.lost.append(carry_over(line, edit revision.script.lines[place]))
    } else {
      revision.lost.append(moves_lost_with(line.words))
    }
  }

  revision
}

fn carry_over(take before: Line, edit after: Line) -> List<LostMove> {
  claim every given: ActorMove {
    times_given(after.words, given) + times_lost(result, given)
      == times_given(old after.words, given) + times_given(old before.words, given)
  }

  claim every it in result { it.was_on(old before.words) }

  after = Line { ..before, speaker: after.speaker, words: after.words }
  places = matching.find_words(before.words, after.words)
  for number, place in places {
    invariant is_left_of(before.words, old before.words)
    invariant every given: ActorMove {
      times_given(after.words, given) + times_given(before.words, given)
        == times_given(old after.words, given) + times_given(old before.words, given)
    }

    if place is some(to) { hand_over(edit before.words[number], edit after.words[to]) }
  }

  moves_lost_with(before.words)
}

// Whether these are the same words, with some or all of their moves.
spec fn is_left_of(words: [Word], was: [Word]) -> Bool {
  words.size == was.size and every at, word in words {
    word.text == was[at].text
      and every actor, move in word.moves { was[at].moves.get(actor) == move }
  }
}

// A line that was split off or joined up has its first part's pace, and is cut if every part was.
// A pause stays after the last run of its old line, so long as a line still ends there.
fn time_by_parts(before: Script, runs: [Run], parts: [Run], edit after: Line) {
  last = parts[parts.size - 1]
  goes_on = runs.any(run => run.from.line == last.from.line and run.to.line > last.to.line)
  after.pace = before.lines[parts[0].from.line].pace
  after.pause = if goes_on { 0 } else { before.lines[last.from.line].pause }
  after.is_cut = parts.all(part => before.lines[part.from.line].is_cut)
}

fn carry_runs_over(take before: Line, runs: [Run], edit after: Script) -> List<LostMove> {
  claim every given: ActorMove {
    after.times_given(given) + times_lost(result, given)
      == (old after).times_given(given) + times_given(old before.words, given)
  }

  claim every it in result { it.was_on(old before.words) }

  for run in runs {
    for step in 0..run.size {
      invariant is_left_of(before.words, old before.words)
      invariant every given: ActorMove {
        after.times_given(given) + times_given(before.words, given)
          == (old after).times_given(given) + times_given(old before.words, given)
      }

      hand_over(
        edit before.words[run.from.word + step],
        edit after.lines[run.to.line].words[run.to.word + step],
      )
    }
  }

  moves_lost_with(before.words)
}

// A dash at a cut can make one word of two. If an actor has a move on each, the second stays
// behind.
fn hand_over(edit from: Word, edit to: Word) {
  claim every given: ActorMove {
    Int(from.gives(given)) + Int(to.gives(given))
      == Int((old from).gives(given)) + Int((old to).gives(given))
  }

  claim from.text == old from.text and to.text == old to.text
  claim every actor, move in from.moves {
    (old from).moves.get(actor) == move and old to.moves.has(actor)
  }

  moves = replace(edit from.moves, Map())
  for actor, move in moves {
    invariant every name: Text {
      (had, met) = ((old from).moves.get(name), (old to).moves.get(name))
      is_done = not _rest.has(name)
      to.moves.get(name) == (if is_done and met is none { had } else { met })
        and from.moves.get(name) == if is_done and met is not none { had } else { none }
    }

    if to.moves.has(actor) { from.moves[actor] = move } else { to.moves[actor] = move }
  }
}

fn moves_lost_with(words: [Word]) -> List<LostMove> {
  claim every given: ActorMove { times_lost(result, given) == times_given(words, given) }
  claim every it in result { it.was_on(words) }

  var lost = List<LostMove>()
  for done, word in words {
    for actor, move in word.moves {
      invariant every given: ActorMove {
        times_lost(lost, given)
          == times_given(words[..done], given)
            + Int(word.gives(given) and not _rest.has(given.actor))
      }

      lost.push(LostMove { actor, word: word.text, move })
    }
  }

  lost
}
