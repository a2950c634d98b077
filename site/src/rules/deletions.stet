// Finds the old words in a draft that only deletes text. The old text is the longer.
import ./passages { Cost }
import ./tokens { Token }
import ./word_runs { Run, add_run }

// What's left of the old lines, in order, or none if the draft does more than delete.
pub fn find_runs(before: [Token], after: [Token]) -> List<Run>? {
  places = try passages.find_places(before, after, DeletionCost {})
  var runs = List<Run>(), at = 0
  for parts in before.chunks_by(token => token.cue) {
    cues = places[at..at + parts.size].filter_map(place => after.get(try place)?.cue)
    at += parts.size
    (some(from), some(to)) = (parts[0].cue, cues.first()) else continue

    // A part of a word doesn't take the word's moves, but it keeps its line's timing.
    size = if cues.count(cue => cue == to) == parts.size { 1 } else { 0 }
    add_run(edit runs, Run { from, to, size })
  }

  runs
}

// Each field outranks those below it. So the best fit deletes the fewest passages, and then keeps
// the most moves. A ragged end is where a passage begins or ends within a line.
data DeletionCost {
  far_mends: Int = 0,
  passages: Int = 0,
  minus_moves_kept: Int = 0,
  mends: Int = 0,
  ragged_ends: Int = 0,
}

DeletionCost is Ordered

DeletionCost is Cost {
  fn begin_passage(edit self, first_gone: Token) {
    @passages += 1
    if not first_gone.starts_word { @minus_moves_kept += first_gone.moves }
    if not first_gone.starts_line { @ragged_ends += 1 }
  }

  fn end_passage(edit self, was: Token, now: Token) {
    if not was.starts_line { @ragged_ends += 1 }
  }

  fn pair(edit self, was: Token, now: Token) {
    if was.starts_word and now.role != :name { @minus_moves_kept -= was.moves }
  }

  fn run_together(edit self, now: Token) {}
  fn trim(edit self, ends: Int) { @passages += ends }
  fn mend(edit self) { @mends += 1 }
  fn mend_far_end(edit self) { @far_mends += 1 }
  fn mend_with(edit self, mark: Token) { @mends += 1 }
  fn passage_count(self) -> Int { @passages }
  fn is_last_resort(self) -> Bool { @far_mends > 0 }
}
