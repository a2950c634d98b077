// Finds the old words in a draft that only adds text. The draft is the longer.
import ./passages { Cost }
import ./tokens { Token }
import ./word_runs { Run, add_run }

// Where the old lines are, in order, or none if the draft does more than add.
pub fn find_runs(before: [Token], after: [Token]) -> List<Run>? {
  places = try passages.find_places(after, before, AdditionCost {})
  var runs = List<Run>()
  for at, token in after {
    was = before[places[at] else continue]
    (some(from), some(to)) = (was.cue, token.cue) else continue

    // If text has gone into a word, at its dash, the first part takes the word's moves.
    add_run(edit runs, Run { from, to, size: if was.starts_word { 1 } else { 0 } })
  }

  runs
}

// Each field outranks those below it. An addition needn't cost any move, so the best fit first puts
// the fewest at risk: those on a word that it would drop, tear apart, run into the last or turn
// into a name. After the passages, it has the fewest of them in an old sentence, and then leaves
// the most words with their speaker. A ragged end is where a passage begins or ends within a line.
data AdditionCost {
  moves_at_risk: Int = 0,
  far_mends: Int = 0,
  passages: Int = 0,
  in_sentences: Int = 0,
  new_speakers: Int = 0,
  mends: Int = 0,
  in_clauses: Int = 0,
  ragged_ends: Int = 0,
}

AdditionCost is Ordered

AdditionCost is Cost {
  fn begin_passage(edit self, first_added: Token) {
    @passages += 1
    if not first_added.starts_line { @ragged_ends += 1 }
  }

  fn end_passage(edit self, now: Token, was: Token) {
    if not now.starts_line { @ragged_ends += 1 }
    if not was.starts_word { @moves_at_risk += was.moves }
    if was.follows != :sentence { @in_sentences += 1 }
    if was.follows == :space { @in_clauses += 1 }
  }

  fn pair(edit self, now: Token, was: Token) {
    if now.role == :name { @moves_at_risk += was.moves }
    if now.speaker != was.speaker { @new_speakers += 1 }
  }

  fn trim(edit self, ends: Int) {
    @passages += ends
    @in_sentences += ends
  }

  fn mend_with(edit self, dropped: Token) {
    @moves_at_risk += dropped.moves
    @mends += 1
  }

  fn run_together(edit self, was: Token) { @moves_at_risk += was.moves }
  fn mend(edit self) { @mends += 1 }
  fn mend_far_end(edit self) { @far_mends += 1 }
  fn passage_count(self) -> Int { @passages }
  fn is_last_resort(self) -> Bool { @moves_at_risk > 0 or @far_mends > 0 }
}
