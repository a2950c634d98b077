// Decides what kind of edit a new draft is, and carries the blocking over to it.
import ./additions
import ./carrying { Revision, accounts_for, carry_all_over }
import ./deletions
import ./matching
import ./reading
import ./regrouping
import ./script { Script }
import ./tokens { tokens_of }
import ./word_runs { Run }

// `before` was read from `old_source`. A draft can pass for several kinds of edit, and is taken as
// the first of these that it fits:
// 1. No change to the speeches.
// 2. A deletion that loses no move.
// 3. A split, with nothing else but more splits and joins, unless it's outdone.
// 4. An addition.
// 5. Any other deletion.
// 6. Anything at all, which gets a best match.
pub fn revise(before: Script, old_source: Str, new_source: Str) -> Revision {
  claim accounts_for(before, result.script, result.lost)
  claim if reading.read_script(new_source).speeches() == before.speeches() {
    identical(result.script, before) and result.lost.is_empty()
  }

  // If a name has been shortened and every speech is as it was, the text could still pass for a
  // cut.
  draft = reading.read_script(new_source)
  if draft.speeches() == before.speeches() { return Revision { script: before, lost: [] } }

  (was, now) = (tokens_of(old_source, before), tokens_of(new_source, draft))
  deletion = carry_found(before, draft, () => deletions.find_runs(try was, try now))
  if deletion is some(it) and it.lost.is_empty() { return it }

  // With repeated words, a split and a join can look like an addition or a deletion, and they must
  // never drop a move or put it on another word. But words that they'd take for a missed name are
  // added ones, if they can be.
  runs = regrouping.find_runs(before.lines, draft.lines)
  addition = carry_found(before, draft, () => additions.find_runs(try was, try now))
  if regrouping.only_splits_and_joins(before.lines, draft.lines, runs)
      and (addition is none or regrouping.fill_their_lines(runs, draft.lines)) {
    return unless_outdone(best_match(before, draft, runs), addition, deletion)
  }

  addition else deletion else best_match(before, draft, runs)
}

// A split or a join gives way only to an addition that loses fewer moves, or else to a deletion
// that loses no more.
fn unless_outdone(
  take regrouped: Revision,
  take addition: Revision?,
  take deletion: Revision?,
) -> Revision {
  if addition is some(it) and it.lost.size < regrouped.lost.size { return it }
  if deletion is some(it) and it.lost.size <= regrouped.lost.size { return it }
  regrouped
}

// The lines that were split or joined go with their runs, and the rest are matched round them.
fn best_match(before: Script, draft: Script, runs: [Run]) -> Revision {
  proved require script.has_no_moves(draft.lines)
  claim accounts_for(before, result.script, result.lost)

  carry_all_over(before, draft, runs, matching.find_lines(before.lines, draft.lines, runs))
}

// `find` gives all that's left of the old script, unless the draft isn't of its kind.
fn carry_found(before: Script, draft: Script, find: fn() -> List<Run>?) -> Revision? {
  proved require script.has_no_moves(draft.lines)
  claim if result is some(it) { accounts_for(before, it.script, it.lost) }

  carry_all_over(before, draft, try find(), List.filled(before.lines.size, none))
}
