// Decides what kind of edit a new draft is, and carries the blocking over to it.
import ./carrying { Revision, accounts_for, carry_all_over }
import ./cutting
import ./matching
import ./reading
import ./regrouping { Piece }
import ./script { Script }
import ./tokens { tokens_of }

// `before` was read from `old_source`. Unless the new one only deletes or only adds, it gets a best
// match.
pub fn revise(before: Script, old_source: Str, new_source: Str) -> Revision {
  claim accounts_for(before, result.script, result.lost)
  claim if reading.read_script(new_source).speeches() == before.speeches() {
    identical(result.script, before) and result.lost.is_empty()
  }

  // If a name has been shortened and every speech is as it was, the text could still pass for a
  // cut.
  draft = reading.read_script(new_source)
  if draft.speeches() == before.speeches() { return Revision { script: before, lost: [] } }

  (was, now) = (tokens_of(old_source, before), tokens_of(new_source, draft))
  cut = carry_found(before, draft, () => cutting.find_pieces(try was, try now))
  if cut is some(it) and it.lost.is_empty() { return it }

  // With repeated words, a split and a join can look like an addition or a cut, and they must never
  // drop a move or put it on another word.
  pieces = regrouping.find_pieces(before.lines, draft.lines)
  is_regrouped = regrouping.only_splits_and_joins(before.lines, draft.lines, pieces)
  added = carry_found(before, draft, () => cutting.find_pieces_among_additions(try was, try now))
  if added is some(it) and not (is_regrouped and regrouping.fill_their_lines(pieces, draft.lines)) {
    return it
  }

  if cut is some(it) and not is_regrouped { return it }

  matched =
    carry_all_over(before, draft, pieces, matching.find_lines(before.lines, draft.lines, pieces))
  if added is some(it) and it.lost.size < matched.lost.size { return it }
  if cut is some(it) and it.lost.size <= matched.lost.size { it } else { matched }
}

// `find` gives all that's left of the old script, unless the draft isn't of its kind.
fn carry_found(before: Script, draft: Script, find: fn() -> List<Piece>?) -> Revision? {
  proved require script.has_no_moves(draft.lines)
  claim if result is some(it) { accounts_for(before, it.script, it.lost) }

  carry_all_over(before, draft, try find(), List.filled(before.lines.size, none))
}
