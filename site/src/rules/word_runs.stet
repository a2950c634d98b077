// Where a draft's old words came from. Every way of finding them answers in these terms.
import ./script { Cue }

// `size` words in a row that began at `from` in the old script, and begin at `to` in the new. A run
// is within one line of each.
pub data Run { from: Cue, to: Cue, size: Size }

// Adds a run to the end of a list, as part of the last one if it carries straight on from that.
pub fn add_run(edit runs: List<Run>, run: Run) {
  if edit runs.last() is some(last)
      and (last.from.line, last.from.word + last.size) == (run.from.line, run.from.word)
      and (last.to.line, last.to.word + last.size) == (run.to.line, run.to.word) {
    last.size += run.size
  } else {
    runs.push(run)
  }
}
