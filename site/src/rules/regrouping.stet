// Finds the speeches that a new draft has split or joined, with their words left as they were.
//
// Such lines fall into runs of words, each of which is in one old line and one new one. A split or
// a join is a chain of runs that uses up all of its lines. Between two runs there may be whole
// lines that only one draft has, or a speaker's name that one draft reads as words.
import unicode
import ./openings
import ./script { Cue, Line }
import ./word_runs { Run }

// The runs of every line that was split or joined, in order.
pub fn find_runs(before: [Line], after: [Line]) -> List<Run> {
  names =
    Set.of((before + after).flat_map(line => unicode.words(line.speaker else "").map(script.bare)))

  // Only the lines between the first change and the last are searched.
  (old_keys, new_keys) = (before.map(key_of), after.map(key_of))
  top = old_keys.common_prefix(new_keys).size
  bottom = old_keys[top..].common_suffix(new_keys[top..]).size
  runs = search(
    List.filled_by(before.size - top - bottom, at => Wording(before[top + at], top + at, names)),
    List.filled_by(after.size - top - bottom, at => Wording(after[top + at], top + at, names)),
  )
  runs.filter(run => {
    // A line that's still in one run, and still its speaker's, has only been reworded.
    before[run.from.line].speaker != after[run.to.line].speaker
      or runs.count(it => it.from.line == run.from.line or it.to.line == run.to.line) > 1
  })
}

// Whether these runs split a speech, and the draft changes nothing but what they split and join.
pub fn only_splits_and_joins(before: [Line], after: [Line], runs: [Run]) -> Bool {
  (of_old_lines, of_new_lines) =
    (runs.chunks_by(it => it.from.line), runs.chunks_by(it => it.to.line))
  of_old_lines.any(parts => parts.size > 1)
    and texts_outside(before, of_new_lines, it => it.from.line)
      == texts_outside(after, of_old_lines, it => it.to.line)
}

// Whether no new line has words besides those of its runs, such as one that was taken for a name.
pub fn fill_their_lines(runs: [Run], after: [Line]) -> Bool {
  of_new_lines = runs.chunks_by(it => it.to.line)
  of_new_lines.all(parts => parts.sum(it => it.size) == after[parts[0].to.line].words.size)
}

// The lines that aren't anywhere from a group's first run to its last. Their speakers are left
// out, since a name that's put in or deleted also decides who goes on after a direction.
fn texts_outside(lines: [Line], groups: [[Run]], line_of: fn(Run) -> Size) -> List<Text> {
  var texts = lines.map(line => some(line.text()))
  for parts in groups {
    texts[line_of(parts[0])..line_of(parts[parts.size - 1]) + 1].fill(none)
  }

  texts.filter_map(text => text)
}

fn key_of(line: Line) -> (Text?, Text) { (line.speaker, line.text()) }

// A line, ready to compare. `phrase` is its bare words, with a space on both sides of each. If a
// run stops before word w, `onward[w]` has the places where the next can begin: there, or past a
// name.
data Wording {
  number: Size,
  speaker: Text?,
  words: List<Text>,
  bare: List<Text>,
  phrase: Text,
  onward: List<List<Size>>,
  has_moves: Bool,
}

fn Wording.new(line: Line, number: Size, names: Set<Text>) -> Wording {
  (words, speakers) = (line.words.map(word => word.text), line.speakers())
  bare = words.map(word => script.bare(word))
  is_named = bare.map(word => names.has(word))
  Wording {
    number,
    speaker: line.speaker,
    words,
    bare,
    phrase: " {bare.join(" ")} ",
    onward: List.filled_by(words.size, start => places_onward(line, speakers, is_named, start)),
    has_moves: line.words.any(word => word.moves.size > 0),
  }
}

// A missed name may have a manner in brackets, and may be misspelled. At either end of a line, only
// one run is beside it to vouch for it, so there it needs a word from some speaker's name.
fn places_onward(line: Line, speakers: [Text?], is_named: [Bool], start: Size) -> List<Size> {
  var places: List<Size> = [start], name_size = 0
  for at in start..line.words.size {
    if speakers[at] == line.speaker {
      name_size += 1
      could_be_name = is_named[at] or openings.is_capitalized(line.words[at].text)
      if not could_be_name or name_size > openings.most_words_in_a_name { break }
    }

    is_at_an_end = start == 0 or at + 1 == line.words.size
    if not is_at_an_end or is_named[start..at + 1].has(true) { places.push(at + 1) }
  }

  places
}

// The best account of an edit keeps the most words of speeches. Ties go to the one that leaves the
// most words with their speaker, then to the one that leaves the most lines whole, and then to the
// lines that have moves.
data Score { kept: Int = 0, same_speaker: Int = 0, wholeness: Int = 0, with_moves: Int = 0 }
Score is Ordered

// An account of the two scripts up to some point. `last` is where its last run is in the links.
data Account { score: Score = Score {}, last: Size? = none }
data Link { run: Run, previous: Size? }

fn Account.keeping(take self, size: Size, before: Wording, after: Wording) -> Account {
  if before.speaker is not none or after.speaker is not none { @score.kept += size }
  if before.speaker == after.speaker { @score.same_speaker += size }
  if before.has_moves { @score.with_moves += 1 }
  self
}

fn Account.add(edit self, run: Run, edit links: List<Link>) {
  links.push(Link { run, previous: @last })
  @last = links.size - 1
  @score.wholeness -= 1
}

fn Account.runs(self, links: [Link]) -> List<Run> {
  var runs = List<Run>(), next = @last
  while next is some(at) {
    runs.push(links[at].run)
    next = links[at].previous
  }

  runs.reversed()
}

fn Account.improve(edit self, other: Account) {
  if other.score > @score { self = other }
}

// The best accounts that stop partway through a line, under the word that each stops before.
type Stops = Map<Size, Account>

fn search(before: [Wording], after: [Wording]) -> List<Run> {
  // above[j] is the best account of after[..j] and the old lines above this one.
  var above = List.filled(after.size + 1, Account {}), links = List<Link>()
  var new_stops = List.filled(after.size, Stops())
  for old_line in before {
    var row = above, old_stops = Stops()
    for j, new_line in after {
      row[j + 1].improve(row[j])
      if is_same_line(old_line, new_line) {
        size = min(old_line.words.size, new_line.words.size)
        row[j + 1].improve(above[j].keeping(size, old_line, new_line))
      }

      var steps = steps_from(above[j], old_line, 0, new_line, 0)
      drop_hopeless(edit old_stops, old_line, above[j])
      drop_hopeless(edit new_stops[j], new_line, above[j])
      for word, account in old_stops {
        steps.append(steps_from(account, old_line, word, new_line, 0))
      }

      for word, account in new_stops[j] {
        steps.append(steps_from(account, old_line, 0, new_line, word))
      }

      for (so_far, run) in steps {
        var account = so_far.keeping(run.size, old_line, new_line)
        account.add(run, edit links)
        (old_stop, new_stop) = (run.from.word + run.size, run.to.word + run.size)
        if old_line.can_end_at(old_stop) and new_line.can_end_at(new_stop) {
          row[j + 1].improve(account)
        }

        if old_stop < old_line.words.size {
          old_stops.get_or_insert(old_stop, account).improve(account)
        } else if new_stop < new_line.words.size {
          new_stops[j].get_or_insert(new_stop, account).improve(account)
        }
      }
    }

    above = row
  }

  above[after.size].runs(links)
}

// Gives up on the accounts that the rest of their line couldn't bring level with a rival.
fn drop_hopeless(edit stops: Stops, line: Wording, rival: Account) {
  if stops.size == 0 { return }
  stops.retain((word, account) => account.score.kept + line.words.size - word >= rival.score.kept)
}

// A line that's only been trimmed, added to or given to someone else has no runs. But its words
// count as kept, or trimming "Go. Now." above another line's "Now." would look like a split.
fn is_same_line(before: Wording, after: Wording) -> Bool {
  if before.speaker != after.speaker { return before.words == after.words }
  before.phrase.contains(after.phrase) or after.phrase.contains(before.phrase)
}

// The runs that could come next in an account. Each goes to the end of one line or the other.
// Capitals and punctuation often change at a seam, so they only count if the speakers differ.
fn steps_from(
  so_far: Account,
  before: Wording,
  old_word: Size,
  after: Wording,
  new_word: Size,
) -> List<(Account, Run)> {
  // A scene from a file may have a line with no words.
  if before.words.is_empty() { return [] }

  var steps = List<(Account, Run)>()
  for from in before.onward[old_word] {
    for to in after.onward[new_word] {
      size = min(before.words.size - from, after.words.size - to)
      if size == 0 or (size == before.words.size and size == after.words.size) { continue }
      if before.bare[from] != after.bare[to] { continue }
      is_match = if before.speaker == after.speaker {
        before.bare[from..from + size] == after.bare[to..to + size]
      } else {
        before.words[from..from + size] == after.words[to..to + size]
      }

      if is_match {
        (old_cue, new_cue) =
          (Cue { line: before.number, word: from }, Cue { line: after.number, word: to })
        steps.push((so_far, Run { from: old_cue, to: new_cue, size }))
      }
    }
  }

  steps
}

// Whether nothing is left of the line but a name, at most.
fn Wording.can_end_at(self, word: Size) -> Bool {
  word == @words.size or @onward[word].has(@words.size)
}
