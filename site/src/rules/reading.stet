// Reads a pasted scene.
import unicode
import ./brackets { Pair }
import ./openings { Form, Opening, before_brackets, is_name, is_worded_as_direction }
import ./script { Line, Script, Word }

// A name that's under one with no words yet may be a shout. `trusted` has those that were taken for
// names all the same. `sure` has the names that were anywhere else, and `speakers` has those of
// them that had words or a silent answer there.
data Reading {
  script: Script = Script { lines: [] },
  trusted: List<Text> = [],
  sure: Set<Text> = Set(),
  speakers: Set<Text> = Set(),
}

pub fn read_script(text: Str) -> Script {
  claim script.has_no_moves(result.lines)

  rows = with_manners_unwrapped(rows_of(text))
  found = openings.of_each(rows)
  first = read_rows(rows, found, _ => true)
  if first.trusted.all(name => first.speakers.has(name)) { return first.script }

  // A shout that was taken for a name cast doubt on the real name below it, so it takes a second
  // reading to find all the speakers.
  second = read_rows(rows, found, name => first.sure.has(name))
  read_rows(rows, found, name => second.speakers.has(name)).script
}

fn read_rows(rows: [Text], found: [Opening?], trusts: fn(Text) -> Bool) -> Reading {
  claim script.has_no_moves(result.script.lines)

  var lines = List<Line>(), speech: Opening? = none, is_line_open = false
  var reading = Reading {}, sure_name: Text? = none, last_spoken: Form? = none

  // The rows before this one carry on a direction that's already begun.
  var direction_end = 0
  for at, row in rows {
    invariant script.has_no_moves(lines)

    awaits_words = is_line_open and lines[lines.size - 1].words.is_empty()
    if at < direction_end {
      lines[lines.size - 1].words.append(words_of(row))
    } else if is_all_in_brackets(rows[at..], speech?.form) or is_worded_as_direction(row) {
      lines.push(Line { speaker: none, words: words_of(row) })
      is_line_open = false
    } else if found[at] is some(opening) and opening.can_follow(speech?.form, awaits_words) {
      lines.push(Line { speaker: tidy_name(opening.name), words: words_of(opening.rest) })
      (speech, is_line_open, sure_name) = (opening, true, tidy_name(opening.name))
      reading.sure.add(tidy_name(opening.name))
    } else if found[at] is some(opening)
        and awaits_words
        and opening.can_follow(last_spoken, false)
        and trusts(tidy_name(opening.name)) {
      lines.push(Line { speaker: tidy_name(opening.name), words: words_of(opening.rest) })
      (speech, sure_name) = (opening, none)
      reading.trusted.push(tidy_name(opening.name))
    } else if is_line_open {
      lines[lines.size - 1].words.append(words_of(row))
    } else {
      lines.push(Line { speaker: speech.map(it => tidy_name(it.name)), words: words_of(row) })
      is_line_open = true
    }

    has_words = is_line_open and not lines[lines.size - 1].words.is_empty()
    if has_words { last_spoken = speech?.form }
    is_silent_answer = is_line_open and before_brackets(row) != row
    if (has_words or is_silent_answer) and sure_name.take() is some(name) {
      reading.speakers.add(name)
    }

    direction_end = max(direction_end, at + rows_to_mate(rows[at..], speech?.form))
  }

  Reading { ..reading, script: Script { lines: lines.filter(line => not line.words.is_empty()) } }
}

// "SIR  TOBY" and "sir toby" are both "Sir Toby".
pub fn tidy_name(name: Str) -> Text {
  var tidy = "", is_initial = true
  for letter in unicode.words(name).join(" ").chars {
    tidy.push_char(if is_initial { unicode.upper_char(letter) } else { unicode.lower_char(letter) })
    is_initial = letter is ' ' | '-'
  }

  tidy
}

// The rows that aren't blank. A direction in square brackets is one row, even if it was wrapped.
fn rows_of(text: Str) -> List<Text> {
  raw = text.lines().map(row => Text(unicode.trim(row))).filter(row => not row.is_empty())
  var rows = List<Text>(), at = 0
  while at < raw.size {
    count = rows_in_brackets(raw[at..]) else 1
    rows.push(raw[at..at + count].join(" "))
    at += count
  }

  rows
}

fn rows_in_brackets(rows: [Text]) -> Int? {
  if not rows[0].starts_with("[") or rows[0].has(']') { return none }
  next = 1 + try rows[1..].find_where(row => row.has('[') or row.has(']'))
  if rows[next].has('[') { none } else { next + 1 }
}

// Makes one row of a name and the directions after it. This works upward, since a name further down
// is what ends the search for a mate.
fn with_manners_unwrapped(take rows: List<Text>) -> List<Text> {
  for at in reverse 0..rows.size {
    count = rows_in_opening(rows[at..]) else continue
    rows[at] = rows[at..at + count].join(" ")
    rows.remove_range(at + 1, at + count)
  }

  rows
}

// How many rows there are to an opening whose manner runs on from the first.
fn rows_in_opening(rows: [Text]) -> Int? {
  if not brackets.leaves_one_open(rows[0]) { return none }
  if not is_name(before_brackets(rows[0])) or is_worded_as_direction(rows[0]) { return none }

  // Which names end a speech depends on its form, which only shows after the mate. The fewest end
  // one that begins "NAME.".
  form = try openings.ways_to_read(rows[..rows_to_mate(rows, :dot)].join(" "))?.usual.form
  count = rows_to_mate(rows, form)
  openings.ways_to_read(rows[..count].join(" ")).map(_ => count)
}

// How many rows it takes for one to end with no mate still to come, in a speech of this form.
fn rows_to_mate(rows: [Text], speech: Form?) -> Int {
  if speech is none or not brackets.leaves_one_open(rows[0]) { return 1 }
  var end = 1
  while end < rows.size and not ends_speech(rows[end - 1], rows[end], speech) { end += 1 }
  pairs = brackets.pairs_in(rows[..end].join("\n"))
  var count = 1, row_end = rows[0].size
  while pairs.any(pair => pair.open < row_end < pair.close) {
    row_end += 1 + rows[count].size
    count += 1
  }

  count
}

// Whether a row begins another speech, though a bracket is open. Wrapping can bring a name from a
// direction to the start of a row: "[She turns to" may be followed by "BO.]" or by "BO. He bows.]".
fn ends_speech(row_above: Str, row: Str, speech: Form?) -> Bool {
  ways = openings.ways_to_read(row) else return false
  opening = if speech == :dot { ways.among_dots else ways.usual } else { ways.usual }
  closes_bracket = brackets.count_stray_closers(row) > brackets.count_stray_closers(opening.rest)
  is_mid_sentence = not unicode.split_suffix_where(row_above, unicode.is_letter).1.is_empty()
  if is_worded_as_direction(row) or closes_bracket or (opening.form == :dot and is_mid_sentence) {
    return false
  }

  opening.can_follow(speech, false)
}

fn words_of(text: Str) -> List<Word> { unicode.words(text).map(word => Word { text: word }) }

// Whether the first row is one direction, which doesn't run on into the next.
fn is_all_in_brackets(rows: [Text], speech: Form?) -> Bool {
  brackets.pairs_in(rows[0]).has(Pair { open: 0, close: rows[0].size - 1 })
    and rows_to_mate(rows, speech) == 1
}
