// Reads a pasted scene. A speech can begin in any of the usual ways:
//
//     VIOLA: What country, friends, is this?
//     CAPTAIN. This is Illyria, lady.
//     VIOLA
//     And what should I do in Illyria?
//     CAPTAIN  It is perchance that you yourself were saved.
import unicode
import ./brackets { Pair }
import ./script { Line, Script, Word }

pub const most_words_in_a_name = 4

pub const titles: List<Text> = [
  "MR.", "MRS.", "MS.", "DR.", "ST.", "REV.", "SGT.", "CAPT.", "COL.", "LT.", "GEN.", "PROF.",
  "MME.", "MLLE.",
]

// A row that begins with one of these is a direction, whatever follows.
const sure_direction_words: List<Text> = ["ACT", "SCENE", "Exeunt", "Exeunt."]

// These could also begin a row of a speech.
const direction_words: List<Text> = ["Enter", "Re-enter", "Exit", "Exit.", "Act", "Scene"]
const counting_words: List<Text> = ["a", "an", "the", "two", "three", "four", "certain", "several"]

// What sets a name apart from its speech.
type Form = colon | dot | gap | own_row

// The row that begins a speech. `rest` is what follows the name there.
data Opening { name: Text, rest: Text, form: Form }

// A name that's under one with no words yet may be a shout. `trusted` has those that were taken for
// names all the same. `sure` has the names that were anywhere else, and `speakers` has those of
// them that had words or a silent answer there.
data Reading {
  script: Script = Script { lines: [] },
  trusted: List<Text> = [],
  sure: Set<Text> = Set(),
  speakers: Set<Text> = Set(),
}

pub fn read_script(text: Str) -> Script {
  claim script.has_no_moves(result.lines)

  rows = with_manners_unwrapped(rows_of(text))
  openings = openings_of(rows)
  first = read_rows(rows, openings, _ => true)
  if first.trusted.all(name => first.speakers.has(name)) { return first.script }

  // A shout that was taken for a name cast doubt on the real name below it, so it takes a second
  // reading to find all the speakers.
  second = read_rows(rows, openings, name => first.sure.has(name))
  read_rows(rows, openings, name => second.speakers.has(name)).script
}

fn read_rows(rows: [Text], openings: [Opening?], trusts: fn(Text) -> Bool) -> Reading {
  claim script.has_no_moves(result.script.lines)

  var lines = List<Line>(), speech: Opening? = none, is_line_open = false
  var reading = Reading {}, sure_name: Text? = none, last_spoken: Form? = none

  // The rows before this one carry on a direction that's already begun.
  var direction_end = 0
  for at, row in rows {
    invariant script.has_no_moves(lines)

    awaits_words = is_line_open and lines[lines.size - 1].words.is_empty()
    if at < direction_end {
      lines[lines.size - 1].words.append(words_of(row))
    } else if is_all_in_brackets(rows[at..], speech?.form) or is_worded_as_direction(row) {
      lines.push(Line { speaker: none, words: words_of(row) })
      is_line_open = false
    } else if openings[at] is some(opening) and opening.can_follow(speech?.form, awaits_words) {
      lines.push(Line { speaker: tidy_name(opening.name), words: words_of(opening.rest) })
      (speech, is_line_open, sure_name) = (opening, true, tidy_name(opening.name))
      reading.sure.add(tidy_name(opening.name))
    } else if openings[at] is some(opening)
        and awaits_words
        and opening.can_follow(last_spoken, false)
        and trusts(tidy_name(opening.name)) {
      lines.push(Line { speaker: tidy_name(opening.name), words: words_of(opening.rest) })
      (speech, sure_name) = (opening, none)
      reading.trusted.push(tidy_name(opening.name))
    } else if is_line_open {
      lines[lines.size - 1].words.append(words_of(row))
    } else {
      lines.push(Line { speaker: speech.map(it => tidy_name(it.name)), words: words_of(row) })
      is_line_open = true
    }

    has_words = is_line_open and not lines[lines.size - 1].words.is_empty()
    if has_words { last_spoken = speech?.form }
    is_silent_answer = is_line_open and before_brackets(row) != row
    if (has_words or is_silent_answer) and sure_name.take() is some(name) {
      reading.speakers.add(name)
    }

    direction_end = max(direction_end, at + rows_to_mate(rows[at..], speech?.form))
  }

  Reading { ..reading, script: Script { lines: lines.filter(line => not line.words.is_empty()) } }
}

// "SIR  TOBY" and "sir toby" are both "Sir Toby".
pub fn tidy_name(name: Str) -> Text {
  var tidy = "", is_initial = true
  for letter in unicode.words(name).join(" ").chars {
    tidy.push_char(if is_initial { unicode.upper_char(letter) } else { unicode.lower_char(letter) })
    is_initial = letter is ' ' | '-'
  }

  tidy
}

// The rows that aren't blank. A direction in square brackets is one row, even if it was wrapped.
fn rows_of(text: Str) -> List<Text> {
  raw = text.lines().map(row => Text(unicode.trim(row))).filter(row => not row.is_empty())
  var rows = List<Text>(), at = 0
  while at < raw.size {
    count = rows_in_brackets(raw[at..]) else 1
    rows.push(raw[at..at + count].join(" "))
    at += count
  }

  rows
}

fn rows_in_brackets(rows: [Text]) -> Int? {
  if not rows[0].starts_with("[") or rows[0].has(']') { return none }
  next = 1 + try rows[1..].find_where(row => row.has('[') or row.has(']'))
  if rows[next].has('[') { none } else { next + 1 }
}

// Makes one row of a name and the directions after it. This works upward, since a name further down
// is what ends the search for a mate.
fn with_manners_unwrapped(take rows: List<Text>) -> List<Text> {
  for at in reverse 0..rows.size {
    count = rows_in_opening(rows[at..]) else continue
    rows[at] = rows[at..at + count].join(" ")
    rows.remove_range(at + 1, at + count)
  }

  rows
}

// How many rows there are to an opening whose manner runs on from the first.
fn rows_in_opening(rows: [Text]) -> Int? {
  if not brackets.leaves_one_open(rows[0]) { return none }
  if not is_name(before_brackets(rows[0])) or is_worded_as_direction(rows[0]) { return none }

  // Which names end a speech depends on its form, which only shows after the mate. The fewest end
  // one that begins "NAME.".
  form = try opening_of(rows[..rows_to_mate(rows, :dot)].join(" "))?.form
  count = rows_to_mate(rows, form)
  opening_of(rows[..count].join(" ")).map(_ => count)
}

// How many rows it takes for one to end with no mate still to come, in a speech of this form.
fn rows_to_mate(rows: [Text], speech: Form?) -> Int {
  if speech is none or not brackets.leaves_one_open(rows[0]) { return 1 }
  var end = 1
  while end < rows.size and not ends_speech(rows[end - 1], rows[end], speech) { end += 1 }
  pairs = brackets.pairs_in(rows[..end].join("\n"))
  var count = 1, row_end = rows[0].size
  while pairs.any(pair => pair.open < row_end < pair.close) {
    row_end += 1 + rows[count].size
    count += 1
  }

  count
}

// Whether a row begins another speech, though a bracket is open. Wrapping can bring a name from a
// direction to the start of a row: "[She turns to" may be followed by "BO.]" or by "BO. He bows.]".
fn ends_speech(row_above: Str, row: Str, speech: Form?) -> Bool {
  opening = opening_of(row, prefers_dot: speech == :dot) else return false
  closes_bracket = brackets.count_stray_closers(row) > brackets.count_stray_closers(opening.rest)
  is_mid_sentence = not unicode.split_suffix_where(row_above, unicode.is_letter).1.is_empty()
  if is_worded_as_direction(row) or closes_bracket or (opening.form == :dot and is_mid_sentence) {
    return false
  }

  opening.can_follow(speech, false)
}

fn words_of(text: Str) -> List<Word> { unicode.words(text).map(word => Word { text: word }) }

// Whether the first row is one direction, which doesn't run on into the next.
fn is_all_in_brackets(rows: [Text], speech: Form?) -> Bool {
  brackets.pairs_in(rows[0]).has(Pair { open: 0, close: rows[0].size - 1 })
    and rows_to_mate(rows, speech) == 1
}

fn is_worded_as_direction(row: Str) -> Bool {
  // "Enter MARIA" and "Enter a Messenger" are directions, but "Enter not here" may be verse.
  words = unicode.words(row)
  named = if words.size > 2 and counting_words.has(words[1]) { 2 } else { 1 }
  names_something = words.size == 1 or is_capitalized(words[named])
  is_among(sure_direction_words, words[0])
    or (is_among(direction_words, words[0]) and names_something)
}

// Some editions print their directions in capitals.
fn is_among(words: [Text], word: Str) -> Bool {
  words.any(it => word == it or word == unicode.upper(it))
}

// How each row would begin a speech. One that could be read in two ways goes by the rest of the
// text.
fn openings_of(rows: [Text]) -> List<Opening?> {
  prefers_gap = rows.any(surely_opens_with_gap)
  var openings = rows.map(row => opening_of(row, prefers_gap))
  if has_dotted_speeches(rows, openings) {
    for at, edit opening in openings {
      if opening?.form == :colon {
        opening = opening_of(rows[at], prefers_gap, prefers_dot: true)
      }
    }
  }

  openings
}

// Whether at least half of the speeches begin "NAME.", not counting one that's in doubt.
fn has_dotted_speeches(rows: [Text], openings: [Opening?]) -> Bool {
  var forms = List<Form>()
  for at, found in openings {
    opening = found else continue
    has_words = not opening.rest.is_empty() or openings.get(at + 1) is some(none)
    if has_words and is_in_capitals(opening.name) and not is_worded_as_direction(rows[at]) {
      forms.push(opening.form)
    }
  }

  forms.has(:dot) and 2 * forms.count(form => form == :dot) >= forms.size - 1
}

// "JUROR NO. 8: Guilty." and "BO. OK: go." look alike. The name runs to the colon, unless
// `prefers_dot`.
fn opening_of(row: Str, prefers_gap: Bool = false, prefers_dot: Bool = false) -> Opening? {
  first = first_opening_of(row, prefers_gap) else return opening_with_whole_name(row)
  if first.form != :dot { return first }
  whole = opening_with_whole_name(row) else return first
  is_longer = unicode.words(whole.name).size > unicode.words(first.name).size
  if is_longer and not (prefers_dot and whole.form == :colon) { whole } else { first }
}

// A name in capitals, dots and all, before a colon or a tab.
fn opening_with_whole_name(row: Str) -> Opening? {
  opening = if cut_at(row, ':') is some((before, rest)) and not without_manner(before).has('\t') {
    Opening { name: without_manner(before), rest, form: :colon }
  } else {
    (before_tab, after_tab) = try cut_at(row, '\t')
    name = without_manner(unicode.trim(before_tab).strip_suffix(".") else before_tab)
    Opening { name, rest: after_tab, form: :gap }
  }

  if is_name(opening.name) and is_in_capitals(opening.name) { opening } else { none }
}

// "SIR  TOBY." and "BO  NO." look alike. Such capitals are all one name, unless `prefers_gap`,
// which is for a text whose other rows show that it puts speeches beside their names.
fn first_opening_of(row: Str, prefers_gap: Bool) -> Opening? {
  gapped = opening_with_gap(row) else return opening_without_gap(row)
  other = opening_without_gap(row) else return gapped
  if other.name != gapped.name and is_in_capitals(other.name) and not prefers_gap { return other }

  // The gap wins if the other reading would take spoken words for the name or its manner.
  if spoken_count(gapped.rest) > spoken_count(other.rest) { gapped } else { other }
}

fn surely_opens_with_gap(row: Str) -> Bool {
  opening_with_gap(row) is not none
    and opening_of(row)?.form == :gap
    and not is_worded_as_direction(row)
}

fn spoken_count(text: Str) -> Int {
  brackets.enclosed(words_of(text).map(word => word.text)).count(is_direction => not is_direction)
}

// A gap is a tab, or two or more spaces.
fn opening_with_gap(row: Str) -> Opening? {
  var unread = row
  while not unread.is_empty() {
    (word, after_word) = unicode.split_prefix_where(unread, letter => not letter.is_space())
    (spaces, rest) = unicode.split_prefix_where(after_word, letter => letter.is_space())
    before = row[..row.size - after_word.size]
    is_gap = (spaces == "\t" or spaces.char_count() >= 2) and not titles.has(word)
    if is_gap and not brackets.leaves_one_open(before) {
      name = without_manner(before)
      if not (is_name(name) and is_in_capitals(name)) or rest.starts_with(":") { return none }
      return Opening { name, rest, form: :gap }
    }

    unread = rest
  }

  none
}

fn opening_without_gap(row: Str) -> Opening? {
  dotted = opening_with_dot(row)
  if cut_at(row, ':') is some((before, rest)) and is_name(without_manner(before)) {
    // In "VIOLA. Nay: stay", the colon is part of the speech.
    if dotted is none {
      return Opening { name: without_manner(before), rest, form: :colon }
    }
  }

  alone = without_manner(row)
  is_alone = is_name(alone) and is_in_capitals(alone)
  if dotted is none and is_alone {
    Opening { name: alone, rest: "", form: :own_row }
  } else {
    dotted
  }
}

// What's on each side of the first such mark that isn't within a manner.
fn cut_at(row: Str, mark: u8) -> (Str, Str)? {
  for at, byte in row.bytes {
    if byte == mark and not brackets.leaves_one_open(row[..at]) {
      return (row[..at], row[at + 1..])
    }
  }

  none
}

fn opening_with_dot(row: Str) -> Opening? {
  words = unicode.words(row)
  for last, word in words {
    if not word.ends_with(".") or titles.has(word) { continue }
    with_dot = words[..last + 1].join(" ")
    if brackets.leaves_one_open(with_dot) { continue }

    name = without_manner(with_dot[..with_dot.size - 1])
    if not (is_name(name) and is_in_capitals(name)) { return none }
    return Opening { name, rest: words[last + 1..].join(" "), form: :dot }
  }

  none
}

// Some rows only look like openings: a shouted "NO." under a name that has no words yet, or
// "Marry: I will" in a script whose names take no colon.
fn Opening.can_follow(self, speech: Form?, awaits_words: Bool) -> Bool {
  match @form {
    :gap => true
    :dot | :own_row => not awaits_words
    :colon => is_in_capitals(@name) or speech is none or speech == :colon
  }
}

// Drops the "(aside)" from "VIOLA (aside)", but never a word that's spoken.
fn without_manner(text: Str) -> Str {
  whole = unicode.trim(text)
  if not (whole.ends_with(")") or whole.ends_with("]")) { return whole }
  name = before_brackets(whole)
  if spoken_count(whole[name.size..]) == 0 { unicode.trim(name) } else { whole }
}

fn before_brackets(text: Str) -> Str { text.cut('(').0.cut('[').0 }

fn is_name(text: Str) -> Bool {
  words = unicode.words(text)
  1 <= words.size <= most_words_in_a_name
    and is_capitalized(words[0])
    and is_capitalized(words[words.size - 1])
    and text.chars.any(unicode.is_letter)
    and not text.chars.any(letter => letter is '!' | '?' | ',' | ';' | ':' | '(' | '[')
}

// A script that has no capitals, such as Japanese, counts too.
pub fn is_capitalized(word: Str) -> Bool {
  for initial in word.chars { return not unicode.is_lower(initial) }
  false
}

fn is_in_capitals(text: Str) -> Bool {
  text.chars.list().count(unicode.is_upper) >= 2 and not text.chars.any(unicode.is_lower)
}
