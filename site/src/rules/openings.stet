// Tells which rows begin a speech, and under what name. A speech can begin in any of the usual
// ways:
//
//     VIOLA: What country, friends, is this?
//     CAPTAIN. This is Illyria, lady.
//     VIOLA
//     And what should I do in Illyria?
//     CAPTAIN  It is perchance that you yourself were saved.
import unicode
import ./brackets

pub const most_words_in_a_name = 4

pub const titles: List<Text> = [
  "MR.", "MRS.", "MS.", "DR.", "ST.", "REV.", "SGT.", "CAPT.", "COL.", "LT.", "GEN.", "PROF.",
  "MME.", "MLLE.",
]

// A row that begins with one of these is a direction, whatever follows.
const sure_direction_words: List<Text> = ["ACT", "SCENE", "Exeunt", "Exeunt."]

// These could also begin a row of a speech.
const direction_words: List<Text> = ["Enter", "Re-enter", "Exit", "Exit.", "Act", "Scene"]
const counting_words: List<Text> = ["a", "an", "the", "two", "three", "four", "certain", "several"]

// What sets a name apart from its speech.
pub type Form = colon | dot | gap | own_row

// The row that begins a speech. `rest` is what follows the name there.
pub data Opening { name: Text, rest: Text, form: Form }

// A row may read in a second way, which the rest of its text would call for.
pub data Ways {
  usual: Opening,

  // "BO  NO." is usually one name, as "SIR  TOBY." is. Here the gap ends the name.
  among_gaps: Opening? = none,

  // "BO. OK: go." usually has a name that runs to the colon, as "JUROR NO. 8: Guilty." does. Here
  // the dot ends it.
  among_dots: Opening? = none,
}

// How each row would begin a speech, going by the forms that the whole text uses.
pub fn of_each(rows: [Text]) -> List<Opening?> {
  all_ways = rows.map(row => ways_to_read(row))
  has_gaps = has_gapped_speeches(rows, all_ways)
  var found =
    all_ways.map(ways => if has_gaps { ways?.among_gaps else ways?.usual } else { ways?.usual })
  if has_dotted_speeches(rows, found) {
    for at, edit opening in found {
      if opening?.form == :colon and all_ways[at]?.among_dots is some(dotted) { opening = dotted }
    }
  }

  found
}

// Whether some speech can only be read as coming after a gap.
fn has_gapped_speeches(rows: [Text], all_ways: [Ways?]) -> Bool {
  for at, row in rows {
    if all_ways[at]?.usual.form == :gap
        and ended_by_gap(row) is not none
        and not is_worded_as_direction(row) {
      return true
    }
  }

  false
}

// Whether at least half of the speeches begin "NAME.", not counting one that's in doubt.
fn has_dotted_speeches(rows: [Text], found: [Opening?]) -> Bool {
  var forms = List<Form>()
  for at, row in rows {
    opening = found[at] else continue
    has_words = not opening.rest.is_empty() or found.get(at + 1) is some(none)
    if has_words and is_in_capitals(opening.name) and not is_worded_as_direction(row) {
      forms.push(opening.form)
    }
  }

  forms.has(:dot) and 2 * forms.count(form => form == :dot) >= forms.size - 1
}

// The ways that a row could begin a speech, or none if it doesn't begin with a name.
pub fn ways_to_read(row: Str) -> Ways? {
  gapped = ended_by_gap(row)

  // The dot comes first, since in "VIOLA. Nay: stay" the colon is part of the speech.
  marked = ended_by_dot(row)
    else ended_by_colon(row)
    else on_its_own_row(row)
    else return Ways { usual: try (gapped else with_dots_and_all(row)) }

  // A gap matters only if the other reading would take spoken words for the name or its manner.
  // That settles it, unless those words are capitals that could be the rest of the name.
  gap_matters = gapped is some(it) and spoken_count(it.rest) > spoken_count(marked.rest)
  among_gaps = if gap_matters { gapped } else { none }
  if among_gaps is some(it) and (it.name == marked.name or not is_in_capitals(marked.name)) {
    return Ways { usual: it }
  }

  if marked.form == :dot
      and with_dots_and_all(row) is some(whole)
      and unicode.words(whole.name).size > unicode.words(marked.name).size {
    return Ways {
      usual: whole,
      among_gaps,
      among_dots: if whole.form == :colon { marked } else { none },
    }
  }

  Ways { usual: marked, among_gaps }
}

// A gap is a tab, or two or more spaces.
fn ended_by_gap(row: Str) -> Opening? {
  var unread = row
  while not unread.is_empty() {
    (word, after_word) = unicode.split_prefix_where(unread, letter => not letter.is_space())
    (spaces, rest) = unicode.split_prefix_where(after_word, letter => letter.is_space())
    before = row[..row.size - after_word.size]
    is_gap = (spaces == "\t" or spaces.char_count() >= 2) and not titles.has(word)
    if is_gap and not brackets.leaves_one_open(before) {
      name = without_manner(before)
      if not (is_name(name) and is_in_capitals(name)) or rest.starts_with(":") { return none }
      return Opening { name, rest, form: :gap }
    }

    unread = rest
  }

  none
}

fn ended_by_dot(row: Str) -> Opening? {
  words = unicode.words(row)
  for last, word in words {
    if not word.ends_with(".") or titles.has(word) { continue }
    with_dot = words[..last + 1].join(" ")
    if brackets.leaves_one_open(with_dot) { continue }

    name = without_manner(with_dot[..with_dot.size - 1])
    if not (is_name(name) and is_in_capitals(name)) { return none }
    return Opening { name, rest: words[last + 1..].join(" "), form: :dot }
  }

  none
}

// This is the only form whose name needn't be in capitals.
fn ended_by_colon(row: Str) -> Opening? {
  (before, rest) = try cut_at(row, ':')
  name = without_manner(before)
  if is_name(name) { Opening { name, rest, form: :colon } } else { none }
}

fn on_its_own_row(row: Str) -> Opening? {
  name = without_manner(row)
  if is_name(name) and is_in_capitals(name) {
    Opening { name, rest: "", form: :own_row }
  } else {
    none
  }
}

// A name in capitals before a colon or a tab, which no dot ends.
fn with_dots_and_all(row: Str) -> Opening? {
  opening = if cut_at(row, ':') is some((before, rest)) and not without_manner(before).has('\t') {
    Opening { name: without_manner(before), rest, form: :colon }
  } else {
    (before_tab, after_tab) = try cut_at(row, '\t')
    name = without_manner(unicode.trim(before_tab).strip_suffix(".") else before_tab)
    Opening { name, rest: after_tab, form: :gap }
  }

  if is_name(opening.name) and is_in_capitals(opening.name) { opening } else { none }
}

// A name that isn't in capitals can't follow a speech whose name has no colon. So "Marry: I will"
// is spoken there.
pub fn Opening.can_follow(self, above: Form?) -> Bool {
  @form != :colon or is_in_capitals(@name) or above is none or above == :colon
}

// "SIR  TOBY" and "sir toby" are both "Sir Toby".
pub fn tidy_name(name: Str) -> Text {
  var tidy = "", is_initial = true
  for letter in unicode.words(name).join(" ").chars {
    tidy.push_char(if is_initial { unicode.upper_char(letter) } else { unicode.lower_char(letter) })
    is_initial = letter is ' ' | '-'
  }

  tidy
}

// An entrance, an exit or a heading, which is no name and nobody's words.
pub fn is_worded_as_direction(row: Str) -> Bool {
  // "Enter MARIA" and "Enter a Messenger" are directions, but "Enter not here" may be verse.
  words = unicode.words(row)
  named = if words.size > 2 and counting_words.has(words[1]) { 2 } else { 1 }
  names_something = words.size == 1 or is_capitalized(words[named])
  is_among(sure_direction_words, words[0])
    or (is_among(direction_words, words[0]) and names_something)
}

// Some editions print their directions in capitals.
fn is_among(words: [Text], word: Str) -> Bool {
  words.any(it => word == it or word == unicode.upper(it))
}

// What's on each side of the first such mark that isn't within a manner.
fn cut_at(row: Str, mark: u8) -> (Str, Str)? {
  for at, byte in row.bytes {
    if byte == mark and not brackets.leaves_one_open(row[..at]) {
      return (row[..at], row[at + 1..])
    }
  }

  none
}

fn spoken_count(text: Str) -> Int {
  brackets.enclosed(unicode.words(text).map(word => Text(word)))
    .count(is_direction => not is_direction)
}

// Drops the "(aside)" from "VIOLA (aside)", but never a word that's spoken.
fn without_manner(text: Str) -> Str {
  whole = unicode.trim(text)
  if not (whole.ends_with(")") or whole.ends_with("]")) { return whole }
  name = before_brackets(whole)
  if spoken_count(whole[name.size..]) == 0 { unicode.trim(name) } else { whole }
}

pub fn before_brackets(text: Str) -> Str { text.cut('(').0.cut('[').0 }

pub fn is_name(text: Str) -> Bool {
  words = unicode.words(text)
  1 <= words.size <= most_words_in_a_name
    and is_capitalized(words[0])
    and is_capitalized(words[words.size - 1])
    and text.chars.any(unicode.is_letter)
    and not text.chars.any(letter => letter is '!' | '?' | ',' | ';' | ':' | '(' | '[')
}

// A script that has no capitals, such as Japanese, counts too.
pub fn is_capitalized(word: Str) -> Bool {
  for initial in word.chars { return not unicode.is_lower(initial) }
  false
}

fn is_in_capitals(text: Str) -> Bool {
  text.chars.list().count(unicode.is_upper) >= 2 and not text.chars.any(unicode.is_lower)
}
