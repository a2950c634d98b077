// Undoes the wrapping of directions. A direction runs to its bracket's mate, which is looked for
// only as far as the next speech.
//
// Where the next speech begins depends on the form of the one that the direction is in. So
// `rows_of` joins up just the directions whose rows show that, and whoever knows the form asks
// `rows_to_mate` about the rest.
import unicode
import ./brackets
import ./openings { Form, before_brackets, is_name, is_worded_as_direction, ways_to_read }

// The rows that aren't blank, with a name's manner, or a direction that begins a row with a square
// bracket, joined into one.
pub fn rows_of(text: Str) -> List<Text> {
  var rows = text.lines().map(row => Text(unicode.trim(row))).filter(row => not row.is_empty())
  join_up(edit rows, rows_in_square_brackets)
  join_up(edit rows, rows_in_opening)
  rows
}

// `count_from` says how many rows to join, from the first that it's given. This works upward, since
// a name further down is what ends the search for a mate.
fn join_up(edit rows: List<Text>, count_from: fn([Text]) -> Int?) {
  for at in reverse 0..rows.size {
    count = count_from(rows[at..]) else continue
    rows[at] = rows[at..at + count].join(" ")
    rows.remove_range(at + 1, at + count)
  }
}

// A square bracket that begins a row is the exception, and runs to its mate even past a name.
fn rows_in_square_brackets(rows: [Text]) -> Int? {
  if not rows[0].starts_with("[") or rows[0].has(']') { return none }
  next = 1 + try rows[1..].find_where(row => row.has('[') or row.has(']'))
  if rows[next].has('[') { none } else { next + 1 }
}

// How many rows there are to an opening whose manner runs on from the first.
fn rows_in_opening(rows: [Text]) -> Int? {
  if not brackets.leaves_one_open(rows[0]) { return none }
  if not is_name(before_brackets(rows[0])) or is_worded_as_direction(rows[0]) { return none }

  // Which names end a speech depends on its form, which only shows after the mate. The fewest end
  // one that begins "NAME.".
  form = try ways_to_read(rows[..rows_to_mate(rows, :dot)].join(" "))?.usual.form
  count = rows_to_mate(rows, form)
  ways_to_read(rows[..count].join(" ")).map(_ => count)
}

// How many rows it takes for one to end with no mate still to come, in a speech of this form.
pub fn rows_to_mate(rows: [Text], form: Form?) -> Int {
  if form is none or not brackets.leaves_one_open(rows[0]) { return 1 }
  var end = 1
  while end < rows.size and not ends_speech(rows[end - 1], rows[end], form) { end += 1 }
  pairs = brackets.pairs_in(rows[..end].join("\n"))
  var count = 1, row_end = rows[0].size
  while pairs.any(pair => pair.open < row_end < pair.close) {
    row_end += 1 + rows[count].size
    count += 1
  }

  count
}

// Whether a row begins another speech, though a bracket is open. Wrapping can bring a name from a
// direction to the start of a row: "[She turns to" may be followed by "BO.]" or by "BO. He bows.]".
fn ends_speech(row_above: Str, row: Str, form: Form?) -> Bool {
  ways = ways_to_read(row) else return false
  opening = if form == :dot { ways.among_dots else ways.usual } else { ways.usual }
  closes_bracket = brackets.count_stray_closers(row) > brackets.count_stray_closers(opening.rest)
  is_mid_sentence = not unicode.split_suffix_where(row_above, unicode.is_letter).1.is_empty()
  if is_worded_as_direction(row) or closes_bracket or (opening.form == :dot and is_mid_sentence) {
    return false
  }

  opening.can_follow(form)
}
