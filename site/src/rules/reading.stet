// Reads a pasted scene.
import unicode
import ./brackets { Pair }
import ./openings { Form, Opening, before_brackets, is_name, is_worded_as_direction }
import ./script { Line, Script, Word }
import ./wrapping { rows_to_mate }

// A name that's under one with no words yet may be a shout. `trusted` has those that were taken for
// names all the same. `sure` has the names that were anywhere else, and `speakers` has those of
// them that had words or a silent answer there.
data Reading {
  script: Script = Script { lines: [] },
  trusted: List<Text> = [],
  sure: Set<Text> = Set(),
  speakers: Set<Text> = Set(),
}

pub fn read_script(text: Str) -> Script {
  claim script.has_no_moves(result.lines)

  rows = wrapping.rows_of(text)
  found = openings.of_each(rows)
  first = read_rows(rows, found, _ => true)
  if first.trusted.all(name => first.speakers.has(name)) { return first.script }

  // A shout that was taken for a name cast doubt on the real name below it, so it takes a second
  // reading to find all the speakers.
  second = read_rows(rows, found, name => first.sure.has(name))
  read_rows(rows, found, name => second.speakers.has(name)).script
}

fn read_rows(rows: [Text], found: [Opening?], trusts: fn(Text) -> Bool) -> Reading {
  claim script.has_no_moves(result.script.lines)

  var lines = List<Line>(), speech: Opening? = none, is_line_open = false
  var reading = Reading {}, sure_name: Text? = none, last_spoken: Form? = none

  // The rows before this one carry on a direction that's already begun.
  var direction_end = 0
  for at, row in rows {
    invariant script.has_no_moves(lines)

    awaits_words = is_line_open and lines[lines.size - 1].words.is_empty()
    if at < direction_end {
      lines[lines.size - 1].words.append(words_of(row))
    } else if is_all_in_brackets(rows[at..], speech?.form) or is_worded_as_direction(row) {
      lines.push(Line { speaker: none, words: words_of(row) })
      is_line_open = false
    } else if found[at] is some(opening) and opening.can_follow(speech?.form, awaits_words) {
      lines.push(Line { speaker: tidy_name(opening.name), words: words_of(opening.rest) })
      (speech, is_line_open, sure_name) = (opening, true, tidy_name(opening.name))
      reading.sure.add(tidy_name(opening.name))
    } else if found[at] is some(opening)
        and awaits_words
        and opening.can_follow(last_spoken, false)
        and trusts(tidy_name(opening.name)) {
      lines.push(Line { speaker: tidy_name(opening.name), words: words_of(opening.rest) })
      (speech, sure_name) = (opening, none)
      reading.trusted.push(tidy_name(opening.name))
    } else if is_line_open {
      lines[lines.size - 1].words.append(words_of(row))
    } else {
      lines.push(Line { speaker: speech.map(it => tidy_name(it.name)), words: words_of(row) })
      is_line_open = true
    }

    has_words = is_line_open and not lines[lines.size - 1].words.is_empty()
    if has_words { last_spoken = speech?.form }
    is_silent_answer = is_line_open and before_brackets(row) != row
    if (has_words or is_silent_answer) and sure_name.take() is some(name) {
      reading.speakers.add(name)
    }

    direction_end = max(direction_end, at + rows_to_mate(rows[at..], speech?.form))
  }

  Reading { ..reading, script: Script { lines: lines.filter(line => not line.words.is_empty()) } }
}

// "SIR  TOBY" and "sir toby" are both "Sir Toby".
pub fn tidy_name(name: Str) -> Text {
  var tidy = "", is_initial = true
  for letter in unicode.words(name).join(" ").chars {
    tidy.push_char(if is_initial { unicode.upper_char(letter) } else { unicode.lower_char(letter) })
    is_initial = letter is ' ' | '-'
  }

  tidy
}

fn words_of(text: Str) -> List<Word> { unicode.words(text).map(word => Word { text: word }) }

// Whether the first row is one direction, which doesn't run on into the next.
fn is_all_in_brackets(rows: [Text], form: Form?) -> Bool {
  brackets.pairs_in(rows[0]).has(Pair { open: 0, close: rows[0].size - 1 })
    and rows_to_mate(rows, form) == 1
}
