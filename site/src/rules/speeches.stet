// Divides a text's rows among its speeches.
//
// The hard part is a name that comes straight under one with no words yet. It may begin the next
// speech, after a title or a silent answer, or it may be the first name's words, as "NO." is under
// "BO (angrily)". Such a name is in doubt, and is believed only if it speaks somewhere else.
import ./brackets { Pair }
import ./openings { Form, Opening, before_brackets, is_worded_as_direction, tidy_name }
import ./wrapping { rows_to_mate }

// A direction on a row of its own, or all the words between two of those.
pub data Part { text: Text, is_direction: Bool }

// A name, and all that's under it before the next. What's above the first is a speech with no name.
pub type Speech {
  pub readonly name: Text? = none,
  pub readonly parts: List<Part> = [],
  form: Form? = none,
  has_manner: Bool = false,
  is_in_doubt: Bool = false,
}

pub fn speeches_in(text: Str) -> List<Speech> {
  rows = wrapping.rows_of(text)
  found = openings.of_each(rows)

  // In most texts, every name that's in doubt can be believed.
  believing_all = divide(rows, found, _ => true)
  known = speakers_beyond_doubt(believing_all)
  if believing_all.all(it => it.name is not some(name) or not it.is_in_doubt or known.has(name)) {
    return believing_all
  }

  // Otherwise a shout was believed, which cast doubt on the real name below it, and so may have
  // hidden a speaker. Leaving out the names that are only ever in doubt brings those back.
  named = names_beyond_doubt(believing_all, _ => true)
  speakers = speakers_beyond_doubt(divide(rows, found, name => named.has(name)))
  divide(rows, found, name => speakers.has(name))
}

fn names_beyond_doubt(all: [Speech], counts: fn(Speech) -> Bool) -> Set<Text> {
  Set.of(all.filter_map(it => if not it.is_in_doubt and counts(it) { it.name } else { none }))
}

// A silent answer counts, but a bare name, such as a title or a shout, doesn't.
fn speakers_beyond_doubt(all: [Speech]) -> Set<Text> {
  names_beyond_doubt(all, it => it.has_words() or it.has_manner)
}

// `found` has each row's opening. A name that's in doubt begins a speech if `is_believed`.
fn divide(rows: [Text], found: [Opening?], is_believed: fn(Text) -> Bool) -> List<Speech> {
  var done = List<Speech>(), current = Speech {}, last_spoken: Form? = none, at = 0
  while at < rows.size {
    var text = rows[at]
    is_direction = is_all_in_brackets(rows[at..], current.form) or is_worded_as_direction(text)
    if not is_direction
        and found[at] is some(opening)
        and current.next(opening, text, last_spoken) is some(next)
        and (not next.is_in_doubt or is_believed(tidy_name(opening.name))) {
      done.push(replace(edit current, next))
      text = opening.rest
    }

    // A direction that's still open takes the rows below with it, whatever they look like.
    end = at + rows_to_mate(rows[at..], current.form)
    for row in rows[at + 1..end] { text += " {row}" }
    at = end
    if text.is_empty() { continue }
    current.add(Part { text, is_direction })
    if not is_direction { last_spoken = current.form }
  }

  done + [current]
}

// The speech that this row's opening would begin, or none if the row can only be more of this one.
// A title or a silent answer doesn't show what form the text's names have, so `last_spoken` is that
// of the last speech that had words.
fn Speech.next(self, opening: Opening, row: Str, last_spoken: Form?) -> Speech? {
  awaits_words = @name is not none and @parts.is_empty()
  could_be_a_shout = awaits_words and opening.form is :dot | :own_row
  is_in_doubt = could_be_a_shout or not opening.can_follow(@form)
  if is_in_doubt and not (awaits_words and opening.can_follow(last_spoken)) { return none }
  Speech {
    name: tidy_name(opening.name),
    form: opening.form,
    has_manner: before_brackets(row) != row,
    is_in_doubt,
  }
}

fn Speech.add(edit self, take part: Part) {
  if edit @parts.last() is some(last) and not last.is_direction and not part.is_direction {
    last.text += " {part.text}"
  } else {
    @parts.push(part)
  }
}

fn Speech.has_words(self) -> Bool { @parts.any(part => not part.is_direction) }

// Whether the first row is one direction, which doesn't run on into the next.
fn is_all_in_brackets(rows: [Text], form: Form?) -> Bool {
  brackets.pairs_in(rows[0]).has(Pair { open: 0, close: rows[0].size - 1 })
    and rows_to_mate(rows, form) == 1
}
