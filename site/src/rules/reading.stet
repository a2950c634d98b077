// Reads a pasted scene into lines. It's wrapping.stet that makes rows of the text, openings.stet
// that finds the names in them, and speeches.stet that settles which of those begin speeches.
import unicode
import ./script { Line, Script, Word }
import ./speeches { Speech }

pub fn read_script(text: Str) -> Script {
  claim script.has_no_moves(result.lines)

  Script { lines: speeches.speeches_in(text).flat_map(lines_of) }
}

// A direction has a line of its own, and the speech goes on in another. A name with no words makes
// none.
fn lines_of(speech: Speech) -> List<Line> {
  claim script.has_no_moves(result)

  speech.parts.map(part => Line {
    speaker: if part.is_direction { none } else { speech.name },
    words: unicode.words(part.text).map(word => Word { text: word }),
  })
}
