// A scene's whole text as one run of tokens, with the speakers' names left in, as a director sees
// it when she deletes from it or adds to it.
import unicode
import ./openings
import ./script { Cue, Script }

// A name's tokens include its manner, if it has one.
pub type Role = name | speech | direction

// What a token comes after. Names, and the first word of each line, count as beginning a sentence.
pub type Break = sentence | clause | space

// A word, or a part of one such as "late—and", since a cut can end at the dash. `key` is what stays
// the same if its capitals or punctuation are mended. A mark is punctuation that stands alone, such
// as a dash between spaces. `speaker`, `cue` and `moves` are the whole word's.
pub data Token {
  text: Text,
  key: Text,
  is_mark: Bool = false,
  role: Role = :name,
  speaker: Text? = none,
  cue: Cue? = none,
  moves: Size = 0,
  starts_word: Bool = true,
  starts_line: Bool = false,
  follows: Break = :sentence,
}

// The lines are looked for in the source, which isn't read again, since an earlier version may have
// read it differently. This is none if they aren't there.
pub fn tokens_of(source: Str, as_read: Script) -> List<Token>? {
  rows = source.lines().map(row => unicode.words(row).join(" ")).filter(row => not row.is_empty())
  text = "\n{rows.join("\n")}\n"
  flat = text.replace("\n", " ")

  var tokens = List<Token>(), done = 0
  for number, line in as_read.lines {
    (wanted, speakers, first) = (line.text(), line.speakers(), tokens.size)
    start = try find_line(text, flat, wanted, done)
    tokens.append(name_tokens(flat[done..start]))
    done = start + wanted.size

    // A direction within a speech neither begins nor ends a spoken sentence.
    var in_speech = Break.sentence, in_direction = Break.sentence
    for index, word in line.words {
      edit latest = if speakers[index] is none { in_direction } else { in_speech }
      for token in take parts_of(word.text) {
        follows = replace(edit latest, break_after(token.text))
        tokens.push(Token {
          ..token,
          role: if speakers[index] is none { :direction } else { :speech },
          speaker: speakers[index],
          cue: Cue { line: number, word: index },
          moves: word.moves.size,
          follows,
        })
      }
    }

    if edit tokens.get(first) is some(token) { token.starts_line = true }
  }

  tokens.append(name_tokens(flat[done..]))
  tokens
}

// A line begins after a space or its name's colon, and ends with a row. `flat` is `text` with a
// space at each row's end.
fn find_line(text: Str, flat: Str, wanted: Str, from: Int) -> Int? {
  var start = from
  while start < flat.size {
    start += try flat.bytes[start..].find_bytes(wanted)
    if flat.get(start - 1) is some(' ' | ':') and text.get(start + wanted.size) == '\n' {
      return start
    }

    start += 1
  }

  none
}

fn break_after(part: Str) -> Break {
  marks = unicode.split_suffix_where(part, unicode.is_punctuation_or_symbol).1
  if marks.is_empty() or openings.titles.has(unicode.upper(part)) { return :space }
  if marks.chars.any(mark => mark is '.' | '!' | '?' | '…') { :sentence } else { :clause }
}

fn name_tokens(text: Str) -> List<Token> { unicode.words(text).flat_map(parts_of) }

// A new part begins wherever a word goes on after punctuation, other than an apostrophe.
fn parts_of(word: Str) -> List<Token> {
  var parts = List<Token>(), start = 0, has_letters = false, has_ended = false
  for (at, letter) in unicode.char_indices(word) {
    if not unicode.is_punctuation_or_symbol(letter) {
      if has_ended {
        parts.push(part_of(word, start, at))
        start = at
      }

      (has_letters, has_ended) = (true, false)
    } else if letter is not '\'' | '’' {
      has_ended = has_letters
    }
  }

  parts.push(part_of(word, start, word.size))
  parts
}

fn part_of(word: Str, start: Int, end: Int) -> Token {
  text = word[start..end]
  bare = script.bare(text)
  is_mark = bare.is_empty()
  Token { text, key: if is_mark { text } else { bare }, is_mark, starts_word: start == 0 }
}
