// Finds what's in square or round brackets.
import unicode

// The places of a bracket and its mate, in bytes.
pub data Pair { open: Size, close: Size }

// A closing bracket's mate is the nearest one of its kind that's still open.
pub fn pairs_in(text: Str) -> List<Pair> {
  claim every pair in result { pair.open < pair.close < text.size }

  var pairs = List<Pair>(), square = List<Size>(), round = List<Size>()
  for at, byte in text.bytes {
    match byte {
      '[' => square.push(at)
      '(' => round.push(at)
      ']' => if square.pop() is some(open) { pairs.push(Pair { open, close: at }) }
      ')' => if round.pop() is some(open) { pairs.push(Pair { open, close: at }) }
      else => {}
    }
  }

  pairs
}

pub fn leaves_one_open(text: Str) -> Bool {
  text.bytes.count(byte => byte is '[' | '(') > pairs_in(text).size
}

// For each word, whether it's in brackets, and has no letter or digit outside them.
pub fn enclosed(words: [Text]) -> List<Bool> {
  var text = "", starts = List<Size>()
  for word in words {
    invariant every at, start in starts { start + words[at].size <= text.size }

    starts.push(text.size)
    text.add(word)
  }

  var is_inside = List.filled(text.size, false)
  for pair in pairs_in(text) { is_inside[pair.open..pair.close + 1].fill(true) }
  List.filled_by(
    words.size,
    at => is_enclosed(words[at], is_inside[starts[at]..starts[at] + words[at].size]),
  )
}

fn is_enclosed(word: Str, is_inside: [Bool]) -> Bool {
  if not is_inside.has(true) { return false }
  for (at, letter) in unicode.char_indices(word) {
    if not is_inside[at] and (unicode.is_letter(letter) or unicode.is_digit(letter)) {
      return false
    }
  }

  true
}
