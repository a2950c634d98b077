// Finds what's in square or round brackets.
import unicode

// The places of a bracket and its mate, in bytes.
pub data Pair { open: Size, close: Size }

// How many more brackets of one kind have opened than closed, before this place.
pub spec fn depth(text: [u8], opener: u8, closer: u8, at: Int) -> Int {
  require 0 <= at <= text.size

  text[..at].count(byte => byte == opener) - text[..at].count(byte => byte == closer)
}

pub spec fn is_open_until(text: [u8], opener: u8, closer: u8, open: Int, end: Int) -> Bool {
  0 <= open < end <= text.size and text[open] == opener and every at in open + 1..=end {
    depth(text, opener, closer, at) > depth(text, opener, closer, open)
  }
}

pub spec fn closes(text: [u8], opener: u8, closer: u8, pair: Pair) -> Bool {
  pair.close < text.size
    and is_open_until(text, opener, closer, pair.open, pair.close)
    and text[pair.close] == closer
    and depth(text, opener, closer, pair.close) == depth(text, opener, closer, pair.open) + 1
}

pub spec fn are_mates(text: [u8], pair: Pair) -> Bool {
  closes(text, '[', ']', pair) or closes(text, '(', ')', pair)
}

// Whether the stack has the brackets of one kind that are still open, from the outermost in.
spec fn is_stack_at(stack: [Size], text: [u8], opener: u8, closer: u8, at: Int) -> Bool {
  (every i, open in stack {
    is_open_until(text, opener, closer, open, at)
      and depth(text, opener, closer, at) - depth(text, opener, closer, open) == stack.size - i
  })
    and every open: Size {
      if is_open_until(text, opener, closer, open, at) { stack.has(open) }
    }
}

// A closing bracket's mate is the nearest one of its kind that's still open.
pub fn pairs_in(text: Str) -> List<Pair> {
  claim every pair in result { pair.open < pair.close < text.size }
  claim every pair in result { are_mates(text.bytes, pair) }
  claim every pair: Pair {
    if are_mates(text.bytes, pair) { result.has(pair) }
  }

  var pairs = List<Pair>(), square = List<Size>(), round = List<Size>()
  for at, byte in text.bytes {
    invariant is_stack_at(square, text.bytes, '[', ']', at)
    invariant is_stack_at(round, text.bytes, '(', ')', at)
    invariant every pair: Pair {
      if pair.close < at and are_mates(text.bytes, pair) { pairs.has(pair) }
    }

    match byte {
      '[' => square.push(at)
      '(' => round.push(at)
      ']' => if square.pop() is some(open) { pairs.push(Pair { open, close: at }) }
      ')' => if round.pop() is some(open) { pairs.push(Pair { open, close: at }) }
      else => {}
    }
  }

  pairs
}

pub fn leaves_one_open(text: Str) -> Bool {
  text.bytes.count(byte => byte is '[' | '(') > pairs_in(text).size
}

pub fn count_stray_closers(text: Str) -> Int {
  text.bytes.count(byte => byte is ']' | ')') - pairs_in(text).size
}

pub spec fn is_bracketed(text: [u8], at: Int) -> Bool {
  any pair: Pair { are_mates(text, pair) and pair.open <= at <= pair.close }
}

// Whether a byte of one of these words is anywhere from a bracket to its mate.
pub spec fn is_byte_bracketed(words: [Text], word: Int, byte: Int) -> Bool {
  require 0 <= word < words.size

  is_bracketed(words.flat_map(it => it.bytes), words[..word].sum(it => it.size) + byte)
}

pub spec fn is_wholly_outside(words: [Text], word: Int) -> Bool {
  require 0 <= word < words.size

  every byte in 0..words[word].size { not is_byte_bracketed(words, word, byte) }
}

pub spec fn is_wholly_inside(words: [Text], word: Int) -> Bool {
  require 0 <= word < words.size

  words[word].size > 0
    and every byte in 0..words[word].size { is_byte_bracketed(words, word, byte) }
}

pub spec fn opens_none(text: [u8]) -> Bool {
  every byte in text { byte != '[' and byte != '(' }
}

// For each word, whether it's in brackets, and has no letter or digit outside them.
pub fn enclosed(words: [Text]) -> List<Bool> {
  claim result.size == words.size
  claim every at in 0..words.size {
    if is_wholly_outside(words, at) { not result[at] }
  }

  claim every at in 0..words.size {
    if is_wholly_inside(words, at) { result[at] }
  }

  claim if every word in words { opens_none(word.bytes) } { not result.has(true) }

  var text = "", starts = List<Size>()
  for done, word in words {
    invariant text.bytes == words[..done].flat_map(it => it.bytes)
    invariant if every it in words { opens_none(it.bytes) } { opens_none(text.bytes) }
    invariant starts.size == done and text.size == words[..done].sum(it => it.size)
    invariant every at, start in starts { start == words[..at].sum(it => it.size) }
    invariant every at, start in starts { start + words[at].size <= text.size }

    starts.push(text.size)
    text.add(word)
  }

  is_inside = bytes_inside(text)
  List.filled_by(
    words.size,
    at => is_enclosed(words[at], is_inside[starts[at]..starts[at] + words[at].size]),
  )
}

fn bytes_inside(text: Str) -> List<Bool> {
  claim result.size == text.size
  claim every at, is_inside in result { is_inside == is_bracketed(text.bytes, at) }

  var is_inside = List.filled(text.size, false)
  pairs = pairs_in(text)
  for done, pair in pairs {
    invariant every at, is_in in is_inside {
      is_in == any it in pairs[..done] { it.open <= at <= it.close }
    }

    is_inside[pair.open..pair.close + 1].fill(true)
  }

  is_inside
}

fn is_enclosed(word: Str, is_inside: [Bool]) -> Bool {
  claim if not is_inside.has(true) { not result }
  claim if is_inside.size > 0 and not is_inside.has(false) { result }

  if not is_inside.has(true) { return false }
  for (at, letter) in unicode.char_indices(word) {
    if not is_inside[at] and (unicode.is_letter(letter) or unicode.is_digit(letter)) {
      return false
    }
  }

  true
}
