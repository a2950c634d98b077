// Fits a shorter text into a longer one, which has the same tokens and some passages more. A
// deletion and an addition are both found in this way, and differ only in what a fit costs.
//
// Each token of the shorter text is one of the longer's, in the same order, perhaps with its
// capitals or punctuation mended beside a passage. The search takes the shorter's tokens in turn,
// and keeps the best fit for each of the longer's that the latest one could be.
import unicode
import ./brackets
import ./tokens { Token }

// The fit that costs least is taken. Its cost is told of each thing that it does.
pub trait Cost: Ordered + Copy + Owned {
  begin_passage(edit self, first: Token)
  end_passage(edit self, next_in_longer: Token, next_in_shorter: Token)
  pair(edit self, in_longer: Token, in_shorter: Token)

  // Two words of the shorter text are parts of one in the longer, and this is the second.
  run_together(edit self, in_shorter: Token)

  // The longer text has more punctuation at one end of a word, or both, and each is a passage.
  trim(edit self, ends: Int)
  mend(edit self)

  // That mend was at the end of a word that's away from the passage.
  mend_far_end(edit self)

  // A mend is a mark that stands alone, and that only the shorter text has.
  mend_with(edit self, mark: Token)

  passage_count(self) -> Int

  // Whether it has a fault that outweighs any number of passages.
  is_last_resort(self) -> Bool
}

// Where each token of the longer text is in the shorter, or none if they differ by more than
// passages. `free` is the cost of doing nothing.
pub fn find_places<C: Cost>(longer: [Token], shorter: [Token], free: C) -> List<Size?>? {
  // Both texts are given an end, so that a passage that reaches it is like any other.
  end = Token { text: "", key: "", role: :speech, starts_line: true }
  (all_longer, all_shorter) = (longer + [end], shorter + [end])

  // Most saves change one passage, and that's quick to find however often the words repeat.
  search(all_longer, all_shorter, free, :one_passage)
    else search(all_longer, all_shorter, free, :any_number)
}

// What lies between the last spoken word and the next. A mend has to be beside a passage, with no
// spoken word between them.
type Seam = plain | has_passage | awaits_passage

// A fit of the shorter text so far, which uses up the longer's tokens before `next`. `last` is
// where its last pair of tokens is in the links.
data Fit<C> { cost: C, next: Size = 0, seam: Seam = :plain, last: Size? = none }

data Link { in_longer: Size, in_shorter: Size, previous: Size? }

type Scope = one_passage | any_number

fn Scope.allows<C: Cost>(self, cost: C, passages_to_come: Int = 0) -> Bool {
  self == :any_number
    or (not cost.is_last_resort() and cost.passage_count() + passages_to_come <= 1)
}

fn search<C: Cost>(longer: [Token], shorter: [Token], free: C, scope: Scope) -> List<Size?>? {
  latest = try latest_places(longer, shorter)
  places_of = List.filled_by(longer.size, at => Size(at)).group_by(at => longer[at].key)

  var fits: List<Fit<C>> = [Fit { cost: free }], links = List<Link>()
  for at, token in shorter {
    // `leap` is the best of the `passed` fits to begin a passage from.
    var onward = List<Fit<C>>(), leap: Fit<C>? = none, passed = 0
    for place in places_of.get(token.key) else [] {
      if place > latest[at] { break }
      while fits.get(passed) is some(fit) and fit.next < place {
        begun = fit.beginning_passage(longer[fit.next])
        if leap is not some(best) or begun.cost < best.cost { leap = begun }
        passed += 1
      }

      var starts = fits[passed..].first_items(Seam.all.size).filter(it => it.next == place)
      needs_a_later_passage = longer.size - place > shorter.size - at
      if leap is some(begun)
          and scope.allows(begun.cost, passages_to_come: Int(needs_a_later_passage)) {
        starts.push(begun.ending_passage(longer[place], token))
      }

      for edit start in starts {
        is_in_last_word = start.next > 0 and longer[start.next - 1].cue == longer[place].cue
        if token.starts_word and is_in_last_word { start.cost.run_together(token) }
        for fit in start.pairing(longer[place], token) {
          links.push(Link { in_longer: place, in_shorter: at, previous: fit.last })
          offer(edit onward, Fit { ..fit, next: place + 1, last: links.size - 1 })
        }
      }
    }

    if token.is_mark {
      for fit in fits.filter_map(it => it.mending_with(token)) { offer(edit onward, fit) }
    }

    onward.retain(fit => scope.allows(fit.cost))
    if onward.is_empty() { return none }
    fits = onward
  }

  var places = List<Size?>.filled(longer.size, none)
  var next = (try fits.min_by(it => it.cost)).last
  while next is some(at) {
    places[links[at].in_longer] = links[at].in_shorter
    next = links[at].previous
  }

  places
}

// The last of the longer's tokens that each of the shorter's could be, and still leave room for the
// rest.
fn latest_places(longer: [Token], shorter: [Token]) -> List<Int>? {
  var latest = List<Int>(), end = longer.size
  for token in reverse shorter {
    if not token.is_mark {
      end = try longer[..end].find_last_where(it => it.key == token.key)
    }

    latest.push(end)
  }

  latest.reversed()
}

// Keeps the fits in order, and only the best of those that can go on in the same ways.
fn offer<C: Cost>(edit fits: List<Fit<C>>, take fit: Fit<C>) {
  var at = fits.size
  while at > 0 and fits[at - 1].next >= fit.next {
    at -= 1
    if fits[at].next == fit.next and fits[at].seam == fit.seam {
      if fit.cost < fits[at].cost { fits[at] = fit }
      return
    }
  }

  fits.insert(at, fit)
}

fn Fit.beginning_passage<C: Cost>(take self, first: Token) -> Fit<C> {
  @cost.begin_passage(first)
  self
}

fn Fit.ending_passage<C: Cost>(take self, longer: Token, shorter: Token) -> Fit<C> {
  @cost.end_passage(longer, shorter)
  @seam = :has_passage
  self
}

// The ways to go on by taking two tokens with the same key for one.
fn Fit.pairing<C: Cost>(take self, longer: Token, shorter: Token) -> List<Fit<C>> {
  @cost.pair(longer, shorter)
  is_spoken = longer.role == :speech and shorter.role == :speech and not shorter.is_mark
  var ways = List<Fit<C>>()
  if longer.text == shorter.text {
    if @passing(is_spoken) is some(way) { ways.push(way) }
    return ways
  }

  ((long_front, long_back), (short_front, short_back)) = (ends_of(longer), ends_of(shorter))
  (front_changed, back_changed) = (long_front != short_front, long_back != short_back)

  // Punctuation that's missing from either end of a word may be a passage of its own. It always is
  // if it changes the word's role, as a bracket does.
  var trimmed = copy self
  trimmed.cost.trim(Int(front_changed) + Int(back_changed))
  if is_shortened(longer.text, shorter.text) { ways.push(Fit { ..trimmed, seam: :has_passage }) }
  if not could_be_mended(longer, shorter) { return ways }

  var mended = if longer.role == shorter.role { copy self } else { copy trimmed }
  mended.cost.mend()
  if (@seam == :has_passage or not front_changed) and mended.passing(is_spoken) is some(near) {
    ways.push(if back_changed { Fit { ..near, seam: :awaits_passage } } else { near })
  }

  mended.cost.mend_far_end()
  if mended.passing_by_a_passage(is_spoken) is some(far) { ways.push(far) }
  ways
}

// A token's word, and the punctuation after it.
fn ends_of(token: Token) -> (Str, Str) {
  unicode.split_suffix_where(token.text, unicode.is_punctuation_or_symbol)
}

fn Fit.passing<C: Cost>(take self, is_spoken: Bool) -> Fit<C>? {
  if not is_spoken { return self }
  if @seam == :awaits_passage { none } else { Fit { ..self, seam: :plain } }
}

// Goes past a token that needs a passage on one side or the other.
fn Fit.passing_by_a_passage<C: Cost>(self, is_spoken: Bool) -> Fit<C>? {
  passed = try @passing(is_spoken)
  if @seam == :has_passage { passed } else { Fit { ..passed, seam: :awaits_passage } }
}

fn Fit.mending_with<C: Cost>(self, mark: Token) -> Fit<C>? {
  var mended = try @passing_by_a_passage(false)
  mended.cost.mend_with(mark)
  mended
}

// It takes more than a mend to make a name into speech or back, or for only the shorter text to
// have a word in brackets.
fn could_be_mended(longer: Token, shorter: Token) -> Bool {
  match (longer.role, shorter.role) {
    (:name, :speech) | (:speech, :name) => false
    (:speech, :direction) => brackets.pairs_in(shorter.text).is_empty()
    else => true
  }
}

fn is_shortened(longer: Str, shorter: Str) -> Bool {
  var found = 0
  for byte in longer.bytes {
    if shorter.get(found) == byte { found += 1 }
  }

  found == shorter.size
}
