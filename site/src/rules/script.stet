// The script, with the moves written into it. A move is kept in its word, and has no time of its
// own, so there's nothing about it that a change to another line could put out of date.
import json { Json }
import unicode
import ./brackets
import ./ground { Spot }

pub table Pace | label: Str  | ms_a_word: Int {
  brisk        | "Brisk"     | 300
  natural      | "Natural"   | 400
  slow         | "Slow"      | 550
  very_slow    | "Very slow" | 800
}

pub table Gait | label: Str | cm_a_second: Int {
  creep        | "Creep"    | 50
  walk         | "Walk"     | 100
  hurry        | "Hurry"    | 200
}

// `percent` is how much of an actor's height is left in this posture.
pub table Posture | label: Str | state: Str  | percent: Int {
  stand           | "Stand"    | "standing"  | 100
  sit             | "Sit"      | "sitting"   | 75
  crouch          | "Crouch"   | "crouching" | 55
}

// What the actor does as their move's word begins.
pub table OnWord | label: Str {
  set_off        | "Set off"
  arrive         | "Arrive"
}

// `posture` is what the actor takes on arriving.
pub data Move {
  to: Spot,
  gait: Gait = :walk,
  posture: Posture = :stand,
  note: Text = "",
  on_word: OnWord = :set_off,
}

// `moves` is keyed by the actor's name, so a word gives each actor one move at most.
pub data Word { text: Text, moves: Map<Text, Move> = Map() }

// A word without its capitals and punctuation.
pub fn bare(word: Str) -> Text {
  unicode.lower(unicode.trim_where(word, unicode.is_punctuation_or_symbol))
}

// Whether a speech's name stands for several people, as "All" and "Ann & Bo" do.
pub fn is_shared(name: Str) -> Bool {
  words = unicode.words(name)
  (words.first() is some(first) and bare(first) is "all" | "both" | "omnes")
    or words.any(word => word == "&" or bare(word) == "and")
}

pub const longest_pause = 10
pub type PauseSeconds = Int where 0 <= it <= longest_pause

// A line with no speaker is a stage direction. The pause comes after the last word.
pub data Line {
  speaker: Text?,
  words: List<Word>,
  pace: Pace = :natural,
  pause: PauseSeconds = 0,
  is_cut: Bool = false,
}

pub fn Line.text(self) -> Text { @words.map(word => word.text).join(" ") }

// The actor whose line it is. A direction has none, and nor has a shared speech.
pub fn Line.actor(self) -> Text? {
  if is_shared(try @speaker) { none } else { @speaker }
}

// Who says each word. Nobody says a direction, whether it's a whole line or in brackets within one.
pub fn Line.speakers(self) -> List<Text?> {
  claim result.size == @words.size
  claim every speaker in result { speaker is none or speaker == @speaker }
  claim every at, speaker in result {
    if brackets.is_wholly_outside(@words.map(word => word.text), at) { speaker == @speaker }
  }

  claim every at, speaker in result {
    if brackets.is_wholly_inside(@words.map(word => word.text), at) { speaker is none }
  }

  // A speech with no bracket in it is all spoken.
  claim if every word in @words { brackets.opens_none(word.text.bytes) } {
    every speaker in result { speaker == @speaker }
  }

  brackets.enclosed(@words.map(word => word.text))
    .map(is_direction => if is_direction { none } else { @speaker })
}

pub fn Line.spoken_text(self) -> Text {
  var spoken = List<Text>()
  for index, speaker in @speakers() {
    if speaker is not none { spoken.push(@words[index].text) }
  }

  spoken.join(" ")
}

// The place of a word in the script.
pub data Cue { line: Size, word: Size }

pub spec fn Cue.is_before(self, other: Cue) -> Bool { (@line, @word) < (other.line, other.word) }

pub data Script { lines: List<Line> }
pub Script is Json

// Each line's name and words, which is all that a text gives.
pub fn Script.speeches(self) -> List<(Text?, List<Text>)> {
  @lines.map(line => (line.speaker, line.words.map(word => word.text)))
}

pub fn Script.has(self, cue: Cue) -> Bool {
  cue.line < @lines.size and cue.word < @lines[cue.line].words.size
}

pub fn Script.is_played(self, cue: Cue) -> Bool { @has(cue) and not @lines[cue.line].is_cut }

// The name that a word is said under, which may be a shared one.
pub fn Script.said_by(self, cue: Cue) -> Text? {
  if @is_played(cue) { @lines[cue.line].speakers()[cue.word] } else { none }
}

// The one actor who says a word, and whom the seats should see.
pub fn Script.speaker_of(self, cue: Cue) -> Text? {
  name = try @said_by(cue)
  if is_shared(name) { none } else { name }
}

pub fn Script.word_at(self, cue: Cue) -> Text? { @lines.get(cue.line)?.words.get(cue.word)?.text }

pub fn Script.move_on(self, cue: Cue, actor: Str) -> Move? {
  claim result == @lines.get(cue.line)?.words.get(cue.word)?.moves.get(actor)

  if not @has(cue) { return none }
  @lines[cue.line].words[cue.word].moves.get(actor)
}

// Gives the actor this move on the word, in place of any that they had there.
pub fn Script.tie(edit self, cue: Cue, actor: Str, move: Move) {
  require @has(cue)
  claim @move_on(cue, actor) == move
  claim differ_only_in(self, old self, cue, actor)

  @lines[cue.line].words[cue.word].moves[actor] = move
}

pub fn Script.untie(edit self, cue: Cue, actor: Str) {
  require @has(cue)
  claim @move_on(cue, actor) is none
  claim differ_only_in(self, old self, cue, actor)

  _ = @lines[cue.line].words[cue.word].moves.swap_remove(actor)
}

// Ties the actor's move to another word, if they have none there.
pub fn Script.retie(edit self, from: Cue, to: Cue, actor: Str) {
  require @has(to)

  // The move goes whole, and no other is touched.
  spec is_free = (old self).move_on(to, actor) is none
  claim every cue: Cue {
    every name: Text {
      @move_on(cue, name)
        == if is_free and name == actor and cue == to {
          (old self).move_on(from, actor)
        } else if is_free and name == actor and cue == from {
          none
        } else {
          (old self).move_on(cue, name)
        }
    }
  }

  move = @move_on(from, actor) else return
  if @move_on(to, actor) is not none { return }
  @untie(from, actor)
  @tie(to, actor, move)
}

pub fn Script.untie_all(edit self, actor: Str) {
  claim @lines.size == old @lines.size
  claim every at, line in @lines { line.is_without(actor, (old @lines)[at]) }

  for edit line in @lines { line.untie_all(actor) }
}

fn Line.untie_all(edit self, actor: Str) {
  claim @is_without(actor, old self)

  for edit word in @words { _ = word.moves.swap_remove(actor) }
}

// Whether this is the line that it was, with everyone else's moves but none of this actor's.
pub spec fn Line.is_without(self, actor: Str, was: Line) -> Bool {
  @speaker == was.speaker and @is_said_as(was) and every at, word in @words {
    every name: Text {
      word.moves.get(name) == if name == actor { none } else { was.words[at].moves.get(name) }
    }
  }
}

pub spec fn differ_only_in(a: Script, b: Script, cue: Cue, actor: Str) -> Bool {
  every other: Cue {
    every name: Text {
      (other == cue and name == actor) or a.move_on(other, name) == b.move_on(other, name)
    }
  }
}

// Whether the two have the same speakers, words and timing, whatever their moves are.
pub spec fn Script.reads_as(self, other: Script) -> Bool {
  @lines.size == other.lines.size and every at, line in @lines {
    line.speaker == other.lines[at].speaker and line.is_said_as(other.lines[at])
  }
}

pub spec fn Line.is_said_as(self, other: Line) -> Bool {
  (@pace, @pause, @is_cut) == (other.pace, other.pause, other.is_cut)
    and @words.size == other.words.size
    and every at, word in @words { word.text == other.words[at].text }
}

pub spec fn Script.has_part(self, name: Str) -> Bool {
  any line in @lines {
    line.actor() == name or any word in line.words { word.moves.has(name) }
  }
}

pub spec fn Script.has_moves_for(self, name: Str) -> Bool {
  any line in @lines {
    any word in line.words { word.moves.has(name) }
  }
}

pub spec data ActorMove { actor: Text, move: Move }

// How many words give the actor just this move.
pub spec fn Script.times_given(self, given: ActorMove) -> Int {
  @lines.sum(line => times_given(line.words, given))
}

pub spec fn times_given(words: [Word], given: ActorMove) -> Int {
  words.count(word => word.gives(given))
}

pub spec fn Word.gives(self, given: ActorMove) -> Bool { @moves.get(given.actor) == given.move }

pub spec fn has_no_moves(lines: [Line]) -> Bool {
  every line in lines {
    every word in line.words { word.moves.size == 0 }
  }
}

pub type Retiming = cut | restore | pace(Pace) | pause(PauseSeconds)

pub fn Script.retime(edit self, line: Size, change: Retiming) {
  require line < @lines.size

  // Every word is still where it was, with the moves that it had.
  claim @lines.size == old @lines.size
  claim identical(@lines[line].words, old @lines[line].words)
  claim every other in 0..@lines.size {
    other == line or identical(@lines[other], (old @lines)[other])
  }

  // The line gets the change that was asked for, and no other.
  spec was = (old @lines)[line]
  claim @lines[line].speaker == was.speaker
  claim @lines[line].is_cut == (change == :cut or (was.is_cut and change != :restore))
  claim @lines[line].pace == if change is :pace(pace) { pace } else { was.pace }
  claim @lines[line].pause == if change is :pause(seconds) { seconds } else { was.pause }

  match change {
    :cut => @lines[line].is_cut = true
    :restore => @lines[line].is_cut = false
    :pace(pace) => @lines[line].pace = pace
    :pause(seconds) => @lines[line].pause = seconds
  }
}
