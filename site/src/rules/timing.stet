// Works out when each word is said. Times are in milliseconds from the top of the scene.
import ./script { Cue, Line, Retiming, Script, is_shared }

// The actors hold their opening places for this long before the first word.
pub const opening_ms = 1000

// One word of the performance. A direction's words have no speaker, nor do a shared speech's.
pub data Beat { cue: Cue, speaker: Text?, start: Int, end: Int }

pub spec fn length_of(line: Line) -> Int {
  if line.is_cut { 0 } else { line.words.size * line.pace.ms_a_word + line.pause * 1000 }
}

pub spec fn time_of(script: Script, cue: Cue) -> Int {
  require script.has(cue)

  opening_ms
    + script.lines[..cue.line].sum(length_of)
    + cue.word * script.lines[cue.line].pace.ms_a_word
}

pub spec fn end_of(script: Script, cue: Cue) -> Int {
  require script.has(cue)

  time_of(script, cue) + script.lines[cue.line].pace.ms_a_word
}

pub fn beats_of(script: Script) -> List<Beat> {
  claim are_on_time(result, script)
  claim every beat in result { beat.speaker == script.speaker_of(beat.cue) }
  claim every beat in result {
    if beat.speaker is some(name) { not is_shared(name) }
  }

  claim every cue: Cue {
    if script.is_played(cue) { has_beat(result, cue) }
  }

  claim every i in 1..result.size { result[i - 1].end <= result[i].start }
  claim are_in_order(result)

  var beats = List<Beat>(), now = opening_ms
  for number, line in script.lines {
    if line.is_cut { continue }
    (speakers, has_actor) = (line.speakers(), line.actor() is not none)
    for word in 0..line.words.size {
      invariant now
        == opening_ms + script.lines[..number].sum(length_of) + word * line.pace.ms_a_word
      invariant are_on_time(beats, script) and are_in_order_until(beats, now)
      invariant every beat in beats { (beat.cue.line, beat.cue.word) < (number, word) }
      invariant every cue: Cue {
        if script.is_played(cue) and (cue.line, cue.word) < (number, word) { has_beat(beats, cue) }
      }

      beats.push(Beat {
        cue: Cue { line: number, word },
        speaker: if has_actor { speakers[word] } else { none },
        start: now,
        end: now + line.pace.ms_a_word,
      })

      now += line.pace.ms_a_word
    }

    now += line.pause * 1000
  }

  beats
}

pub spec fn are_on_time(beats: [Beat], script: Script) -> Bool {
  every beat in beats {
    script.is_played(beat.cue)
      and time_of(script, beat.cue) == beat.start
      and beat.start < beat.end
      and beat.end == end_of(script, beat.cue)
  }
}

pub spec fn has_beat(beats: [Beat], cue: Cue) -> Bool {
  any beat in beats { beat.cue == cue }
}

// The words come one at a time, each just once, as the script has them.
pub spec fn are_in_order(beats: [Beat]) -> Bool {
  every later in 0..beats.size {
    every earlier in 0..later {
      beats[earlier].end <= beats[later].start and beats[earlier].cue.is_before(beats[later].cue)
    }
  }
}

spec fn are_in_order_until(beats: [Beat], now: Int) -> Bool {
  are_in_order(beats) and every beat in beats { beat.end <= now }
}

// The place in `beats` of the last word to have begun by this time.
pub fn latest_beat(beats: [Beat], time: Int) -> Size? {
  Size.of(beats.partition_point(beat => beat.start <= time) - 1)
}

// Cutting or slowing a line shifts each later word by just the time that the line lost or gained,
// and the word takes its moves along.
pub proof fn later_words_keep_their_moves(
  before: Script,
  line: Size,
  change: Retiming,
  cue: Cue,
  actor: Text,
) {
  require line < cue.line and before.is_played(cue)

  claim retimed(before, line, change).is_played(cue)
  claim retimed(before, line, change).move_on(cue, actor) == before.move_on(cue, actor)
  claim time_of(retimed(before, line, change), cue) - time_of(before, cue)
    == length_of(retimed(before, line, change).lines[line]) - length_of(before.lines[line])
}

spec fn retimed(script: Script, line: Size, change: Retiming) -> Script {
  require line < script.lines.size

  var after = script
  after.retime(line, change)
  after
}
