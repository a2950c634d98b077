// Checks the sightlines through a whole scene, at the moment that each word begins.
import ./performance { Performance, Tableau }
import ./scene { Scene }
import ./script { Cue }
import ./timing { Beat }

// `hidden_counts` has the number of seats that lose each word. `seats` are the places in the house
// of those that lose any, and `blockers` names what's in their way.
pub data LineSurvey { hidden_counts: List<Int>, seats: List<Size> = [], blockers: List<Text> = [] }

// `words_lost` has a count for each seat, out of `words_spoken`.
pub data Survey { lines: List<LineSurvey>, words_lost: List<Int>, words_spoken: Int = 0 }

pub fn Survey.new(scene: Scene) -> Survey {
  // No seat is ever counted as losing a word that nobody speaks.
  claim marks_only_speech(result.lines, timing.beats_of(scene.script))
  claim result.words_spoken == timing.beats_of(scene.script).count(beat => beat.speaker is not none)
  claim every lost in result.words_lost { lost <= result.words_spoken }

  // The report agrees with the plan as each word begins: by word, by seat and by line.
  spec shown = Performance(scene)
  claim result.fits(scene)
  claim result.agrees_by_word(scene, shown, shown.beats)
  claim result.agrees_by_seat(scene, shown, shown.beats)
  claim result.agrees_by_line(scene, shown, shown.beats)

  var survey = Survey {
    lines: scene.script.lines.map(line => LineSurvey {
      hidden_counts: List.filled(line.words.size, 0),
    }),
    words_lost: List.filled(scene.house.seats.size, 0),
  }

  // Mostly nobody moves from one word to the next, so the last answer still holds.
  var last = Tableau { figures: [], speaker: none }, blockers = List<Text?>()
  played = Performance(scene)
  for done, beat in played.beats {
    invariant last.speaker is none or blockers == last.blockers(scene)
    invariant if last.speaker is none {
      every blocker in blockers { blocker is none }
    }

    invariant blockers.size <= scene.house.seats.size
    invariant survey.fits(scene)
    invariant marks_only_speech(survey.lines, played.beats[..done])
    invariant survey.words_spoken == played.beats[..done].count(it => it.speaker is not none)
    invariant every lost in survey.words_lost { lost <= survey.words_spoken }
    invariant survey.agrees_by_word(scene, played, played.beats[..done])
    invariant survey.agrees_by_seat(scene, played, played.beats[..done])
    invariant survey.agrees_by_line(scene, played, played.beats[..done])

    if beat.speaker is none { continue }
    tableau = played.tableau_at(beat.start)
    if tableau != last { (last, blockers) = (tableau, tableau.blockers(scene)) }
    survey.add_word(beat.cue, blockers)
  }

  survey
}

fn Survey.add_word(edit self, cue: Cue, blockers: [Text?]) {
  proved require cue.line < @lines.size and cue.word < @lines[cue.line].hidden_counts.size
  proved require blockers.size <= @words_lost.size
  claim @words_spoken == old @words_spoken + 1
  claim @words_lost.size == old @words_lost.size
  claim every seat, lost in old @words_lost {
    @words_lost[seat] == lost + Int(is_shaded(blockers, seat))
  }

  claim @lines.size == old @lines.size
  claim every line, was in old @lines { line == cue.line or @lines[line] == was }
  claim @lines[cue.line].has_added((old @lines)[cue.line], cue.word, blockers)

  @words_spoken += 1
  for seat, blocker in blockers {
    name = blocker else continue
    @words_lost[seat] += 1
    @lines[cue.line].record(cue.word, seat, name)
  }
}

fn LineSurvey.record(edit self, word: Size, seat: Size, blocker: Text) {
  @hidden_counts[word] += 1
  if not @seats.has(seat) { @seats.push(seat) }
  if not @blockers.has(blocker) { @blockers.push(blocker) }
}

// How much of the speaking the house sees. It's rounded down, so 100 means all of it.
pub fn Survey.percent_seen(self) -> Int? {
  spec possible = @words_spoken * @words_lost.size
  spec seen = possible - @words_lost.sum()
  claim (result is none) == (@words_spoken == 0 or @words_lost.is_empty())
  claim if result is some(percent) and possible > 0 and seen >= 0 {
    percent * possible <= 100 * seen < (percent + 1) * possible
  }

  views = @words_spoken * @words_lost.size
  if views == 0 { none } else { (views - @words_lost.sum()) * 100 / views }
}

// What the plan shows for each seat when the playhead is at the start of a word.
pub spec fn plan_on(scene: Scene, played: Performance, beat: Beat) -> List<Text?> {
  played.tableau_at(beat.start).blockers(scene)
}

pub spec fn is_shaded(plan: [Text?], seat: Int) -> Bool { plan.get(seat) is some(some(_)) }

// Whether there's a count for each seat and each word.
pub spec fn Survey.fits(self, scene: Scene) -> Bool {
  @words_lost.size == scene.house.seats.size
    and @lines.size == scene.script.lines.size
    and every i, line in scene.script.lines { @lines[i].hidden_counts.size == line.words.size }
}

pub spec fn Survey.agrees_by_word(self, scene: Scene, played: Performance, beats: [Beat]) -> Bool {
  every beat in beats {
    @lines.get(beat.cue.line)?.hidden_counts.get(beat.cue.word)
      == plan_on(scene, played, beat).count(blocker => blocker is not none)
  }
}

pub spec fn Survey.agrees_by_seat(self, scene: Scene, played: Performance, beats: [Beat]) -> Bool {
  every seat, lost in @words_lost {
    lost == beats.count(beat => is_shaded(plan_on(scene, played, beat), seat))
  }
}

pub spec fn Survey.agrees_by_line(self, scene: Scene, played: Performance, beats: [Beat]) -> Bool {
  every line, found in @lines {
    found.has_each_seat_once()
      and (every seat: Size {
        found.seats.has(seat) == any beat in beats {
          beat.cue.line == line and is_shaded(plan_on(scene, played, beat), seat)
        }
      })
      and every name: Text {
        found.blockers.has(name) == any beat in beats {
          beat.cue.line == line and plan_on(scene, played, beat).has(name)
        }
      }
  }
}

spec fn marks_only_speech(lines: [LineSurvey], beats: [Beat]) -> Bool {
  every line, found in lines {
    every word, count in found.hidden_counts {
      count == 0 or any beat in beats {
        beat.cue.line == line and beat.cue.word == word and beat.speaker is not none
      }
    }
  }
}

spec fn LineSurvey.has_added(self, was: LineSurvey, word: Size, plan: [Text?]) -> Bool {
  @hidden_counts.size == was.hidden_counts.size
    and (every at, count in was.hidden_counts {
      @hidden_counts[at]
        == count + if at == word { plan.count(blocker => blocker is not none) } else { 0 }
    })
    and (every seat: Size {
      @seats.has(seat) == (was.seats.has(seat) or is_shaded(plan, seat))
    })
    and (every name: Text {
      @blockers.has(name) == (was.blockers.has(name) or plan.has(name))
    })
    and if was.has_each_seat_once() { @has_each_seat_once() }
}

pub spec fn LineSurvey.has_each_seat_once(self) -> Bool {
  every later in 0..@seats.size {
    every earlier in 0..later { @seats[earlier] != @seats[later] }
  }
}
