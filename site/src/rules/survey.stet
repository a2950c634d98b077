// Checks the sightlines through a whole scene, at the moment that each word begins.
import ./performance { Performance, Tableau }
import ./scene { Scene }
import ./timing { Beat }

// `hidden_counts` has the number of seats that lose each word. `seats` are the places in the house
// of those that lose any, and `blockers` names what's in their way.
pub data LineSurvey { hidden_counts: List<Int>, seats: List<Size> = [], blockers: List<Text> = [] }

// `words_lost` has a count for each seat, out of `words_spoken`.
pub data Survey { lines: List<LineSurvey>, words_lost: List<Int>, words_spoken: Int = 0 }

pub fn Survey.new(scene: Scene) -> Survey {
  // No seat is ever counted as losing a word that nobody speaks.
  claim marks_only_speech(result.lines, timing.beats_of(scene.script))
  claim result.words_spoken == timing.beats_of(scene.script).count(beat => beat.speaker is not none)
  claim every lost in result.words_lost { lost <= result.words_spoken }

  var survey = Survey {
    lines: scene.script.lines.map(line => LineSurvey {
      hidden_counts: List.filled(line.words.size, 0),
    }),
    words_lost: List.filled(scene.house.seats.size, 0),
  }

  // Mostly nobody moves from one word to the next, so the last answer still holds.
  var last = Tableau { figures: [], speaker: none }, blockers = List<Text?>()
  played = Performance(scene)
  for beat in played.beats {
    if beat.speaker is none { continue }
    tableau = played.tableau_at(beat.start)
    if tableau != last { (last, blockers) = (tableau, tableau.blockers(scene)) }

    survey.words_spoken += 1
    for seat, blocker in blockers {
      invariant marks_only_speech(survey.lines, played.beats)
      invariant every other, lost in survey.words_lost {
        if other < seat { lost <= survey.words_spoken } else { lost < survey.words_spoken }
      }

      name = blocker else continue
      survey.words_lost[seat] += 1
      survey.lines[beat.cue.line].record(beat.cue.word, seat, name)
    }
  }

  survey
}

spec fn marks_only_speech(lines: [LineSurvey], beats: [Beat]) -> Bool {
  every line, found in lines {
    every word, count in found.hidden_counts {
      count == 0 or any beat in beats {
        beat.cue.line == line and beat.cue.word == word and beat.speaker is not none
      }
    }
  }
}

fn LineSurvey.record(edit self, word: Size, seat: Size, blocker: Text) {
  @hidden_counts[word] += 1
  if not @seats.has(seat) { @seats.push(seat) }
  if not @blockers.has(blocker) { @blockers.push(blocker) }
}

// How much of the speaking the house sees. It's rounded down, so 100 means all of it.
pub fn Survey.percent_seen(self) -> Int? {
  views = @words_spoken * @words_lost.size
  if views == 0 { none } else { (views - @words_lost.sum()) * 100 / views }
}
