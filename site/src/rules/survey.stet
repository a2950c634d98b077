// Checks the sightlines through a whole scene, at the moment that each word begins.
import ./performance { Performance, Tableau }
import ./scene { Scene }

// `hidden_counts` has the number of seats that lose each word. `seats` are the places in the house
// of those that lose any, and `blockers` names what's in their way.
pub data LineSurvey { hidden_counts: List<Int>, seats: List<Size> = [], blockers: List<Text> = [] }

// `words_lost` has a count for each seat, out of `words_spoken`.
pub data Survey { lines: List<LineSurvey>, words_lost: List<Int>, words_spoken: Int = 0 }

pub fn Survey.new(scene: Scene) -> Survey {
  var survey = Survey {
    lines: scene.script.lines.map(line => LineSurvey {
      hidden_counts: List.filled(line.words.size, 0),
    }),
    words_lost: List.filled(scene.house.seats.size, 0),
  }

  // Mostly nobody moves from one word to the next, so the last answer still holds.
  var last = Tableau { figures: [], speaker: none }, blockers = List<Text?>()
  played = Performance(scene)
  for beat in played.beats {
    tableau = played.tableau_at(beat.start)
    if tableau.speaker is none { continue }
    if tableau != last { (last, blockers) = (tableau, tableau.blockers(scene)) }

    survey.words_spoken += 1
    for seat, blocker in blockers {
      name = blocker else continue
      survey.words_lost[seat] += 1
      survey.lines[beat.cue.line].record(beat.cue.word, seat, name)
    }
  }

  survey
}

fn LineSurvey.record(edit self, word: Size, seat: Size, blocker: Text) {
  @hidden_counts[word] += 1
  if not @seats.has(seat) { @seats.push(seat) }
  if not @blockers.has(blocker) { @blockers.push(blocker) }
}

// How much of the speaking the house sees. It's rounded down, so 100 means all of it.
pub fn Survey.percent_seen(self) -> Int? {
  views = @words_spoken * @words_lost.size
  if views == 0 { none } else { (views - @words_lost.sum()) * 100 / views }
}
