// The lines that some seat loses, ready for a table.
import fields
import unicode
import ./house
import ./scene { Scene }
import ./survey { Survey }
import ./wording

// `number` counts from 1. `worst_word` is the place in the line of the word that most seats lose.
pub data LostLine {
  number: Size,
  worst_word: Size,
  speaker: Text,
  words: Text,
  count: Size,
  seats: Text,
  blockers: Text,
}

pub LostLine is fields.Fields

pub fn lost_lines(scene: Scene, survey: Survey) -> List<LostLine> {
  // Each line that a seat loses has one row, and no other line has any.
  claim result.map(row => row.number - 1)
    == range_list(0, survey.lines.size).filter(line => not survey.lines[line].seats.is_empty())
  claim every row in result { row.sums_up(survey) }

  var rows = List<LostLine>()
  for index, found in survey.lines {
    if found.seats.is_empty() { continue }
    line = scene.script.lines[index]
    rows.push(LostLine {
      number: index + 1,
      worst_word: found.hidden_counts.find_min_by(count => -count) else 0,
      speaker: line.speaker else "",
      words: unicode.truncate(line.spoken_text(), 42),
      count: found.seats.size,
      seats: house.describe_seats(found.seats.map(seat => scene.house.seats[seat])),
      blockers: wording.list_of(found.blockers),
    })
  }

  rows
}

pub spec fn LostLine.sums_up(self, survey: Survey) -> Bool {
  found = survey.lines.get(@number - 1) else return false
  @count == found.seats.size and every count in found.hidden_counts {
    found.hidden_counts.get(@worst_word) is some(most) and count <= most
  }
}
