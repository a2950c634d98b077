import ./fixtures { pillar_scene }

// On "the", Bo is at (-172, 96), and is still clear of the line from A1.
test "the survey counts by word, by line and by seat" {
  survey = Survey(pillar_scene())
  expect survey.lines.map(line => line.hidden_counts) == [[2, 2, 2], [3, 3], [2, 2, 2, 4]]
  expect survey.lines[2].seats.sorted() == [0, 1, 6, 7]
  expect survey.lines[2].blockers == ["Pillar", "Bo"]
  expect survey.words_lost == [1, 1, 0, 0, 0, 0, 7, 7, 0, 0, 0, 2, 2, 2]
  expect survey.percent_seen() == 82  // That's 104 of 9 × 14.
}

test "cut lines and stage directions aren't counted" {
  var scene = pillar_scene()
  scene.script.retime(0, :cut)
  scene.script.lines[1].speaker = none
  expect Survey(scene).words_spoken == 4
  expect Survey(scene).lines.map(line => line.seats.size) == [0, 0, 4]
  scene.script.retime(2, :cut)
  expect Survey(scene).percent_seen() is none
}

// A star marks each word that nobody speaks.
table Phrase   | marked: Str {
  plain        | "who is there?"
  dash         | "well — no"
  plural       | "friend(s) or (un)dressed"
  number       | "room 4(b)"
  never_closed | "and (please d[o"
  square       | "*[She *goes *— *slowly.]"
  round        | "*(she *waits), now"
  spaced       | "*( *aside *)"
  run_together | "there?[She *sits down.]Speak"
  nested       | "*[She *(slowly) *goes *[left] *out.]"
  crossed      | "*(she *[goes) *out]"
  entrance     | "*[Noise. *Enter *CY, *wet.]"
  name_and_dot | "*[Turning *to *CY. *He *bows.]"
  name_at_end  | "*(Turning *to *CY.)"
  in_capitals  | "*(TURNING *AWAY)"
}

// A new row begins after every `words_a_row` words.
data Speech { phrases: List<Phrase>, words_a_row: u8, has_stray_closers: Bool }

test "the seats lose just the words that are spoken, however the rows are wrapped" (
  speeches: List<Speech>,
) {
  var source = "", marked = List<Text>()
  for number, speech in speeches {
    source += if number % 2 == 0 { "\nANN: " } else { "\nBO: " }
    first = if speech.has_stray_closers { "so)]" } else { "so" }
    text = "{first} {speech.phrases.map(phrase => Text(phrase.marked)).join(" ")}"
    for index, word in text.words().list() {
      marked.push(word)
      source += word.replace("*", "")
      source += if index % (Int(speech.words_a_row) + 1) == 0 { "\n" } else { " " }
    }
  }

  // The pillar hides both actors from some seat, so each spoken word is lost.
  survey = Survey(fixtures.behind_pillar(source))
  expect survey.lines.flat_map(line => line.hidden_counts.map(count => count > 0))
    == marked.map(word => not word.has('*'))
  expect survey.words_spoken == marked.count(word => not word.has('*'))
}
