import ./fixtures { pillar_scene }

// On "the", Bo is at (-172, 96), and is still clear of the line from A1.
test "the survey counts by word, by line and by seat" {
  survey = Survey(pillar_scene())
  expect survey.lines.map(line => line.hidden_counts) == [[2, 2, 2], [3, 3], [2, 2, 2, 4]]
  expect survey.lines[2].seats.sorted() == [0, 1, 6, 7]
  expect survey.lines[2].blockers == ["Pillar", "Bo"]
  expect survey.words_lost == [1, 1, 0, 0, 0, 0, 7, 7, 0, 0, 0, 2, 2, 2]
  expect survey.percent_seen() == 82  // That's 104 of 9 × 14.
}

test "cut lines and stage directions aren't counted" {
  var scene = pillar_scene()
  scene.script.retime(0, :cut)
  scene.script.lines[1].speaker = none
  expect Survey(scene).words_spoken == 4
  expect Survey(scene).lines.map(line => line.seats.size) == [0, 0, 4]
  scene.script.retime(2, :cut)
  expect Survey(scene).percent_seen() is none
}
