import ./script { Word }

fn two_lines() -> Script {
  Script {
    lines: [
      Line { speaker: "Ann", words: [Word { text: "Come" }, Word { text: "here." }] },
      Line { speaker: "Bo", words: [Word { text: "No." }] },
    ],
  }
}

fn starts_after(change: Retiming) -> List<Int> {
  var changed = two_lines()
  changed.retime(0, change)
  beats_of(changed).map(beat => beat.start)
}

expect starts_after(:restore) == [1000, 1400, 1800]
expect starts_after(:cut) == [1000]
expect starts_after(:pace(:brisk)) == [1000, 1300, 1600]
expect starts_after(:pace(:slow)) == [1000, 1550, 2100]
expect starts_after(:pace(:very_slow)) == [1000, 1800, 2600]
expect starts_after(:pause(2)) == [1000, 1400, 3800]

test "a word is the latest from the moment that it begins" {
  beats = beats_of(two_lines())
  expect latest_beat(beats, 999) is none
  expect latest_beat(beats, 1399) == 0
  expect latest_beat(beats, 1400) == 1
  expect latest_beat(beats, 60_000) == 2
}
