import ./fixtures { behind_pillar, duet_source }
import ./ground { Spot }
import ./house { House }
import ./performance { Performance }
import ./script { Move, Pace }
import ./survey { Survey }

// Besides Ann and Bo, there's a silent Maid, and the body that an earlier version gave to All.
fn implied(source: Str) -> Text? {
  var scene = behind_pillar(duet_source + "\nALL: Good night.")
  for name in ["Maid", "All"] { scene.add_actor(name) }
  implied_by(scene, source).map(it => "{it.from} to {it.to}")
}

test implied {
  "ANN: Who?\nBOB: Me.\nBOB: Yes, me.\nALL: Good night." => "Bo to Bob"
  "ANN: Who?\nBOB: Me.\nMAID: And me.\nOMNES: Hush." => "Bo to Bob"
  "BO: Who?\nCY: Me."                                => "Ann to Cy"
  "ANN: Who?\nANN: Me."                              => none
  "ANNE: Who?\nBOB: Me."                             => none
  "BOB: Me."                                         => none
  "ANN: Who?\nBOB: Me.\nCY: And me."                 => none
  "ANN: Who?\nBOB: Me.\nBO: Yes, me."                => none
  "ANN: Who?\nMAID: Me."                             => none
  "ANN: Who?\nBOTH: Me."                             => none
  "ANN: Who?\nBO: Me.\nALLAN: Good night."           => none
}

fn corrected(take scene: Scene, source: Str) -> Scene {
  (implied_by(scene, source) else panic("no name is corrected")).apply(edit scene)
  expect scene.rewrite(source) == []
  scene
}

test "a speech that's reworded along with its name keeps its moves" {
  var scene = behind_pillar(duet_source)
  scene.script.tie(Cue { line: 1, word: 1 }, "Bo", Move { to: Spot { x: 0, y: 0 } })
  after = corrected(scene, "ANN: Who is there?\nBOB: It's only me.")
  expect after.script.move_on(Cue { line: 1, word: 2 }, "Bob") is not none
}

test "a shortened name isn't taken for a cut of the words beside it" {
  var scene = Scene("Clowns", "BO BO: BO\nBO BO: The end.", [], House(:end_on, 1))
  scene.script.tie(Cue { line: 0, word: 0 }, "Bo Bo", Move { to: Spot { x: 0, y: 0 } })
  after = corrected(scene, "BO: BO\nBO: The end.")
  expect after.script.move_on(Cue { line: 0, word: 0 }, "Bo") is not none
}

// The words are few, and are those of the names, so that a correction can look like a cut.
table Saying | text: Str {
  sir        | "SIR"
  bo         | "BO"
  sir_bo     | "Sir Bo,"
  aside      | "(Bo)"
  no         | "no"
}

type Part = renamed | other | everyone
data Speech { part: Part, first: Saying, rest: List<Saying>, pace: Pace, is_cut: Bool }

fn text_of(speeches: [Speech], name: Str, gap: Str) -> Text {
  rows = speeches.map(speech => {
    who = match speech.part {
      :renamed => name
      :other => "ANN"
      :everyone => "ALL"
    }

    "{who}{gap}{([speech.first] + speech.rest).map(it => Text(it.text)).join(" ")}"
  })

  (rows + ["{name}{gap}The end."]).join("\n")
}

test "correcting a name changes no walk, and no seat's view" (speeches: List<Speech>, seed: u8) {
  (from, to) = each(("SIR BO", "BO"), ("BO", "SIR BO"), ("BO BO", "BO"), ("BO", "BOB"))
  gap = each(": ", ". ")
  var scene = Scene("Drawn", text_of(speeches, from, gap), [], House(:thrust, 1)), step = Int(seed)
  for number, speech in speeches {
    edit line = scene.script.lines[number]
    (line.pace, line.pause, line.is_cut) = (speech.pace, step % 3, speech.is_cut)
    for edit word in line.words {
      step += 1
      if step % 3 == 0 { continue }
      word.moves[scene.cast[step % scene.cast.size].name] = Move {
        to: Spot { x: step * 97 % 600 - 300, y: step * 61 % 400 - 200 },
      }
    }
  }

  after = corrected(scene, text_of(speeches, to, gap))
  (played, replayed) = (Performance(scene), Performance(after))
  expect replayed.tracks.map(it => it.walks) == played.tracks.map(it => it.walks)
  expect Survey(after).words_lost == Survey(scene).words_lost
  for time in 0..played.length by 700 {
    expect replayed.tableau_at(time).blockers(after).map(name => name is none)
      == played.tableau_at(time).blockers(scene).map(name => name is none)
  }
}
