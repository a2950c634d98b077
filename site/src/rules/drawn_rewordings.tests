// Drawn saves that reword or reorder text, or both add and delete it, and so get a best match. The
// proof that each move is kept or reported doesn't say which, or on what word.
import ./fixtures { blocked_throughout, words_in }
import ./script { bare }

const movers: List<Text> = ["Ann", "Bo"]

type Fate = kept | capitalized | replaced | deleted | added_to

// A speech that's moved goes to the top, unchanged.
type Speech = reworded(List<Fate>) | moved | deleted | added

// No two words are alike, and at least half of a reworded speech stays.
fn drafts_of(speeches: [Speech]) -> (Text, Text) {
  var before = "", after = ""
  for number, speech in speeches {
    row = "\n{if number % 2 == 0 { "ANN" } else { "BO" }}: old{number}"
    match speech {
      :moved => (before, after) = (before + row, row + after)
      :deleted => before += row
      :added => after += row.replace("old", "new")
      :reworded(fates) => {
        (before, after) = (before + row, after + row)
        for at, fate in fates {
          id = "{number}w{at}"
          before += " old{id} old{id}b"
          after += match fate {
            :kept => " old{id} old{id}b"
            :capitalized => " Old{id}! old{id}b"
            :replaced => " new{id} old{id}b"
            :deleted => " old{id}b"
            :added_to => " new{id} old{id} old{id}b"
          }
        }
      }
    }
  }

  (before, after)
}

test "a best match finds each word that's left, and reports just the others" (
  speeches: List<Speech>,
) {
  (source, draft) = drafts_of(speeches)
  var scene = blocked_throughout(source, movers)
  had = words_in(scene).map(word => word.text)
  lost = scene.rewrite(draft)
  have = words_in(scene).map(word => bare(word.text))

  // A speech that's both reworded and out of order may not be found. Then it's all reported.
  var given_up = List<Text>()
  for number, speech in speeches {
    if speech is not :reworded(fates) or fates.all(fate => fate == :kept) { continue }
    if not speeches[number..].has(:moved) { continue }
    line = scene.script.lines.first_where(it => it.words[0].text == "old{number}")
      else panic("it's in the draft")
    if line.words[0].moves.is_empty() { given_up += line.words.map(word => bare(word.text)) }
  }

  found = have.filter(word => had.has(word) and not given_up.has(word))
  for actor in movers {
    expect words_in(scene).map(word => word.moves.get(actor)?.note)
      == have.map(word => if found.has(word) { some(word) } else { none })
    expect lost.filter(it => it.actor == actor).map(it => it.word)
      == had.filter(word => not found.has(word))
  }
}

table Scrap   | text: Str {
  yes         | " yes"
  no          | " no"
  loud_no     | " No!"
  dash        | " —"
  opener      | " (so"
  closer      | " well)"
  wrap        | "\n"
  direction   | "\n[no]\n"
  ann         | "\nANN:"
  bo          | "\nBO. "
  own_row     | "\nOLD MAN\n"
  missed_name | "\nOld Man\n"
}

type Edit = kept(Scrap) | deleted(Scrap) | added(Scrap)

test "however a text is edited, no move ends up on a word that reads differently" (
  edits: List<Edit>,
) {
  var source = "ANN:", draft = "ANN:"
  for change in edits {
    if change is :kept(scrap) | :deleted(scrap) { source += scrap.text }
    if change is :kept(scrap) | :added(scrap) { draft += scrap.text }
  }

  var scene = blocked_throughout(source, movers)
  _ = scene.rewrite(draft)
  expect words_in(scene).all(word => word.moves.all((_, move) => move.note == bare(word.text)))
}

test "saving a text as it was changes nothing in the script" (scraps: List<Scrap>) {
  source = "ANN:" + scraps.map(scrap => Text(scrap.text)).join("")
  var scene = blocked_throughout(source, movers)
  for number, edit line in scene.script.lines {
    (line.pause, line.is_cut) = (number % 3, number % 2 == 0)
  }

  before = copy scene.script
  expect scene.rewrite(copy scene.source) == [] and scene.script == before
}

test "a reworded speech needs half of its words to be taken for the same one" {
  scene = blocked_throughout("ANN: a b c d", movers)
  var (half, less) = (copy scene, copy scene)
  expect half.rewrite("ANN: a b x y").map(it => it.word) == ["c", "c", "d", "d"]
  expect less.rewrite("ANN: a x y z").size == 8
}
