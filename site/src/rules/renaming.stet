// Gives an actor a corrected name. That's done before a rewrite, so that their lines are matched
// as the same speaker's.
import ./cast { Actor }
import ./reading
import ./scene { Scene, is_in }
import ./script { Cue, Line, Script, Word, is_shared }

pub data Renaming { from: Text, to: Text }

// The correction that a draft may be making, if it leaves just one speaker with no lines and brings
// just one into the cast.
pub fn implied_by(scene: Scene, source: Str) -> Renaming? {
  claim if result is some(it) { it.suits(scene) }

  speakers = reading.read_script(source).lines.filter_map(line => line.actor())
  [gone] = scene.cast.filter(actor => scene.has_lines(actor.name) and not speakers.has(actor.name))
    else return none
  joining = speakers.filter(name => scene.actor_index(name) is none)
  to = try joining.first()
  if joining.all(name => name == to) { Renaming { from: gone.name, to } } else { none }
}

// It neither merges two actors, nor makes a speech into a shared one or out of one.
pub spec fn Renaming.suits(self, scene: Scene) -> Bool {
  scene.has_lines(@from)
    and scene.actor_index(@from) is not none
    and scene.actor_index(@to) is none
    and not is_shared(@to)
}

pub fn Renaming.of(self, name: Text) -> Text {
  if name == @from { @to } else { name }
}

pub fn Renaming.apply(self, edit scene: Scene) {
  proved require @suits(scene)
  claim if (old scene).is_fully_cast() { scene.is_fully_cast() }

  // Only the name changes. An actor's place in the cast is also their color.
  spec was = old scene
  claim identical(scene, Scene { ..was, cast: scene.cast, script: scene.script })
  claim scene.cast == was.cast.map(actor => Actor { ..actor, name: @of(actor.name) })
  claim scene.script.lines.size == was.script.lines.size
  claim every at, line in was.script.lines {
    scene.script.lines[at].is_said_as(line)
      and scene.script.lines[at].speaker == line.speaker.map(name => @of(name))
  }

  // Everyone has just the moves that they had, on the same words.
  claim if was.is_fully_cast() {
    every cue: Cue {
      every actor in was.cast {
        scene.script.move_on(cue, @of(actor.name)) == was.script.move_on(cue, actor.name)
      }
    }
  }

  scene.cast = scene.cast.map(actor => Actor { ..actor, name: @of(actor.name) })
  @apply_to_script(edit scene.script)
  prove every at, actor in was.cast { scene.cast[at].name == @of(actor.name) }
  prove every name: Text {
    if is_in(was.cast, name) { is_in(scene.cast, @of(name)) }
  }
}

fn Renaming.apply_to_script(self, edit text: Script) {
  proved require not is_shared(@from) and not is_shared(@to)
  claim text.lines.size == old text.lines.size
  claim every at, line in text.lines { @has_changed_line(line, (old text).lines[at]) }
  claim every name: Text {
    if text.has_part(name) { name == @to or (name != @from and (old text).has_part(name)) }
  }

  claim if not (old text).has_part(@to) {
    every cue: Cue {
      every name: Text {
        name == @to or text.move_on(cue, @of(name)) == (old text).move_on(cue, name)
      }
    }
  }

  for edit line in text.lines { @apply_to_line(edit line) }
}

fn Renaming.apply_to_line(self, edit line: Line) {
  claim @has_changed_line(line, old line)

  if line.speaker == @from { line.speaker = @to }
  for edit word in line.words { @apply_to_word(edit word) }
}

spec fn Renaming.has_changed_line(self, line: Line, was: Line) -> Bool {
  line.speaker == was.speaker.map(name => @of(name))
    and line.is_said_as(was)
    and every at, word in line.words { @has_changed_word(word, was.words[at]) }
}

fn Renaming.apply_to_word(self, edit word: Word) {
  claim word.text == old word.text and @has_changed_word(word, old word)

  if word.moves.swap_remove(@from) is some(move) { word.moves[@to] = move }
}

spec fn Renaming.has_changed_word(self, word: Word, was: Word) -> Bool {
  every name: Text {
    word.moves.get(name)
      == if name == @to and was.moves.has(@from) {
        was.moves.get(@from)
      } else if name == @from {
        none
      } else {
        was.moves.get(name)
      }
  }
}
