// All that a director saves: the script, the cast, the furniture and the seats.
import json { Json }
import ./brackets
import ./cast { Actor, Stance }
import ./furniture { Kind, Piece }
import ./ground { Spot }
import ./house { House }
import ./revision { LostMove }
import ./script { Script }

// `source` is the text as it was pasted, which `script` was read from.
pub data Scene {
  title: Text,
  source: Text,
  script: Script,
  cast: List<Actor>,
  furniture: List<Piece>,
  house: House,
}

pub Scene is Json

pub fn Scene.new(title: Str, source: Str, furniture: [Piece], house: House) -> Scene {
  var scene = Scene { title, source, script: Script { lines: [] }, cast: [], furniture, house }
  _ = scene.rewrite(source)
  scene
}

// Reads a saved scene, unless it's damaged or its cast doesn't match its script.
pub fn Scene.read(text: Str) -> Scene? {
  scene = try json.try_decode<Scene>(text)
  names = Set.of(scene.cast.map(actor => actor.name))
  is_whole = names.size == scene.cast.size and names_in(scene.script).all(name => names.has(name))
  if is_whole { scene.with_directions_mended() } else { none }
}

// A scene from an earlier version may have a line that ends partway through a direction. Reading
// its text again joins that up. Nobody is there to ask, so it's left alone if a move would be lost.
fn Scene.with_directions_mended(self) -> Scene {
  claim revision.accounts_for(@script, result.script, [])

  if not @script.lines.any(line => brackets.leaves_one_open(line.text())) { return self }
  var mended = self
  if mended.rewrite(@source).is_empty() { mended } else { self }
}

// Takes a new draft of the text. New speakers join the cast, and anyone who has just lost the last
// of their lines and moves leaves it.
pub fn Scene.rewrite(edit self, source: Str) -> List<LostMove> {
  claim revision.accounts_for(old @script, @script, result)

  revised = revision.revise(@script, @source, source)
  (had_parts, have_parts) = (names_in(@script), names_in(revised.script))
  @source = source
  @script = revised.script
  @cast.retain(actor => have_parts.has(actor.name) or not had_parts.has(actor.name))
  for name in have_parts { @add_actor(name) }
  revised.lost
}

// Everyone who speaks or moves, with repeats.
fn names_in(script: Script) -> List<Text> {
  script.lines.filter_map(line => line.speaker)
    + script.lines.flat_map(line => line.words.flat_map(word => word.moves.keys()))
}

pub fn Scene.actor_index(self, name: Str) -> Size? { @cast.find_where(actor => actor.name == name) }

pub fn Scene.has_lines(self, name: Str) -> Bool { @script.lines.any(line => line.speaker == name) }

pub fn Scene.add_actor(edit self, name: Str) {
  if @actor_index(name) is none {
    @cast.push(Actor { name, opening: Stance { at: @free_spot() } })
  }
}

pub fn Scene.remove_silent_actor(edit self, name: Str) {
  if @has_lines(name) { return }
  @cast.retain(actor => actor.name != name)
  for edit line in @script.lines {
    for edit word in line.words { _ = word.moves.swap_remove(name) }
  }
}

pub fn Scene.add_piece(edit self, kind: Kind) { @furniture.push(Piece(kind, @free_spot())) }

// The place nearest the center that has elbow room, or failing that, the one with the most.
fn Scene.free_spot(self) -> Spot {
  elbow_room = 160
  taken = @cast.map(actor => actor.opening.at) + @furniture.map(piece => piece.at)
  grid = List.filled_by(45, index => Spot { x: index % 9 * 80 - 320, y: index / 9 * 90 - 180 })
  best = grid.min_by(spot => {
    room = taken.map(other => spot.distance_to(other)).min() else elbow_room
    (-min(room, elbow_room), spot.x.abs() + spot.y.abs())
  })

  best else panic("the grid isn't empty")
}
