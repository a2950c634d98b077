// All that a director saves: the script, the cast, the furniture and the seats.
import json { Json }
import ./brackets
import ./carrying { LostMove }
import ./cast { Actor, Stance }
import ./furniture { Kind, Piece }
import ./ground { Spot }
import ./house { House }
import ./reading
import ./revision
import ./script { Script }

// `source` is the text as it was pasted, which `script` was read from.
pub data Scene {
  title: Text,
  source: Text,
  script: Script,
  cast: List<Actor>,
  furniture: List<Piece>,
  house: House,
}

pub Scene is Json

// Whoever speaks or moves is in the cast, just once. A speaker who was missing would never be
// hidden, and an actor who was there twice could have two walks at once. A shared speech is
// nobody's part, so the body that an earlier version gave it is a silent one.
pub spec fn Scene.is_fully_cast(self) -> Bool {
  has_each_name_once(@cast) and every name: Text {
    if @script.has_part(name) { is_in(@cast, name) }
  }
}

pub spec fn is_in(actors: [Actor], name: Str) -> Bool {
  any actor in actors { actor.name == name }
}

pub spec fn has_each_name_once(actors: [Actor]) -> Bool {
  every later in 0..actors.size {
    every earlier in 0..later { actors[earlier].name != actors[later].name }
  }
}

pub fn Scene.new(title: Str, source: Str, furniture: [Piece], house: House) -> Scene {
  claim result.is_fully_cast()
  claim every actor in result.cast { not script.is_shared(actor.name) }

  var scene = Scene { title, source, script: Script { lines: [] }, cast: [], furniture, house }
  _ = scene.rewrite(source)
  scene
}

// Reads a saved scene, unless it's damaged or its cast doesn't match its script.
pub fn Scene.read(text: Str) -> Scene? {
  claim if result is some(it) { it.is_fully_cast() }

  scene = try json.try_decode<Scene>(text)
  if scene.cast_matches_script() { scene.with_directions_mended() } else { none }
}

pub fn Scene.cast_matches_script(self) -> Bool {
  claim if result { @is_fully_cast() }

  names = Set.of(@cast.map(actor => actor.name))
  names.size == @cast.size and names_in(@script).all(name => names.has(name))
}

// A scene from an earlier version may have a line that ends partway through a direction. Reading
// its text again joins that up. Nobody is there to ask, so it's left alone if a move would be lost,
// or if any other line would now be read differently.
fn Scene.with_directions_mended(self) -> Scene {
  claim carrying.accounts_for(@script, result.script, [])
  claim if @is_fully_cast() { result.is_fully_cast() }

  if not @script.lines.any(line => brackets.leaves_one_open(line.text())) { return self }
  var mended = self
  lost = mended.rewrite(@source)
  if lost.is_empty() and only_mends_directions(@script, mended.script) { mended } else { self }
}

// Whether some lines are new, and each of them closes a bracket that an old line left open.
fn only_mends_directions(before: Script, after: Script) -> Bool {
  had = Set.of(before.lines.map(line => line.text()))
  broken = before.lines.map(line => line.text()).filter(text => brackets.leaves_one_open(text))
  changed = after.lines.map(line => line.text()).filter(text => not had.has(text))
  not changed.is_empty() and changed.all(text => {
    not brackets.leaves_one_open(text) and broken.any(part => text.contains(part))
  })
}

// Takes a new draft of the text. New speakers join the cast, and a speaker who's left with no
// lines and no moves leaves it.
pub fn Scene.rewrite(edit self, source: Str) -> List<LostMove> {
  claim carrying.accounts_for(old @script, @script, result)
  claim if (old self).is_fully_cast() { @is_fully_cast() }

  // Whoever still has a part keeps their height and their opening place.
  claim every actor in old @cast {
    if @script.has_part(actor.name) { @cast.has(actor) }
  }

  // A silent actor isn't in the text, so no change to it can write them out.
  claim every actor in old @cast {
    if not (old self).has_lines(actor.name) { @cast.has(actor) }
  }

  // A draft with the same speeches changes nothing but the text. That's how a renaming is saved.
  claim if (old self).is_fully_cast()
      and reading.read_script(source).speeches() == (old @script).speeches() {
    self == Scene { ..old self, source } and result.is_empty()
  }

  // A shared speech never puts a body on the stage.
  claim if (old self).is_fully_cast() {
    every actor in @cast {
      is_in(old @cast, actor.name) or not script.is_shared(actor.name)
    }
  }

  revised = revision.revise(@script, @source, source)
  (had_lines, have_parts) = (speakers_in(@script), names_in(revised.script))
  prove every name in have_parts {
    if script.is_shared(name) { @script.has_part(name) }
  } by {
    carrying.makes_no_new_mover(@script, revised.script, revised.lost, name)
  }

  prove every name in have_parts {
    if @is_fully_cast() and script.is_shared(name) { is_in(@cast, name) }
  }

  @source = source
  @script = revised.script
  @cast.retain(actor => have_parts.has(actor.name) or not had_lines.has(actor.name))
  prove every name: Text {
    if is_in(@cast, name) { is_in(old @cast, name) }
  }

  prove if identical(@script, old @script) { identical(@cast, old @cast) }
  prove if identical(@script, old @script) and (old self).is_fully_cast() {
    every name in have_parts { is_in(@cast, name) }
  }

  @add_actors(have_parts)
  prove every actor in @cast { have_parts.has(actor.name) or is_in(old @cast, actor.name) }
  revised.lost
}

fn Scene.add_actors(edit self, names: [Text]) {
  claim identical(@script, old @script)
  claim every actor in old @cast { @cast.has(actor) }
  claim every name: Text {
    is_in(@cast, name) == (names.has(name) or is_in(old @cast, name))
  }

  claim if has_each_name_once(old @cast) { has_each_name_once(@cast) }
  claim if every name in names { is_in(old @cast, name) } { identical(self, old self) }

  for name in names { @add_actor(name) }
}

// Everyone who speaks or moves, with repeats.
fn names_in(script: Script) -> List<Text> {
  claim every name: Text { result.has(name) == script.has_part(name) }

  var names = speakers_in(script)
  for line in script.lines {
    for word in line.words { names.append(word.moves.keys()) }
  }

  names
}

fn speakers_in(script: Script) -> List<Text> { script.lines.filter_map(line => line.actor()) }

pub fn Scene.actor_index(self, name: Str) -> Size? { @cast.find_where(actor => actor.name == name) }

pub fn Scene.has_lines(self, name: Str) -> Bool { @script.lines.any(line => line.actor() == name) }

pub fn Scene.add_actor(edit self, name: Str) {
  claim identical(@script, old @script)
  claim every actor in old @cast { @cast.has(actor) }
  claim every other: Text {
    is_in(@cast, other) == (other == name or is_in(old @cast, other))
  }

  claim if has_each_name_once(old @cast) { has_each_name_once(@cast) }

  // A newcomer arrives on the stage.
  claim every actor in @cast {
    (old @cast).has(actor) or @house.stage.edges().has(actor.opening.at)
  }

  if @actor_index(name) is none {
    @cast.push(Actor { name, opening: Stance { at: @free_spot() } })
  }
}

pub fn Scene.remove_silent_actor(edit self, name: Str) {
  claim if (old self).is_fully_cast() { @is_fully_cast() }

  if @has_lines(name) { return }
  @cast.retain(actor => actor.name != name)
  @script.untie_all(name)
}

pub fn Scene.add_piece(edit self, kind: Kind) {
  claim @furniture.last() is some(piece) and @house.stage.edges().has(piece.at)

  @furniture.push(Piece(kind, @free_spot()))
}

// The place nearest the center that has elbow room, or failing that, the one with the most.
fn Scene.free_spot(self) -> Spot {
  claim @house.stage.edges().has(result)

  elbow_room = 160
  taken = @cast.map(actor => actor.opening.at) + @furniture.map(piece => piece.at)
  best = @house.stage.arrival_spots().min_by(spot => {
    room = taken.map(other => spot.distance_to(other)).min() else elbow_room
    (-min(room, elbow_room), spot.x.abs() + spot.y.abs())
  })

  best else panic("the grid isn't empty")
}
