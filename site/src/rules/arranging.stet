// Places and removes the things on the plan. A thing that's no longer in the scene, as after an
// undo, is left alone.
import ./cast { Actor, Stance }
import ./furniture { Piece }
import ./ground { Spot }
import ./house { House, Seat }
import ./scene { Scene }
import ./script { Cue, Move }

// An actor stands for their opening place, and a mark is where one of their moves ends.
pub type Thing = actor(Text) | mark(Text, Cue) | piece(Size) | seat(Size)

pub fn spot_of(scene: Scene, thing: Thing) -> Spot? {
  match thing {
    :actor(name) => scene.cast[try scene.actor_index(name)].opening.at
    :mark(name, cue) => scene.script.move_on(cue, name)?.to
    :piece(index) => scene.furniture.get(index)?.at
    :seat(index) => scene.house.seats.get(index)?.at
  }
}

// Placing a mark that isn't there yet gives the actor a new move.
pub fn place(edit scene: Scene, thing: Thing, x: Int, y: Int) {
  claim if (old scene).is_fully_cast() { scene.is_fully_cast() }

  // The thing goes where it's dragged, or as near as it may, and nothing else changes.
  spec hall = (old scene).house
  spec bounds = if thing is :seat(_) { hall.room() } else { hall.stage.with_wings() }
  claim if can_be_placed(old scene, thing) { spot_of(scene, thing) == bounds.nearest(x, y) }
  claim has_only_moved(scene, old scene, thing)

  // Only a mark changes a move, and then just where that one move ends.
  claim match thing {
    :mark(name, cue) => script.differ_only_in(scene.script, old scene.script, cue, name)
      and if (old scene.script).move_on(cue, name) is some(was) {
        scene.script.move_on(cue, name) is some(now) and now == Move { ..was, to: now.to }
      }
    else => identical(scene.script, old scene.script)
  }

  to = scene.house.stage.with_wings().nearest(x, y)
  match thing {
    :actor(name) => scene.cast[scene.actor_index(name) else return].opening.at = to
    :mark(name, cue) => if scene.script.has(cue) and scene.actor_index(name) is not none {
      move = scene.script.move_on(cue, name) else Move { to }
      scene.script.tie(cue, name, Move { ..move, to })
    }
    :piece(index) => if index < scene.furniture.size { scene.furniture[index].at = to }
    :seat(index) => if index < scene.house.seats.size {
      scene.house.seats[index].at = scene.house.room().nearest(x, y)
    }
  }
}

pub spec fn can_be_placed(scene: Scene, thing: Thing) -> Bool {
  match thing {
    :mark(name, cue) => scene.script.has(cue) and scene.actor_index(name) is not none
    else => spot_of(scene, thing) is not none
  }
}

// Whether the scene is as it was, apart from its moves and where this one thing is.
pub spec fn has_only_moved(now: Scene, was: Scene, thing: Thing) -> Bool {
  (now.title, now.source) == (was.title, was.source)
    and now.script.reads_as(was.script)
    and now.house == House { ..was.house, seats: now.house.seats }
    and now.cast.size == was.cast.size
    and now.furniture.size == was.furniture.size
    and now.house.seats.size == was.house.seats.size
    and (every i, actor in was.cast {
      at = if thing == Thing.actor(actor.name) { now.cast[i].opening.at } else { actor.opening.at }
      now.cast[i] == Actor { ..actor, opening: Stance { ..actor.opening, at } }
    })
    and (every i, piece in was.furniture {
      at = if thing == Thing.piece(i) { now.furniture[i].at } else { piece.at }
      now.furniture[i] == Piece { ..piece, at }
    })
    and every i, seat in was.house.seats {
      at = if thing == Thing.seat(i) { now.house.seats[i].at } else { seat.at }
      now.house.seats[i] == Seat { ..seat, at }
    }
}

pub fn remove(edit scene: Scene, thing: Thing) {
  claim if (old scene).is_fully_cast() { scene.is_fully_cast() }

  // The thing goes, unless it's an actor who has lines, and all else stays as it was.
  spec was = old scene
  claim (scene.title, scene.source) == (was.title, was.source) and scene.script.reads_as(was.script)
  claim scene.house == House { ..was.house, seats: scene.house.seats }
  claim scene.cast
    == was.cast.filter(actor => thing != Thing.actor(actor.name) or was.has_lines(actor.name))
  claim scene.furniture
    == if thing is :piece(index) { without(was.furniture, index) } else { was.furniture }
  claim scene.house.seats
    == if thing is :seat(index) { without(was.house.seats, index) } else { was.house.seats }
  claim if thing is :mark(name, cue) { scene.script.move_on(cue, name) is none }
  claim if thing is :actor(name) and was.has_lines(name) { identical(scene, was) }

  // No move goes, but the one that's removed or those of the actor who is.
  claim every cue: Cue {
    every name: Text {
      thing == Thing.actor(name)
        or thing == Thing.mark(name, cue)
        or scene.script.move_on(cue, name) == (old scene.script).move_on(cue, name)
    }
  }

  if spot_of(scene, thing) is none { return }
  match thing {
    :actor(name) => scene.remove_silent_actor(name)
    :mark(name, cue) => scene.script.untie(cue, name)
    :piece(index) => _ = scene.furniture.remove(index)
    :seat(index) => _ = scene.house.seats.remove(index)
  }
}

pub spec fn without<T>(items: [T], index: Size) -> [T] {
  if index < items.size { items[..index] + items[index + 1..] } else { items }
}
