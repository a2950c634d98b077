// The changes that the page's controls make to the scene.
import unicode
import widgets/dialog
import widgets/toasts
import ../rules/furniture { Kind }
import ../rules/house { House }
import ../rules/resizing
import ../rules/scene { Scene }
import ../rules/script { Cue, Move, Retiming }
import ./document
import ./selection

pub fn retime(line: Size, change: Retiming) {
  document.change(scene => scene.script.retime(line, change))
}

pub fn cut(line: Size) {
  retime(line, :cut)
  moves = document.saved.script.lines[line].words.sum(word => word.moves.size)
  if moves > 0 {
    toasts.show(
      "That also cuts {moves.with_noun("move")}. To keep one, pick its flag and tie it to another word."
    )
  }
}

pub fn change_move(name: Str, cue: Cue, make_change: fn(edit Move)) {
  var move = document.saved.script.move_on(cue, name) else return
  make_change(edit move)
  document.change(scene => scene.script.tie(cue, name, move))
}

pub fn type_note(name: Str, cue: Cue, typed: Str) {
  move = document.saved.script.move_on(cue, name) else return
  document.type_in(scene => scene.script.tie(cue, name, Move { ..move, note: typed.trim() }))
}

pub fn retie(name: Str, from: Cue, to: Cue) {
  document.change(scene => scene.script.retie(from, to, name))
  selection.pick(:mark(name, to))
}

pub fn add_piece(kind: Kind) {
  document.change(scene => scene.add_piece(kind))
  selection.pick(:piece(document.saved.furniture.size - 1))
}

pub fn type_piece_name(index: Size, typed: Str) {
  name = unicode.trim(typed)
  document.type_in(scene => if not name.is_empty() { scene.furniture[index].name = name })
}

pub fn add_seat() {
  document.change(scene => scene.house.add_seat())
  selection.pick(:seat(document.saved.house.seats.size - 1))
}

pub fn set_seat_row(index: Size, row: house.Row) {
  document.change(scene => scene.house.set_row(index, row))
  selection.watch_from(index)
}

// Changes the stage or the number of seats, and lays the seats out afresh.
pub fn refit(adjust: fn(edit House)) {
  // Another tab can change the scene while we ask, so a yes only covers the one that was there.
  var agreed: Scene? = none
  loop {
    asked_about = copy document.saved
    var hall = copy asked_about.house
    adjust(edit hall)
    if asked_about == agreed {
      return document.change(scene => resizing.refit(edit scene, hall))
    }

    if not await agrees_to_refit(asked_about, hall) { return }
    agreed = asked_about
  }
}

// Asks only if something would be lost.
fn agrees_to_refit(scene: Scene, hall: House) -> Bool {
  squeezed = resizing.count_squeezed(scene, hall.stage)
  is_arranged = scene.house.is_arranged_by_hand()
  about_seats = "The seats that you moved, added or removed will go back into rows."
  if squeezed == 0 {
    return not is_arranged
      or await dialog.confirm(
        "Lay the seats out afresh?",
        detail: about_seats,
        accept: "Lay them out",
      )
  }

  about_places = "Any opening place, mark or piece that’s past the new edge will come in to it."
  await dialog.confirm(
    "Bring {squeezed.with_noun("place")} in to the new edge?",
    detail: if is_arranged { "{about_places} {about_seats}" } else { about_places },
    accept: "Resize the stage",
    decline: "Go back",
  )
}
