// The changes that the page's controls make to the scene.
import widgets/toasts
import ../rules/script { Cue, Move, Retiming }
import ./document
import ./selection

pub fn retime(line: Size, change: Retiming) {
  document.change(scene => scene.script.retime(line, change))
}

pub fn cut(line: Size) {
  retime(line, :cut)
  moves = document.saved.script.lines[line].words.sum(word => word.moves.size)
  if moves > 0 {
    toasts.show(
      "That also cuts {moves.with_noun("move")}. To keep one, pick its flag and tie it to another word."
    )
  }
}

pub fn change_move(name: Str, cue: Cue, make_change: fn(edit Move)) {
  var move = document.saved.script.move_on(cue, name) else return
  make_change(edit move)
  document.change(scene => scene.script.tie(cue, name, move))
}

pub fn retie(name: Str, from: Cue, to: Cue) {
  move = document.saved.script.move_on(from, name) else return
  document.change(scene => {
    scene.script.untie(from, name)
    scene.script.tie(to, name, move)
  })

  selection.pick(:mark(name, to))
}
