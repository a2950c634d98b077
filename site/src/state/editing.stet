// The changes that the page's controls make to the scene.
import widgets/toasts
import ../rules/script { Retiming }
import ./document

pub fn retime(line: Size, change: Retiming) {
  document.change(scene => scene.script.retime(line, change))
}

pub fn cut(line: Size) {
  retime(line, :cut)
  moves = document.saved.script.lines[line].words.sum(word => word.moves.size)
  if moves > 0 {
    toasts.show(
      "That also cuts {moves.with_noun("move")}. To keep one, pick its flag and tie it to another word."
    )
  }
}
