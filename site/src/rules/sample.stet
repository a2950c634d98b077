// The scene that a first visit opens: the box-tree scene from Twelfth Night, abridged. It's blocked
// with a few faults left in, for the visitor to find.
import ./cast { Actor, Height, Stance }
import ./furniture { Piece }
import ./ground { Coordinate, Spot }
import ./house { House }
import ./scene { Scene }
import ./script { Cue, Move }

const source = """
  SIR TOBY: Here comes the little villain. How now, my metal of India!
  MARIA: Get ye all three into the box-tree. Malvolio’s coming down this walk. Lie thou there, for here comes the trout that must be caught with tickling.
  [Exit Maria. Enter Malvolio, practicing his bow.]
  MALVOLIO: ’Tis but fortune; all is fortune. Maria once told me she did affect me. What should I think on’t?
  SIR TOBY: Here’s an overweening rogue!
  FABIAN: O, peace! Contemplation makes a rare turkey-cock of him. How he jets under his advanced plumes!
  SIR ANDREW: ’Slight, I could so beat the rogue!
  SIR TOBY: Peace, I say.
  MALVOLIO: To be Count Malvolio! Having been three months married to her, sitting in my state—
  SIR TOBY: O, for a stone-bow, to hit him in the eye!
  MALVOLIO: What employment have we here?
  FABIAN: Now is the woodcock near the gin.
  MALVOLIO: By my life, this is my lady’s hand!
  """

pub fn box_tree_scene() -> Scene {
  garden = [
    Piece { ..Piece(:tree, at(-190, -70)), name: "Box-tree" },
    Piece { ..Piece(:bench, at(255, 40)), turn: 2 },
    Piece { ..Piece(:plinth, at(70, -150)), name: "Sundial" },
    Piece { ..Piece(:screen, at(280, -205)), name: "Trellis" },
  ]
  var scene = Scene("Twelfth Night, Act 2, Scene 5", source, garden, House(:end_on, 4))
  scene.cast = [
    actor("Sir Toby", 182, at(-60, 60)),
    actor("Maria", 160, at(435, 130)),
    actor("Malvolio", 188, at(435, -110)),
    actor("Fabian", 170, at(-270, 130)),
    actor("Sir Andrew", 190, at(50, 170)),
  ]
  block(edit scene)
  scene
}

fn block(edit scene: Scene) {
  tie(edit scene, "Maria", 0, "comes", Move {
    to: at(130, 90),
    gait: :hurry,
    note: "With the letter",
  })

  tie(edit scene, "Fabian", 1, "box-tree.", Move { to: at(-250, -165), gait: :hurry })
  tie(edit scene, "Sir Toby", 1, "coming", Move { to: at(-90, -105) })
  tie(edit scene, "Sir Andrew", 1, "walk.", Move {
    to: at(-320, 20),
    gait: :hurry,
    posture: :crouch,
  })

  tie(edit scene, "Maria", 1, "Lie", Move { to: at(20, 170), note: "Drop the letter" })
  tie(edit scene, "Maria", 1, "tickling.", Move { to: at(-435, 190), gait: :hurry })
  tie(edit scene, "Malvolio", 2, "Enter", Move { to: at(140, -70) })
  tie(edit scene, "Malvolio", 3, "Maria", Move { to: at(-50, 15), note: "Admire your shadow" })
  tie(edit scene, "Sir Andrew", 6, "’Slight,", Move {
    to: at(-170, 70),
    gait: :hurry,
    note: "Fists up",
  })

  tie(edit scene, "Sir Andrew", 7, "Peace,", Move {
    to: at(-320, 20),
    gait: :creep,
    posture: :crouch,
  })

  tie(edit scene, "Malvolio", 8, "Having", Move { to: at(245, 40), posture: :sit })
  tie(edit scene, "Malvolio", 10, "employment", Move {
    to: at(55, 165),
    posture: :crouch,
    note: "Pick up the letter",
  })

  tie(edit scene, "Fabian", 10, "here?", Move { to: at(-340, -100), gait: :creep })
  tie(edit scene, "Malvolio", 12, "life,", Move { to: at(0, 205) })
}

fn at(x: Coordinate, y: Coordinate) -> Spot { Spot { x, y } }

fn actor(name: Str, height: Height, place: Spot) -> Actor {
  Actor { name, height, opening: Stance { at: place } }
}

fn tie(edit scene: Scene, name: Str, line: Size, text: Str, move: Move) {
  word = scene.script.lines[line].words.find_where(it => it.text == text)
    else panic("the line lacks that word")
  scene.script.tie(Cue { line, word }, name, move)
}
