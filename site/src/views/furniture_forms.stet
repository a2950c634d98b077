import icons { Icon }
import ../rules/furniture { Kind, largest, smallest }
import ../rules/solids { degrees_a_step }
import ../state/document
import ../state/editing
import ../state/selection
import ./controls { PickedForm, Slider, TextSetting }

pub view FurnitureList() {
  <div class="roster">
    for index, piece in document.saved.furniture key index {
      <button class="plain" aria-label="Edit {piece.name}" on.click={selection.pick(:piece(index))}>
        {piece.name}<small>"{piece.height} cm high"</small>
      </button>
    }
    if document.saved.furniture.is_empty() { <small>"The stage is bare."</small> }
  </div>
  <div class="catalog">
    for kind in Kind.all {
      <button class="small" aria-label="Add {kind.label}" on.click={editing.add_piece(kind)}>
        <Icon name={icons.plus}/>{kind.label}
      </button>
    }
  </div>
}

pub view PieceForm(index: Size) {
  piece = document.scene.furniture.get(index) else return

  <PickedForm title={piece.name} removal="Remove this piece">
    <TextSetting
      label="Name"
      text={piece.name}
      maxlength="30"
      on.type={editing.type_piece_name(index, value)}
    />
    <Measure
      label="Height"
      amount={piece.height}
      on.slide={document.try_out(it => it.furniture[index].height = value)}
    />
    <Measure
      label="Width"
      amount={piece.width}
      on.slide={document.try_out(it => it.furniture[index].width = value)}
    />
    if not piece.kind.is_round {
      <Measure
        label="Depth"
        amount={piece.depth}
        on.slide={document.try_out(it => it.furniture[index].depth = value)}
      />
      <Slider
        label="Turn"
        amount={piece.turn * degrees_a_step}
        least={0}
        most={180}
        step={degrees_a_step}
        unit="°"
        on.slide={document.try_out(it => it.furniture[index].turn = value / degrees_a_step)}
      />
    }
  </PickedForm>
}

view Measure(label: Str, amount: Int, on.slide: Int) {
  <Slider
    label={label}
    amount={amount}
    least={smallest}
    most={largest}
    step={5}
    on.slide={on.slide(value)}
  />
}
