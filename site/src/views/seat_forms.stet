import icons { Icon }
import ../rules/house { Layout }
import ../state/document
import ../state/editing
import ./controls { Dropdown, PickedForm, Slider }

pub view HouseForm() {
  live hall = document.scene.house

  <label class="setting">
    <span>"Layout"</span>
    <select value={@hall.layout} on.change={await editing.refit(it => it.layout = value)}>
      for layout in Layout.all { <option value={layout.name}>{layout.label}</option> }
    </select>
  </label>
  <Dropdown
    label="Rows"
    options={numerals(1, house.most_rows)}
    chosen={@hall.rows - 1}
    on.choose={await editing.refit(it => it.rows = value + 1)}
  />
  <Dropdown
    label="Seats across"
    options={numerals(house.fewest_across, house.most_across)}
    chosen={@hall.seats_across - house.fewest_across}
    on.choose={await editing.refit(it => it.seats_across = value + house.fewest_across)}
  />
  <Slider
    label="Row rise"
    amount={@hall.rake}
    least={0}
    most={house.steepest_rake}
    step={5}
    on.slide={document.try_out(it => it.house.rake = value)}
  />
  <Slider
    label="Stage rise"
    amount={@hall.stage_height}
    least={0}
    most={house.highest_stage}
    step={5}
    on.slide={document.try_out(it => it.house.stage_height = value)}
  />
  <button class="small" on.click={editing.add_seat()}><Icon name={icons.plus}/>"Add a seat"</button>
}

fn numerals(least: Size, most: Size) -> List<Text> {
  List.filled_by(most - least + 1, index => "{least + index}")
}

pub view SeatForm(index: Size) {
  seat = document.scene.house.seats.get(index) else return

  <PickedForm title="Seat {seat.label()}" removal="Remove this seat">
    <Dropdown
      label="Row"
      options={List.filled_by(house.most_rows, row => house.row_letter(row))}
      chosen={seat.row}
      on.choose={editing.set_seat_row(index, value)}
    />
    <small>
      "An eye here is {document.scene.house.eye(seat).z} cm above the stage. Drag the seat to move it."
    </small>
  </PickedForm>
}
