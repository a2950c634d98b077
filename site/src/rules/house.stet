// The seats, and where the eyes of the people in them are.
import json { Json }
import ./ground { Bounds, Spot, Stage }
import ./sight { Point }

const seated_eye_height = 115
const seat_spacing = 60
const row_spacing = 80
const front_gap = 110

pub const most_rows = 15
pub const fewest_across = 4
pub const most_across = 30
pub const steepest_rake = 50
pub const highest_stage = 100

// The front row is 0.
pub type Row = Int where 0 <= it < most_rows
pub type RowCount = Int where 1 <= it <= most_rows
pub type SeatsAcross = Int where fewest_across <= it <= most_across
pub type Rake = Int where 0 <= it <= steepest_rake
pub type StageHeight = Int where 0 <= it <= highest_stage

pub table Layout | label: Str     | has_sides: Bool | has_back: Bool {
  end_on         | "End on"       | false           | false
  thrust         | "Thrust"       | true            | false
  traverse       | "Traverse"     | false           | true
  in_the_round   | "In the round" | true            | true
}

pub data Seat { row: Row, number: Size, at: Spot }

pub fn row_letter(row: Row) -> Text { "ABCDEFGHIJKLMNO"[row..row + 1] }
pub fn Seat.label(self) -> Text { "{row_letter(@row)}{@number}" }

// `rake` is how much higher each row is than the one in front of it. `seats_across` is how many
// each row is laid out with along the front.
pub data House {
  layout: Layout,
  rows: RowCount,
  seats: List<Seat>,
  rake: Rake = 15,
  stage_height: StageHeight = 0,
  stage: Stage = Stage {},
  seats_across: SeatsAcross = 14,
}

pub House is Json

pub fn House.new(layout: Layout, rows: RowCount) -> House {
  House { layout, rows, seats: [] }.laid_out()
}

// The same house, with its seats in rows round its stage.
pub fn House.laid_out(self) -> House {
  claim result == House { ..self, seats: result.seats }

  var seats = List<Seat>()
  for row in 0..@rows {
    for index, at in @places_in_row(row) { seats.push(Seat { row, number: index + 1, at }) }
  }

  House { ..self, seats }
}

// The numbers run along the front, and then on round the stage.
fn House.places_in_row(self, row: Row) -> List<Spot> {
  (edges, gap) = (@stage.edges(), front_gap + row * row_spacing)
  (front, side) = (spread(@seats_across), spread(@stage.depth / seat_spacing))
  var places = front.map(x => Spot { x, y: edges.bottom + gap })
  if @layout.has_sides {
    places += side.map(y => Spot { x: edges.right + gap, y: -y })
  }

  if @layout.has_back { places += front.map(x => Spot { x: -x, y: edges.top - gap }) }

  if @layout.has_sides { places += side.map(y => Spot { x: edges.left - gap, y }) }

  places
}

fn spread(count: Size) -> List<Int> {
  List.filled_by(count, index => (2 * index - count + 1) * seat_spacing / 2)
}

pub fn House.is_arranged_by_hand(self) -> Bool { @seats != @laid_out().seats }

// The walls of the room. They don't follow the seats, so the plan holds still while one is dragged.
pub fn House.room(self) -> Bounds {
  (edges, wings) = (@stage.edges(), @stage.with_wings())
  (seating, margin) = (front_gap + @rows * row_spacing - 25, 40)
  beside = if @layout.has_sides { edges.right + seating } else { wings.right + margin }

  // The front rows can be wider than the stage and all that's beside it.
  across = max(beside, @seats_across * seat_spacing / 2 + margin)
  top = if @layout.has_back { edges.top - seating } else { wings.top - margin }
  Bounds { left: -across, top, right: across, bottom: edges.bottom + seating }
}

// Adds a seat to the front row, and leaves it at the edge of the stage to be dragged into place.
pub fn House.add_seat(edit self) {
  places = spread(@seats_across).map(x => Spot { x, y: @stage.edges().bottom + front_gap / 2 })
  at = places.first_where(place => @seats.all(seat => seat.at != place)) else places[0]
  @seats.push(Seat { row: 0, number: @next_number(0), at })
}

// Moves a seat to another row's level, where it takes the next number.
pub fn House.set_row(edit self, index: Size, row: Row) {
  if @seats[index].row == row { return }
  @seats[index] = Seat { row, number: @next_number(row), at: @seats[index].at }
}

fn House.next_number(self, row: Row) -> Size {
  1 + (@seats.filter(seat => seat.row == row).map(seat => seat.number).max() else 0)
}

pub fn House.eye(self, seat: Seat) -> Point {
  // An eye is over its seat, 115 cm above the floor of its row.
  claim result.x == seat.at.x and result.y == seat.at.y
  claim @stage_height + result.z == seat.row * @rake + 115

  Point { x: seat.at.x, y: seat.at.y, z: seated_eye_height + seat.row * @rake - @stage_height }
}

// Names seats as an usher would, such as "A1–3, A7, B2".
pub fn describe_seats(seats: [Seat]) -> Text {
  var runs = List<(Seat, Size)>()
  for seat in seats.sorted_by(it => (it.row, it.number)) {
    if edit runs.last() is some(run) and run.0.row == seat.row and run.1 + 1 == seat.number {
      run.1 = seat.number
    } else {
      runs.push((seat, seat.number))
    }
  }

  runs
    .map(((first, last)) => if first.number == last {
      first.label()
    } else {
      "{first.label()}–{last}"
    })
    .join(", ")
}
