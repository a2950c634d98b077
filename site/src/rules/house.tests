test "every layout's seats are in the room, off the stage, apart and differently named" {
  hall = House(each(Layout.all), each(1, 6))
  for index, seat in hall.seats {
    expect hall.room().has(seat.at) and not stage_and_wings.has(seat.at)
    expect hall.seats[..index].all(
      other => other.label() != seat.label() and other.at.distance_to(seat.at) >= 60
    )
  }
}

expect Layout.all.map(layout => House(layout, 2).seats.size) == [28, 60, 56, 88]

test "an eye rises with the rake, and sinks below a raised stage" {
  hall = House { ..House(:end_on, 3), rake: 20, stage_height: 60 }
  expect hall.eye(hall.seats[28]) == Point { x: -390, y: 520, z: 95 }
}

test "added seats get places and numbers of their own" {
  var hall = House(:end_on, 2)
  hall.add_seat()
  hall.add_seat()
  hall.set_row(28, 1)
  expect hall.seats[28..].map(seat => (seat.label(), seat.at.x)) == [("B15", -390), ("A16", -330)]
}

test "neighbors in a row are named as a run" {
  seats = House(:end_on, 2).seats
  expect describe_seats([21, 2, 0, 1, 6].map(index => seats[index])) == "A1–3, A7, B8"
}

test "a new layout keeps the rake and the stage's height" {
  var hall = House { ..House(:end_on, 1), rake: 20, stage_height: 60 }
  hall.lay_out(:thrust, 2)
  expect hall.seats.size == 60 and hall.eye(hall.seats[59]).z == 75
}
