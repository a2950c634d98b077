test "every layout's seats are in the room, off the stage, apart and differently named" {
  stage = each(Stage { width: 400, depth: 300 }, Stage {}, Stage { width: 1600, depth: 1200 })
  hall = House {
    ..House(each(Layout.all), each(1, 6, 15)),
    stage,
    seats_across: each(4, 14, 30),
  }.laid_out()

  for index, seat in hall.seats {
    expect hall.room().has(seat.at) and not stage.with_wings().has(seat.at)
    expect hall.seats[..index].all(
      other => other.label() != seat.label() and other.at.distance_to(seat.at) >= 60
    )
  }
}

expect Layout.all.map(layout => House(layout, 2).seats.size) == [28, 60, 56, 88]

test "an eye rises with the rake, and sinks below a raised stage" {
  hall = House { ..House(:end_on, 3), rake: 20, stage_height: 60 }
  expect hall.eye(hall.seats[28]) == Point { x: -390, y: 520, z: 95 }
}

test "added seats get places and numbers of their own" {
  var hall = House(:end_on, 2)
  hall.add_seat()
  hall.add_seat()
  hall.set_row(28, 1)
  expect hall.seats[28..].map(seat => (seat.label(), seat.at.x)) == [("B15", -390), ("A16", -330)]
}

test "neighbors in a row are named as a run" {
  seats = House(:end_on, 2).seats
  expect describe_seats([21, 2, 0, 1, 6].map(index => seats[index])) == "A1–3, A7, B8"
}

test "a new layout keeps the rake and the stage's height" {
  hall =
    House { ..House(:end_on, 1), rake: 20, stage_height: 60, layout: :thrust, rows: 2 }.laid_out()
  expect hall.seats.size == 60 and hall.eye(hall.seats[59]).z == 75
}

test "the seats are laid out from the stage's edges" {
  hall = House {
    ..House(:end_on, 10),
    stage: Stage { width: 1200, depth: 800 },
    seats_across: 20,
  }.laid_out()

  expect hall.seats.size == 200 and not hall.is_arranged_by_hand()
  expect [0, 199].map(index => (hall.seats[index].label(), hall.seats[index].at))
    == [("A1", Spot { x: -570, y: 510 }), ("J20", Spot { x: 570, y: 1230 })]

  thrust = House { ..hall, layout: :thrust }.laid_out()
  expect thrust.seats.size == 460 and thrust.seats[20].at == Spot { x: 710, y: 360 }
}

test "a side has a seat for each full 60 cm of depth" {
  (depth, beside) = each((300, 5), (350, 5), (550, 9), (600, 10), (1200, 20))
  hall = House { ..House(:thrust, 1), stage: Stage { depth } }.laid_out()
  expect hall.seats.size == 14 + 2 * beside
}

test "the first stage's room is as it was" {
  expect House(:end_on, 4).room() == Bounds { left: -500, top: -340, right: 500, bottom: 655 }
  expect House(:thrust, 1).room() == Bounds { left: -565, top: -340, right: 565, bottom: 415 }
}

test "a seat that's added to a small house is in the room, and off the stage" {
  var hall = House {
    ..House(:end_on, 1),
    stage: Stage { width: 400, depth: 300 },
    seats_across: 4,
  }.laid_out()

  hall.add_seat()
  expect hall.seats[4].at == Spot { x: -90, y: 205 }
}
