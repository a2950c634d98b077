// Fingers on the plan, which drag, pan and zoom.
import test_tabs { BrowserTab, css, wait }
import ../helpers { is_drawn_at, on_plan, open_scene, saved_scene }
import ../rules/fixtures
import ../rules/ground { Coordinate, Spot }
import ../rules/sample

with test_tabs

const floor = Spot { x: -50, y: -200 }
const sir_andrew = Spot { x: 50, y: 170 }
const bench = Spot { x: 255, y: 40 }

fn open_sample() -> BrowserTab { open_scene(sample.box_tree_scene()) }

fn seat(label: Str) -> Spot {
  seats = sample.box_tree_scene().house.seats
  seats.first_where(it => it.label() == label)?.at else panic("there's no such seat")
}

fn touch(tab: BrowserTab, at: Spot, finger: Int = 1) {
  tab.finger_down(css("#plan"), F64(at.x), F64(at.y), finger: finger)
}

fn slide(tab: BrowserTab, x: Int, y: Int, finger: Int = 1) {
  tab.finger_move(css("#plan"), F64(x), F64(y), finger: finger)
}

fn plan_width(tab: BrowserTab) -> F64 { tab.bounding_box(css("#plan")).width }

fn is_untouched(tab: BrowserTab) -> Bool {
  saved_scene(tab) == sample.box_tree_scene() and tab.is_disabled("Undo")
}

test "a pinch zooms, and changes nothing, though a finger is on an actor or a seat" {
  (first, second) = each((floor, sir_andrew), (sir_andrew, floor), (seat("B5"), seat("B9")))
  tab = open_sample()
  width = plan_width(tab)
  touch(tab, first)
  touch(tab, second, finger: 2)
  (across, down) = ((second.x - first.x) / 4, (second.y - first.y) / 4)
  slide(tab, first.x - across, first.y - down)
  slide(tab, second.x + across, second.y + down, finger: 2)
  tab.finger_up()
  tab.finger_up(finger: 2)
  expect plan_width(tab) > width * 1.4 and is_untouched(tab)
}

test "a second finger calls off a drag, and one finger alone finishes it" {
  second = each(floor, sir_andrew)
  tab = open_sample()
  touch(tab, bench)
  slide(tab, 255, 140)
  expect not is_drawn_at(tab, "Bench", 255, 40)
  touch(tab, second, finger: 2)
  expect is_drawn_at(tab, "Bench", 255, 40)
  tab.finger_up(finger: 2)
  tab.finger_up()
  expect is_drawn_at(tab, "Bench", 255, 40) and is_untouched(tab)

  touch(tab, bench)
  slide(tab, 255, 140)
  tab.finger_up()
  expect saved_scene(tab).furniture[1].at.distance_to(Spot { x: 255, y: 140 }) <= 2
}

// One of each thing that a finger can land on, in the sample.
table Landing | x: Coordinate | y: Coordinate {
  bare_floor  | -50           | -200
  actor       | 50            | 170
  mark        | 130           | 90
  piece       | -190          | -70
  a_seat      | -150          | 360
}

fn Landing.spot(self) -> Spot { Spot { x: @x, y: @y } }

test "wherever two fingers land, they zoom by their spread, and the one that's left drags nothing" {
  set_time_limit(5m)
  first = each(Landing.all)
  tab = open_sample()
  width = plan_width(tab)
  for turn, second in Landing.all {
    // The first finger drags its thing aside, so the second can land on the same kind.
    touch(tab, first.spot())
    from = if first == :bare_floor {
      Spot { x: -300, y: -200 }
    } else {
      Spot { x: first.x - 100, y: first.y }
    }

    slide(tab, from.x, from.y)
    touch(tab, second.spot(), finger: 2)
    slide(tab, second.x + (second.x - from.x) / 2, second.y + (second.y - from.y) / 2, finger: 2)
    expect (plan_width(tab) / width - 1.5).abs() < 0.05

    (lifted, left) = if turn % 2 == 0 { (1, 2) } else { (2, 1) }
    tab.finger_up(finger: lifted)
    slide(tab, 0, 0, finger: left)
    tab.finger_up(finger: left)
    expect is_untouched(tab)
    tab.click("Show all")
    wait(1s)
  }
}

test "what's under a finger that keeps still stays there" {
  tab = open_sample()
  before = tab.bounding_box(on_plan("Seat B5"))
  touch(tab, seat("B5"))
  touch(tab, seat("B9"), finger: 2)
  slide(tab, seat("B13").x, seat("B13").y, finger: 2)
  after = tab.bounding_box(on_plan("Seat B5"))
  expect (after.width / before.width - 2.0).abs() < 0.1
  expect (after.x + after.width / 2.0 - before.x - before.width / 2.0).abs() < 3.0
  expect (after.y + after.height / 2.0 - before.y - before.height / 2.0).abs() < 3.0
}

test "a second finger on the zoom buttons calls off a drag too" {
  tab = open_sample()
  touch(tab, bench)
  slide(tab, 255, 140)
  tab.finger_down("Zoom in", 5.0, 5.0, finger: 2)
  tab.finger_up()
  tab.finger_up(finger: 2)
  expect is_untouched(tab)
}

test "a finger is forgotten though the pinch takes away the ring that it was on" {
  var scene = fixtures.pillar_scene()
  scene.house = fixtures.large_house(:end_on)
  tab = open_scene(scene)
  tab.click("Opening places")
  touch(tab, Spot { x: -300, y: 30 })
  expect tab.attribute(on_plan("Bo"), "aria-pressed") == "true"
  touch(tab, Spot { x: -100, y: 30 }, finger: 2)
  slide(tab, 300, 30, finger: 2)
  expect tab.count(css(".handle")) == 0
  tab.finger_up(finger: 2)
  tab.finger_move("Edit text", 5.0, 5.0)
  tab.finger_up()
  expect saved_scene(tab) == scene

  touch(tab, Spot { x: -300, y: 0 })
  slide(tab, -300, 100)
  tab.finger_up()
  expect saved_scene(tab).cast[1].opening.at.distance_to(Spot { x: -300, y: 100 }) <= 2
}

test "a finger that joins or rejoins a pinch drags nothing" {
  tab = open_sample()
  touch(tab, sir_andrew)
  touch(tab, floor, finger: 2)
  touch(tab, bench, finger: 3)
  slide(tab, 255, 60, finger: 3)
  tab.finger_up(finger: 3)
  tab.finger_up()
  touch(tab, sir_andrew)
  slide(tab, 50, 250)
  tab.finger_up()
  tab.finger_up(finger: 2)
  expect is_untouched(tab)
}

test "one finger drags again after a pinch, however that ended" {
  is_canceled = each(false, true)
  tab = open_sample()
  touch(tab, bench)
  touch(tab, sir_andrew, finger: 2)
  if is_canceled {
    tab.cancel_touch()
  } else {
    slide(tab, 50, 680, finger: 2)
    tab.finger_up(finger: 2)
    tab.finger_up()
    tab.click("Show all")
    wait(1s)
  }

  expect is_untouched(tab)
  touch(tab, bench)
  slide(tab, 255, 140)
  tab.finger_up()
  expect saved_scene(tab).furniture[1].at.distance_to(Spot { x: 255, y: 140 }) <= 2
}

test "on a plan that's been pinched, one finger pans from the floor, and drags from a piece" {
  tab = open_sample()
  width = plan_width(tab)
  touch(tab, Spot { x: 205, y: -60 })
  touch(tab, Spot { x: 305, y: -60 }, finger: 2)
  slide(tab, 405, -60, finger: 2)
  tab.finger_up()
  tab.finger_up(finger: 2)
  pinched = tab.bounding_box(css("#plan"))
  expect (pinched.width / width - 2.0).abs() < 0.1

  // The seats are 60 cm apart.
  seat_gap = tab.bounding_box(on_plan("Seat A2")).x - tab.bounding_box(on_plan("Seat A1")).x
  touch(tab, Spot { x: 255, y: -60 })
  slide(tab, 205, -60)
  tab.finger_up()
  wait(1s)
  panned = tab.bounding_box(css("#plan"))
  expect (pinched.x - panned.x - seat_gap * 50.0 / 60.0).abs() < 3.0 and is_untouched(tab)

  touch(tab, bench)
  slide(tab, 205, 40)
  tab.finger_up()
  expect saved_scene(tab).furniture[1].at.distance_to(Spot { x: 205, y: 40 }) <= 2
  expect tab.bounding_box(css("#plan")) == panned
}
