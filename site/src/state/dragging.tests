import test_tabs { BrowserTab, css }
import ../helpers {
  carry, click_word, is_drawn_at, open_pillar_scene, open_scene, pick, saved_scene, shaded_seats,
  verdict,
}
import ../rules/cast { Stance }
import ../rules/fixtures { pillar_scene }
import ../rules/sample
import ../rules/script { Cue }

with test_tabs

// A pixel is nearly 2 cm.
fn is_near(tab: BrowserTab, thing: Thing, x: Int, y: Int) -> Bool {
  arranging.spot_of(saved_scene(tab), thing) is some(spot) and spot.distance_to(Spot { x, y }) <= 2
}

test "dragging an actor previews the seats, and ties one walk to the current word" {
  tab = open_pillar_scene()
  click_word(tab, "is")
  carry(tab, (0, 0), (300, 200))
  expect verdict(tab) == "Ann is seen from every seat" and saved_scene(tab) == pillar_scene()

  tab.pointer_up()
  expect is_near(tab, :mark("Ann", Cue { line: 0, word: 1 }), 300, 200)
  expect is_drawn_at(tab, "Ann", 0, 0) and shaded_seats(tab) == ["A7", "A8"]
  tab.press("ctrl+z")
  expect saved_scene(tab) == pillar_scene()
}

test "a second drag on the same word changes the walk, and doesn't add one" {
  tab = open_pillar_scene()
  click_word(tab, "Come")
  carry(tab, (-300, 0), (200, -100))
  tab.pointer_up()
  expect tab.count(css(".flag")) == 1
    and is_near(tab, :mark("Bo", Cue { line: 2, word: 0 }), 200, -100)
}

test "a mark keeps its word when it's dragged from another" {
  tab = open_pillar_scene()
  click_word(tab, "to")
  carry(tab, (-140, 120), (100, -200))
  tab.pointer_up()
  expect tab.count(css(".flag")) == 1
    and is_near(tab, :mark("Bo", Cue { line: 2, word: 0 }), 100, -200)
}

test "a dragged mark previews its actor in the posture that they'll take" {
  (posture, is_in_the_way) = each(("Stand", true), ("Crouch", false))
  tab = open_pillar_scene()
  tab.click("Bo’s move on Come")
  tab.click(posture)
  carry(tab, (-140, 120), (-110, 100))
  expect shaded_seats(tab).has("A1") == is_in_the_way
}

test "opening places, furniture and seats are dragged, and furniture stays out of the house" {
  tab = open_pillar_scene()
  tab.click("Opening places")
  for (from, to) in [((-300, 0), (-200, -100)), ((0, 180), (100, 400)), ((30, 360), (450, 100))] {
    carry(tab, from, to)
    tab.pointer_up()
  }

  expect is_near(tab, :actor("Bo"), -200, -100) and is_near(tab, :piece(0), 100, 300)
  expect is_near(tab, :seat(7), 450, 100)
}

// Drags a thing, and returns the place where it's then saved.
fn drag_to(tab: BrowserTab, thing: Thing, from: Spot, x: Int, y: Int) -> Spot {
  carry(tab, (from.x, from.y), (x, y))
  tab.pointer_up()
  expect is_near(tab, thing, x, y)
  arranging.spot_of(saved_scene(tab), thing) else panic("it's gone")
}

test "a drag in the sample changes the place of the thing dragged, and nothing else" {
  set_time_limit(120s)
  var wanted = sample.box_tree_scene()
  tab = open_scene(wanted)
  tab.click("Opening places")
  (sundial, bench, fabian) = (2, 1, 3)
  wanted.furniture[sundial].at =
    drag_to(tab, :piece(sundial), wanted.furniture[sundial].at, 0, -200)
  expect saved_scene(tab) == wanted
  wanted.furniture[bench].at = drag_to(tab, :piece(bench), wanted.furniture[bench].at, 250, 180)
  expect saved_scene(tab) == wanted
  expect tab.count(css(`#plan rect[width="150"][transform="rotate(30)"]`)) == 1

  pick(tab, "Fabian")
  tab.click("Crouch")
  at = drag_to(tab, :actor("Fabian"), wanted.cast[fabian].opening.at, -150, 200)
  wanted.cast[fabian].opening = Stance { at, posture: :crouch }
  expect saved_scene(tab) == wanted
}

test "a click, and a drag that a key interrupts, change nothing" {
  tab = open_pillar_scene()
  carry(tab, (0, 0), (2, 1))
  tab.pointer_up()
  for key in ["escape", "ctrl+z"] {
    carry(tab, (0, 0), (200, 100))
    tab.press(key)
    tab.pointer_up()
  }

  expect saved_scene(tab) == pillar_scene() and is_drawn_at(tab, "Ann", 0, 0)
}

test "the keyboard can give a walk and take it away" {
  tab = open_pillar_scene()
  pick(tab, "Bo")
  for _ in 0..6 { tab.press("shift+down") }
  expect is_drawn_at(tab, "Bo’s mark on Who", -300, 60)
  expect tab.attribute(css(".arrow"), "transform") == "translate(-300 0) rotate(90)"
  tab.press("delete")
  expect saved_scene(tab) == pillar_scene()
}

test "each nudge is a step, and Undo keeps the last 100" {
  set_time_limit(5m)
  var scene = pillar_scene()
  tab = open_scene(scene)
  pick(tab, "Seat A4")
  for nudge in 0..101 {
    tab.press(if nudge % 2 == 0 { "shift+down" } else { "shift+up" })
  }

  for _ in 0..100 { tab.click("Undo") }
  scene.house.seats[3].at.y += 10
  expect tab.is_disabled("Undo") and saved_scene(tab) == scene
}

test "a drag keeps up with the pointer on a plan that's zoomed in" {
  tab = open_pillar_scene()
  tab.click("Zoom in")
  test_tabs.wait(1s)
  carry(tab, (0, 180), (100, 100))
  tab.pointer_up()
  expect is_near(tab, :piece(0), 100, 100)
}

test "a second finger doesn't take over a drag, and a canceled touch changes nothing" {
  tab = open_pillar_scene()
  tab.finger_down(css("#plan"), 0.0, 180.0)
  tab.finger_move(css("#plan"), 200.0, -100.0)
  expect shaded_seats(tab) == []
  if each(false, true) {
    tab.finger_down(css("#plan"), -300.0, 0.0, finger: 2)
    tab.finger_move(css("#plan"), -200.0, 0.0, finger: 2)
    tab.finger_up(finger: 2)
    expect shaded_seats(tab) == ["A7", "A8"] and is_drawn_at(tab, "Bo", -300, 0)
  }

  tab.cancel_touch()
  expect is_drawn_at(tab, "Pillar", 0, 180) and saved_scene(tab) == pillar_scene()
}

test "the arrows still step through the script after a press on the plan" {
  tab = open_pillar_scene()
  for place in [(0, 0), (200, -100)] {
    carry(tab, place, place)
    tab.pointer_up()
    tab.press("right")
  }

  expect helpers.current_word(tab) == "there?"
}

test "an actor who's walking before the first word begins just where they're dropped" {
  tab = open_scene(fixtures.slam_scene(gait: :creep))
  tab.type("Playhead", "950")
  expect is_drawn_at(tab, "Ann", 30, 22)
  carry(tab, (30, 22), (-200, -100))
  tab.pointer_up()
  at = saved_scene(tab).cast[0].opening.at
  expect is_near(tab, :actor("Ann"), -200, -100) and is_drawn_at(tab, "Ann", at.x, at.y)
}
