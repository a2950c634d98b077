import test_tabs { css }
import ../helpers { click_word, open_pillar_scene, open_scene, pick, saved_scene, shaded_seats }
import ../rules/fixtures
import ../rules/sample

with test_tabs

test "lowering the pillar clears the view, and raising the stage blocks it again" {
  // At the pillar's near edge, the sightline is 135 cm up, or 79 cm from a meter lower.
  tab = open_pillar_scene()
  pick(tab, "Pillar")
  tab.type("Height", "130")
  expect shaded_seats(tab) == []
  tab.click("Done")
  tab.click("Seats")
  tab.type("Stage rise", "100")
  expect shaded_seats(tab) == ["A7", "A8"]
  tab.click("Undo")
  tab.click("Undo")
  expect saved_scene(tab) == fixtures.pillar_scene() and tab.is_disabled("Undo")
}

test "a piece is added, turned, renamed and removed, and a blank name is turned down" {
  tab = open_pillar_scene()
  tab.click("Furniture")
  tab.click("Add Screen")
  tab.type("Turn", "45")
  tab.type("Depth", "20")
  expect tab.count(css(`#plan rect[width="180"][height="20"][transform="rotate(45)"]`)) == 1
  for name in ["Arras", " "] {
    tab.type("Name", name)
    tab.press("enter")
  }

  tab.click("Done")
  tab.click("Edit Pillar")
  tab.click("Remove this piece")
  tab.press("delete")
  expect tab.texts(css(".piece")) == ["Arras"]
    and tab.texts(css(".roster small")) == ["190 cm high"]
}

test "a removal in the sample takes the thing picked, and nothing else" {
  var wanted = sample.box_tree_scene()
  tab = open_scene(wanted)
  pick(tab, "Sundial")
  tab.click("Remove this piece")
  pick(tab, "Seat B5")
  tab.press("delete")
  wanted.furniture.retain(piece => piece.name != "Sundial")
  wanted.house.seats.retain(seat => seat.label() != "B5")
  expect saved_scene(tab) == wanted
  expect tab.texts(css(".piece")) == ["Box-tree", "Bench", "Trellis"]
  expect tab.count(css(".seat")) == 55
}

test "a shorter actor is seen over" {
  tab = open_pillar_scene()
  expect tab.texts(css(".roster small")) == ["172 cm, 0 moves", "172 cm, 1 move"]
  click_word(tab, "window.")
  tab.click("Edit Bo")
  tab.type("Height", "130")
  expect shaded_seats(tab) == ["A7", "A8"] and tab.count("Remove this actor") == 0
}

test "a silent part is added once, and can be removed" {
  tab = open_pillar_scene()
  tab.type("A silent part", " ANN ")
  expect tab.is_disabled("Add") and tab.is_visible("Ann is already in the cast.")
  tab.type("A silent part", "old porter")
  tab.click("Add")
  tab.click("Edit Old Porter")
  tab.click("Sit")
  expect tab.texts(css(".token text")) == ["Ann", "Bo", "Old Porter", "sitting"]
  tab.click("Remove this actor")
  expect saved_scene(tab) == fixtures.pillar_scene()
}

test "a new layout asks before it undoes seats that were arranged by hand" {
  tab = open_pillar_scene()
  tab.click("Seats")
  tab.type("Rows", "2")
  tab.click("Add a seat")
  tab.type("Row", "C")
  expect tab.has_text(css(".picked"), "145 cm above") and tab.texts(css(".seat"))[28..] == ["C1"]
  tab.click("Done")
  tab.type("Layout", "Thrust")
  tab.click("Cancel")
  expect tab.count(css(".seat")) == 29 and tab.value("Layout") == "end_on"
  tab.type("Layout", "Thrust")
  tab.click("Lay them out")
  expect tab.count(css(".seat")) == 60
}

test "the arrow keys work tabs and sliders, and leave the playhead alone" {
  tab = open_pillar_scene()
  tab.press_in("Cast", "right")
  tab.point_at(css("#plan"), 0.0, 180.0)
  tab.pointer_down()
  tab.pointer_up()
  tab.press_in("Height", "right")
  expect saved_scene(tab).furniture[0].height == 325 and helpers.current_word(tab) == "Who"
}

test "steeper rows let the second see over a piece that still hides the first" {
  tab = open_pillar_scene()
  pick(tab, "Pillar")
  tab.type("Height", "155")
  tab.click("Done")
  tab.click("Seats")
  tab.type("Rows", "2")
  expect shaded_seats(tab) == ["A7", "A8", "B7", "B8"]
  tab.type("Row rise", "50")
  expect shaded_seats(tab) == ["A7", "A8"]
}
