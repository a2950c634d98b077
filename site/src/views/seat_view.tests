import test_tabs { css }
import ../helpers { is_drawn_at, on_plan, open_pillar_scene, pick, tabs_to }

with test_tabs

test "the view starts from the worst seat, and follows the one that's picked" {
  tab = open_pillar_scene()
  expect tab.attribute(css("#picture"), "aria-label") == "The stage from seat A7"
  expect tab.texts(css("#finding")) == ["Pillar hides Ann. This seat loses 7 of 9 words."]
  expect tab.count(css(".person.actor-0 ~ .subject:not(.person)")) == 1

  pick(tab, "Seat A13")
  expect tab.texts(css("#finding")) == ["Ann is in view. This seat loses 2 of 9 words."]
  expect tab.attribute(css(".watcher path"), "d") == "M 330 360 L 0 0"
  tab.type("The view from seat", "A4")
  expect tab.texts(css("#finding")) == ["Ann is in view. This seat loses 0 of 9 words."]
}

test "the picture is taken from the seat that's picked" {
  // Looking from A13 at Ann, who's 488 cm away, Bo is 691 cm ahead and 221 cm to the left.
  tab = open_pillar_scene()
  pick(tab, "Seat A13")
  expect tab.attribute(css(".person.actor-1"), "transform") == "translate(83.1 155.4) scale(0.438)"
  expect tab.attribute(css(".ring"), "cy") == "-160"
}

test "a seat can be moved with the keyboard alone" {
  tab = open_pillar_scene()
  tab.type("The view from seat", "A4")
  expect tabs_to(tab, on_plan("Seat A4"))
  tab.press("enter")
  tab.press("shift+down")
  expect is_drawn_at(tab, "Seat A4", -210, 370)
}
