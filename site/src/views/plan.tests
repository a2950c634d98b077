import test_tabs { css }
import ../helpers { is_drawn_at, open_pillar_scene }

with test_tabs

test "the plan draws the cast, the furniture and the seats in their places" {
  tab = open_pillar_scene()
  expect is_drawn_at(tab, "token", "Bo", -300, 0)
  expect is_drawn_at(tab, "piece", "Pillar", 0, 180)
  expect tab.attribute(css("#plan .footprint"), "r") == "22.5"
  expect is_drawn_at(tab, "seat", "A14", 390, 360)
  expect tab.count(css(".seat")) == 14
}
