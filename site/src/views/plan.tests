import test_tabs { css }
import ../helpers {
  click_word, is_drawn_at, on_plan, open_pillar_scene, shaded_seats, tabs_to, verdict,
}

with test_tabs

test "the plan draws the cast, the furniture and the seats in their places" {
  tab = open_pillar_scene()
  expect is_drawn_at(tab, "Bo", -300, 0)
  expect is_drawn_at(tab, "Pillar", 0, 180)
  expect tab.attribute(css("#plan .footprint"), "r") == "22.5"
  expect is_drawn_at(tab, "Seat A14", 390, 360)
  expect tab.count(css(".seat")) == 14
}

test "each word shades the seats that lose its speaker" {
  tab = open_pillar_scene()
  expect shaded_seats(tab) == ["A7", "A8"]
  expect verdict(tab) == "Ann is hidden from 2 of 14 seats by Pillar"
  expect tab.count(css(".ray")) == 2 and tab.count(css(`.ray[d="M 0 0 L -30 360"]`)) == 1

  click_word(tab, "me.")
  expect shaded_seats(tab) == ["A12", "A13", "A14"]
  expect tab.texts(css(".token.speaking")) == ["Bo"]

  click_word(tab, "window.")
  expect is_drawn_at(tab, "Bo", -140, 120)
  expect shaded_seats(tab) == ["A1", "A2", "A7", "A8"]
  expect verdict(tab) == "Ann is hidden from 4 of 14 seats by Bo and Pillar"

  tab.click("Opening places")
  expect shaded_seats(tab) == [] and is_drawn_at(tab, "Bo", -300, 0)
}

test "each kind of thing on the plan can be reached by Tab, and picked by Enter" {
  set_time_limit(120s)
  tab = open_pillar_scene()
  click_word(tab, "Come")
  tab.type("The view from seat", "A14")
  for label in ["Pillar", "Seat A14", "Bo’s mark on Come", "Ann", "Bo"] {
    expect tabs_to(tab, on_plan(label))
    tab.press("enter")
    expect tab.attribute(on_plan(label), "aria-pressed") == "true"
  }
}
