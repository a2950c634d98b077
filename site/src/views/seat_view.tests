import test_tabs { css }
import ../helpers { open_pillar_scene, pick }

with test_tabs

test "the view starts from the worst seat, and follows the one that's picked" {
  tab = open_pillar_scene()
  expect tab.attribute(css("#picture"), "aria-label") == "The stage from seat A7"
  expect tab.texts(css("#finding")) == ["Pillar hides Ann. This seat loses 7 of 9 words."]
  expect tab.count(css(".person.actor-0 ~ .subject:not(.person)")) == 1

  pick(tab, "Seat A13")
  expect tab.texts(css("#finding")) == ["Ann is in view. This seat loses 2 of 9 words."]
  expect tab.attribute(css(".watcher path"), "d") == "M 330 360 L 0 0"
  tab.type("The view from seat", "A4")
  expect tab.texts(css("#finding")) == ["Ann is in view. This seat loses 0 of 9 words."]
}
