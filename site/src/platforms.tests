// Platforms, from the page.
import test_tabs { css }
import ./helpers { open_scene, pick }
import ./rules/fixtures { alone_with, dais_scene, platform }
import ./rules/furniture { Piece }

with test_tabs

test "a cue sheet names the platform that a move ends on, and flags the step" {
  tab = open_scene(dais_scene())
  tab.click("Cue sheets")
  expect tab.texts(css(".cue-sheet.actor-0 p")) == [
    "Begin upstage center, standing.",
    "Ann: Who",
    "Walk to center stage on Dais.",
    "Takes a step of 60 cm up onto Dais.",
  ]
}

test "the page names the platform that an actor begins on" {
  tab = open_scene(alone_with([
    Piece { ..platform(300, y: -100, width: 400, depth: 300), name: "Balcony" },
  ]))
  pick(tab, "Ann")
  expect tab.has_text(css(".picked"), "Begins center stage on Balcony.")
  tab.click("Cue sheets")
  expect tab.texts(css(".opening"))
    == ["Begin center stage on Balcony, standing.", "Begin stage right, standing."]
}
