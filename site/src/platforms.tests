// Platforms, from the page.
import test_tabs { css }
import ./helpers { carry, is_drawn_at, open_scene, pick, saved_scene, shaded_seats }
import ./rules/fixtures { alone_with, dais_scene, platform, upstaged }
import ./rules/furniture { Piece }
import ./rules/ground { Spot }

with test_tabs

test "a cue sheet names the platform that a move ends on, and flags the step" {
  tab = open_scene(dais_scene())
  tab.click("Cue sheets")
  expect tab.texts(css(".cue-sheet.actor-0 p")) == [
    "Begin upstage center, standing.",
    "Ann: Who",
    "Walk to center stage on Dais.",
    "Takes a step of 60 cm up onto Dais.",
  ]
}

test "the page names the platform that an actor begins on" {
  tab = open_scene(alone_with([
    Piece { ..platform(300, y: -100, width: 400, depth: 300), name: "Balcony" },
  ]))
  pick(tab, "Ann")
  expect tab.has_text(css(".picked"), "Begins center stage on Balcony.")
  tab.click("Cue sheets")
  expect tab.texts(css(".opening"))
    == ["Begin center stage on Balcony, standing.", "Begin stage right, standing."]
}

test "a platform is added, sized, turned, named, saved and removed like any piece" {
  tab = open_scene(upstaged([]))
  tab.click("Furniture")
  tab.click("Add Platform")
  expect tab.texts(css(".picked output")) == ["40 cm", "200 cm", "100 cm", "0°"]
  for (setting, typed) in [("Height", "60"), ("Width", "400"), ("Turn", "180"), ("Name", "Dais")] {
    tab.type(setting, typed)
  }

  tab.press("enter")
  tab.reload()
  expect tab.texts(css(".platform-name")) == ["Dais, 60 cm"] and shaded_seats(tab) == []
  expect tab.attribute(css(".platform-name"), "transform") == "translate(-160 0) rotate(0) scale(1)"
  pick(tab, "Dais")
  tab.click("Remove this piece")
  expect saved_scene(tab) == upstaged([]) and shaded_seats(tab) == ["A7", "A8"]
}

test "the plan and the report draw each platform under whatever is higher" {
  tab = open_scene(upstaged([
    Piece(:chair, Spot { x: 0, y: 0 }),
    platform(60),
    platform(20, depth: 150),
  ]))
  for screen in ["Blocking", "Report"] {
    tab.click(screen)
    expect tab.count(css(`g:has(rect[height="150"]) ~ g:has(rect[height="100"]) ~ g .chair`)) == 1
    expect tab.texts(css(".platform-name")) == ["Platform, 60 cm", "Platform, 20 cm"]
  }
}

test "the shading follows a platform that's dragged away, and nobody goes with it" {
  tab = open_scene(upstaged([platform(60)]))
  expect shaded_seats(tab) == []
  carry(tab, (70, 0), (270, -150))
  expect shaded_seats(tab) == ["A7", "A8"]
  tab.pointer_up()
  expect saved_scene(tab).furniture[0].at.distance_to(Spot { x: 200, y: -150 }) <= 2
  expect is_drawn_at(tab, "Ann", 0, 0) and shaded_seats(tab) == ["A7", "A8"]
}

test "an actor who's dragged over a platform is raised while they're held" {
  var scene = upstaged([platform(60)])
  scene.cast[0].opening.at.y = -100
  tab = open_scene(scene)
  carry(tab, (0, -100), (0, -60))
  expect shaded_seats(tab) == ["A7", "A8"]
  tab.point_at(css("#plan"), 0.0, 0.0)
  expect shaded_seats(tab) == [] and saved_scene(tab) == scene
}

test "the plan, the script, the timeline and the report follow a walk onto a platform" {
  tab = open_scene(dais_scene())
  tab.type("Playhead", "1450")
  expect shaded_seats(tab) == ["A7", "A8"]
  tab.type("Playhead", "1550")
  expect shaded_seats(tab) == []
  expect tab.texts(css(".word.masked")) == ["Who", "is"] and tab.count(css(".losses .lost")) == 2
  tab.click("Report")
  expect tab.texts(css(".tally text")).join(" ") == "0 0 0 0 0 0 2 2 0 0 0 0 0 0"
  expect tab.texts(css("figcaption")) == ["The words that each seat loses, out of 5"]
}

test "the view from a seat has everyone and everything at its level" {
  // From A7, Ann's feet are 115 cm below the picture's middle, and Bo's are 60 cm lower and nearer.
  tab = open_scene(upstaged([platform(60), Piece(:chair, Spot { x: 70, y: 0 })]))
  pick(tab, "Seat A7")
  expect tab.attribute(css(".person.actor-0"), "transform") == "translate(180 176.3) scale(0.62)"
  expect tab.attribute(css(".ring"), "transform") == "translate(180 176.3) scale(0.62)"
  expect tab.attribute(css(".ring"), "cy") == "-160"
  expect tab.attribute(css(".person.actor-0 circle"), "cy") == "-160"
  expect tab.attribute(css(".person.actor-1"), "transform") == "translate(189.2 248.8) scale(0.927)"
  expect tab.attribute(css("#picture .subject:has(+ .person.actor-0) polygon:last-child"), "points")
    == "206.3,148.0 231.7,147.9 240.8,148.7 212.2,148.7"
}

test "the view from a seat cuts off someone who's well back on a high platform" {
  var scene = alone_with([platform(300, y: -100, width: 400, depth: 300)])
  scene.cast[0].opening.at.y = -240
  tab = open_scene(scene)
  pick(tab, "Seat A1")
  expect tab.count(css("mask:has(polygon) + [mask] .person.actor-0")) == 1
  expect tab.count(css("[mask] .person.actor-1")) == 0 and tab.count(css(".person.actor-1")) == 1
}
