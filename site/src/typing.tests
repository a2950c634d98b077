// However a field is left, what was typed in it is saved, or else the page asks.
import test_tabs { BrowserTab, css }
import ./helpers { open_pillar_scene, pick, saved_scene }
import ./rules/fixtures { pillar_scene }
import ./rules/scene { Scene }

with test_tabs

type Field = note | name

// Returns the scene as it should then be saved.
fn Field.type_into(self, tab: BrowserTab) -> Scene {
  var scene = pillar_scene()
  match self {
    :note => {
      tab.click("Bo’s move on Come")
      tab.type("Note", " On tiptoe ")
      if edit scene.script.lines[2].words[0].moves.get("Bo") is some(move) {
        move.note = "On tiptoe"
      }
    }
    :name => {
      pick(tab, "Pillar")
      tab.type("Name", " Oak ")
      scene.furniture[0].name = "Oak"
    }
  }

  scene
}

type Way = enter | done | escape | touch_floor | touch_actor | narrow_window | other_screen

fn Way.leave(self, tab: BrowserTab) {
  match self {
    :enter => tab.press("enter")
    :done => tab.click("Done")
    :escape => tab.press("escape")
    :touch_floor => touch(tab, 300.0, -200.0)
    :touch_actor => touch(tab, 0.0, 0.0)
    :narrow_window => tab.resize(800, 900)
    :other_screen => tab.click("Report")
  }
}

fn touch(tab: BrowserTab, x: F64, y: F64) {
  tab.finger_down(css("#plan"), x, y)
  tab.finger_up()
}

test "what's typed is saved as one step, however its field is left" {
  set_time_limit(5m)
  (field, way) = (each(Field.all), each(Way.all))
  tab = open_pillar_scene()
  wanted = field.type_into(tab)
  way.leave(tab)
  expect saved_scene(tab) == wanted
  tab.click("Undo")
  expect saved_scene(tab) == pillar_scene() and tab.is_disabled("Undo")
}

test "what's being typed outlasts a reload" {
  tab = open_pillar_scene()
  wanted = each(Field.all).type_into(tab)
  tab.reload()
  expect saved_scene(tab) == wanted
}

test "a field keeps its spaces while it's typed in, key by key" {
  tab = open_pillar_scene()
  tab.click("Bo’s move on Come")
  for key in ["g", "o", "space", "o", "n", "enter"] { tab.press_in("Note", key) }
  expect tab.value("Note") == "go on"
  tab.click("Undo")
  expect saved_scene(tab) == pillar_scene()
}

test "the editor asks before it's left, just when something in it has changed" {
  set_time_limit(5m)
  opener = each("Paste a scene", "Edit text")
  field = each("Title", "Text", "")
  way = each("Cancel", "escape", "reload")
  tab = open_pillar_scene()
  tab.click(opener)
  if not field.is_empty() { tab.type(field, "NORA: Hide the tree.") }
  match way {
    "Cancel" => tab.click(way)
    "escape" => tab.press(way)
    else => tab.reload()
  }

  questions = tab.count("Discard") + tab.browser_messages().size
  expect questions == if field.is_empty() { 0 } else { 1 }
}

test "once the editor's text is saved or discarded, a reload asks nothing" {
  tab = open_pillar_scene()
  tab.click("Edit text")
  tab.type("Title", "Act 2")
  for label in each(["Save the text"][..], ["Cancel", "Discard"][..]) { tab.click(label) }
  tab.reload()
  expect tab.browser_messages() == []
}
