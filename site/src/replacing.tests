// A scene that the director has worked on is never replaced unless she agrees.
import test_tabs
import ./helpers { open_pillar_scene, saved_scene }
import ./rules/fixtures { pillar_scene }

with test_tabs

test "a paste and a reload don't lose the scene that was blocked" {
  tab = open_pillar_scene()
  tab.click("Paste a scene")
  tab.type("Text", "CY: Hello.")
  tab.click("Start blocking")
  tab.reload()
  expect saved_scene(tab) == pillar_scene()
}
