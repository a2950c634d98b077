import json
import test_tabs { BrowserTab, css, open_blank_tab }
import ./rules/fixtures
import ./rules/scene { Scene }

pub fn open_scene(scene: Scene) -> BrowserTab {
  tab = open_blank_tab()
  tab.resize(1440, 900)
  tab.visit("/")
  tab.store(:local, "scene", json.encode(scene))
  tab.reload()
  tab
}

pub fn open_pillar_scene() -> BrowserTab { open_scene(fixtures.pillar_scene()) }

// Whether the plan draws the actor, piece or seat that has this class and name at this place.
pub fn is_drawn_at(tab: BrowserTab, class: Str, name: Str, x: Int, y: Int) -> Bool {
  tab.attribute(css("#plan .{class}", text: name), "transform") == "translate({x} {y})"
}
