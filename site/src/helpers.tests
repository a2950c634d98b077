import json
import test_tabs { BrowserTab, css, open_blank_tab, open_tab }
import ./rules/fixtures
import ./rules/performance { Performance }
import ./rules/scene { Scene }

pub fn open_scene(scene: Scene) -> BrowserTab {
  tab = open_blank_tab()
  tab.resize(1440, 900)
  tab.visit("/")
  tab.store(:local, "scene", json.encode(scene))
  tab.reload()
  tab
}

// Opens the page with just this in its storage, such as a scene that an earlier version saved.
pub fn open_stored(saved: [u8]) -> BrowserTab {
  tab = open_tab("/")
  tab.store(:local, "scene", saved.utf8_lossy())
  tab.reload()
  tab
}

pub fn open_pillar_scene() -> BrowserTab { open_scene(fixtures.pillar_scene()) }

// The actor, mark, piece or seat that has this label on the plan.
pub fn on_plan(label: Str) -> Text { css("#plan [aria-label=\"{label}\"]") }

pub fn is_drawn_at(tab: BrowserTab, label: Str, x: Int, y: Int) -> Bool {
  tab.attribute(on_plan(label), "transform") == "translate({x} {y})"
}

pub fn choose(tab: BrowserTab, item: Str) {
  tab.click("Scene")
  tab.click(item)
}

pub fn click_word(tab: BrowserTab, word: Str) { tab.click(css(".word", text: word)) }

pub fn current_word(tab: BrowserTab) -> Text { tab.texts(css("#current-word")).join("|") }

pub fn shaded_seats(tab: BrowserTab) -> List<Text> { tab.texts(css(".seat.shaded")) }

pub fn verdict(tab: BrowserTab) -> Text { tab.texts(css("#verdict")).join("|") }

pub fn pick(tab: BrowserTab, label: Str) { tab.press_in(on_plan(label), "enter") }

// Presses on the plan and moves the pointer, without letting go.
pub fn carry(tab: BrowserTab, from: (Int, Int), to: (Int, Int)) {
  tab.point_at(css("#plan"), F64(from.0), F64(from.1))
  tab.pointer_down()
  tab.point_at(css("#plan"), F64(to.0), F64(to.1))
}

// Whether the Tab key gets to the target, as it has to for someone with no mouse.
pub fn tabs_to(tab: BrowserTab, target: Str) -> Bool {
  for _ in 0..60 {
    if tab.is_focused(target) { return true }
    tab.press("tab")
  }

  false
}

pub fn saved_scene(tab: BrowserTab) -> Scene {
  Scene.read(tab.stored(:local, "scene") else "") else panic("no scene is saved")
}

// Returns false if the page asks anything first.
pub fn saves_text(tab: BrowserTab, text: Str) -> Bool {
  tab.click("Edit text")
  tab.type("Text", text)
  tab.click("Save the text")
  saved_scene(tab).source == text
}

pub fn cue_words(tab: BrowserTab) -> List<Text> { tab.texts(css(".cued:has(.flag) > .word")) }

// When each walk's word begins, in milliseconds.
pub fn cue_times(tab: BrowserTab) -> List<Int> {
  Performance(saved_scene(tab)).tracks.flat_map(track => track.walks.map(walk => walk.cued_at))
}
