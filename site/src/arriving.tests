// Moves that arrive on their words, from the page.
import test_tabs { BrowserTab, css, open_tab }
import ./helpers { saved_scene }
import ./rules/sample
import ./rules/performance

with test_tabs

// The sample, as it was saved by the last version in which every move set off on its word.
const set_off_only_sample: [u8] = embed "golden/set_off_only_sample.json"

fn open_old_sample() -> BrowserTab {
  tab = open_tab("/")
  tab.store(:local, "scene", set_off_only_sample.utf8_lossy())
  tab.reload()
  tab
}

test "a scene that was saved before moves could arrive opens with the answers that it had" {
  tab = open_old_sample()
  expect saved_scene(tab) == sample.box_tree_scene() and tab.count(css(".alert")) == 0
  expect times_of(tab, "Malvolio")
    == [(16_600, 19_570), (21_000, 23_080), (39_800, 42_760), (48_600, 50_870), (53_800, 54_480)]
  tab.click("Report")
  expect tab.texts(css("dd"))[..2] == ["83%", "6"]
}

fn times_of(tab: BrowserTab, name: Str) -> List<(Int, Int)> {
  played = performance.Performance(saved_scene(tab))
  track = played.track_of(name) else panic("they aren't in the cast")
  track.walks.map(walk => (walk.start, walk.end))
}
