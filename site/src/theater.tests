// Setting up the stage and the seats, from the page.
import test_tabs { css, open_tab }
import ./helpers { saved_scene }
import ./rules/sample

with test_tabs

// The sample, as it was saved by the last version that had only one stage.
const flat_stage_sample: [u8] = embed "golden/flat_stage_sample.json"

test "a scene that was saved before stages had sizes opens with the answers that it had" {
  tab = open_tab("/")
  tab.store(:local, "scene", flat_stage_sample.utf8_lossy())
  tab.reload()
  expect saved_scene(tab) == sample.box_tree_scene() and tab.count(css(".alert")) == 0
  expect tab.count(css(`#plan .boards rect[width="800"][height="500"]`)) == 1
  expect tab.count(css(".seat")) == 56
  tab.type("The view from seat", "A13")
  expect tab.has_text(css("#finding"), "This seat loses 32 of 131 words.")
  tab.click("Report")
  expect tab.texts(css("dd"))[..2] == ["83%", "6"]
}
