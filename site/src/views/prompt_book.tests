import test_tabs { css }
import ../helpers { open_scene }
import ../rules/fixtures

with test_tabs

test "the script marks its moves, and the words that some seat loses" {
  var scene = fixtures.pillar_scene()
  scene.furniture.clear()
  tab = open_scene(scene)
  expect tab.texts(css(".cued:has(.flag) > *")) == ["Come", "Bo"]
  expect tab.texts(css(".word.masked")) == ["window."]
  expect tab.texts(css(".loss")) == ["Hidden from 2 seats"]
}
