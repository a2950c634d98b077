import test_tabs { css, open_tab }
import ./helpers { open_pillar_scene, open_stored, saved_scene }
import ./rules/fixtures

with test_tabs

test "every screen fits a phone" {
  tab = open_tab("/")
  tab.resize(390, 800)
  for screen in ["Report", "Cue sheets", "Blocking"] {
    tab.click(screen)
    expect not tab.overflows_horizontally(css("html"))
      and not tab.overflows_horizontally(css(".screen"))
  }
}

test "a saved scene that's damaged is explained" {
  tab = open_stored("not a scene")
  expect tab.is_visible("Your saved scene couldn’t be read, so this is the sample.")
}

test "a change that can't be saved is reported, and can still go into a file" {
  tab = open_pillar_scene()
  tab.set_storage_full(true)
  tab.click("Furniture")
  tab.click("Add Sofa")
  expect tab.texts(css(".piece")) == ["Pillar", "Sofa"]
    and saved_scene(tab) == fixtures.pillar_scene()
  expect tab.screen().contains("Your changes couldn't be saved on this device.")
  tab.click("Scene")
  tab.click("Save to a file")
  expect tab.downloads()[0].text().contains("Sofa")
}

test "random use never breaks the page" {
  set_time_limit(5m)
  open_pillar_scene().run_random_steps(150)
}
