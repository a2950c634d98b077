// A speech that several people say, as each part of the page shows it.
import test_tabs { BrowserTab, css }
import ./helpers { click_word, open_scene, saves_text, shaded_seats }
import ./rules/fixtures { behind_pillar, duet_source }

with test_tabs

const source = duet_source + "\nALL: Good night."

fn open_with_shared_line() -> BrowserTab {
  tab = open_scene(behind_pillar(duet_source))
  expect saves_text(tab, source)
  tab
}

test "“ALL:” puts no body in the way" {
  tab = open_with_shared_line()
  tab.click("Seats")
  tab.type("Layout", "Thrust")
  click_word(tab, "Who")
  expect shaded_seats(tab) == ["A7", "A8", "A26", "A27"]
  expect tab.texts(css(".token")) == ["Ann", "Bo"]
}
