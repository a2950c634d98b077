// A scene that the director has worked on is never replaced unless she agrees.
import json
import test_tabs { BrowserTab, css, open_tab }
import ./helpers { choose, open_pillar_scene, open_scene, pick, saved_scene }
import ./rules/fixtures { pillar_scene }
import ./rules/house { House }
import ./rules/sample { box_tree_scene }
import ./rules/scene { Scene }

with test_tabs

const go_back = "Go back"
const just_replace = "Just replace it"
const save_first = "Save to a file and replace"

fn asks_about(tab: BrowserTab, title: Str) -> Bool { tab.is_visible("Replace “{title}”?") }

fn paste(tab: BrowserTab) {
  tab.click("Paste a scene")
  tab.type("Text", "CY: Hello.")
  tab.click("Start blocking")
}

fn open_file(tab: BrowserTab, body: [u8]) {
  tab.add_file("scene.json", "application/json", body)
  tab.type(css("input[type=file]"), "scene.json")
}

fn cy_scene(house: House) -> Scene { Scene("Untitled scene", "CY: Hello.", [], house) }

type Way = paste | file | sample

// Returns the scene that would replace the pillar's.
fn Way.begin(self, tab: BrowserTab) -> Scene {
  match self {
    :paste => {
      paste(tab)
      cy_scene(House(:end_on, 1))
    }
    :file => {
      open_file(tab, json.encode(cy_scene(House(:thrust, 2))).bytes)
      cy_scene(House(:thrust, 2))
    }
    :sample => {
      choose(tab, "Open the sample")
      box_tree_scene()
    }
  }
}

fn downloaded(tab: BrowserTab) -> List<Scene?> { tab.downloads().map(it => Scene.read(it.text())) }

test "a paste and a reload don't lose the scene that was blocked" {
  tab = open_pillar_scene()
  paste(tab)
  tab.reload()
  expect saved_scene(tab) == pillar_scene()
}

test "however a scene would be replaced, the page asks, and does as it's told" {
  set_time_limit(5m)
  (way, answer) = (each(Way.all), each(go_back, "escape", just_replace, save_first))
  tab = open_pillar_scene()
  next = way.begin(tab)
  expect asks_about(tab, "The pillar") and saved_scene(tab) == pillar_scene()
  if answer == "escape" { tab.press(answer) } else { tab.click(answer) }

  is_replaced = answer == just_replace or answer == save_first
  expect saved_scene(tab) == if is_replaced { next } else { pillar_scene() }
  expect downloaded(tab) == [some(pillar_scene())].filter(_ => answer == save_first)
  expect tab.count(css("dialog")) == Int(way == :paste and not is_replaced)
}

type Work = place | move | cut | title | seat | unfinished_note

fn Work.do_in_sample(self, tab: BrowserTab) {
  match self {
    :place | :move => {
      if self == :place { tab.click("Opening places") }
      pick(tab, "Fabian")
      tab.press("shift+left")
    }
    :cut => tab.click("Cut line 2")
    :title => {
      tab.click("Edit text")
      tab.type("Title", "Ours")
      tab.click("Save the text")
    }
    :seat => {
      pick(tab, "Seat B5")
      tab.press("delete")
    }
    :unfinished_note => {
      tab.click("Maria’s move on Lie")
      tab.type("Note", "Slyly")
    }
  }
}

test "any work in the sample makes it a scene to ask about" {
  set_time_limit(5m)
  (way, work) = (each(Way.all), each(Work.all))
  tab = open_tab("/")
  tab.resize(1440, 900)
  work.do_in_sample(tab)
  _ = way.begin(tab)
  expect asks_about(tab, if work == :title { "Ours" } else { box_tree_scene().title })
}

test "a yes doesn't cover what another tab does while the page is asking" {
  set_time_limit(5m)
  (way, answer) = (each(Way.all), each(just_replace, save_first))
  first = open_pillar_scene()
  next = way.begin(first)
  second = open_tab("/")
  second.click("Cut line 1")
  theirs = saved_scene(second)

  first.click(answer)
  expect asks_about(first, "The pillar") and saved_scene(first) == theirs
  expect first.screen().contains("Another tab has just changed it.")
  first.click(save_first)
  expect saved_scene(first) == next
  expect downloaded(first)
    == [some(pillar_scene())].filter(_ => answer == save_first) + [some(theirs)]
}

test "going back keeps what was pasted, and the file that's saved opens the old scene again" {
  set_time_limit(120s)
  tab = open_pillar_scene()
  paste(tab)
  tab.click(go_back)
  expect tab.value("Text") == "CY: Hello." and saved_scene(tab) == pillar_scene()
  tab.click("Start blocking")
  tab.click(save_first)
  expect tab.texts(css(".token")) == ["Cy"] and downloaded(tab) == [some(pillar_scene())]

  choose(tab, "Open the sample")
  expect asks_about(tab, "Untitled scene")
  tab.click(go_back)
  for answer in [go_back, just_replace] {
    open_file(tab, tab.downloads()[0].body)
    expect asks_about(tab, "Untitled scene")
    tab.click(answer)
  }

  expect saved_scene(tab) == pillar_scene()
}

test "nothing is asked about the unchanged sample, or a scene that's the same as the new one" {
  set_time_limit(120s)
  (way, is_first_visit) = (each(Way.all), each(true, false))
  tab = if is_first_visit { open_tab("/") } else { open_scene(box_tree_scene()) }
  for _ in 0..2 {
    _ = way.begin(tab)
    expect tab.count(css("dialog")) == 0
    expect tab.texts(css("h1"))
      == [if way == :sample { box_tree_scene().title } else { "Untitled scene" }]
  }
}

test "a file that isn't a scene is refused with no question" {
  tab = open_pillar_scene()
  open_file(tab, `{"title": 3}`.bytes)
  expect tab.has_text(css(".toasts"), "isn’t a scene")
  expect tab.count(css("dialog")) == 0 and saved_scene(tab) == pillar_scene()
}

test "a pasted scene gets the seats as they are when it opens" {
  first = open_pillar_scene()
  paste(first)
  second = open_tab("/")
  second.click("Seats")
  second.type("Rows", "2")
  for _ in 0..2 { first.click(just_replace) }
  expect saved_scene(first) == cy_scene(House(:end_on, 2))
}

test "the desk's keys do nothing behind a question" {
  tab = open_pillar_scene()
  tab.click("Cut line 1")
  pick(tab, "Pillar")
  before = saved_scene(tab)
  choose(tab, "Open the sample")
  for key in ["delete", "shift+left", "ctrl+z", "space"] { tab.press(key) }
  expect saved_scene(tab) == before and tab.count(css("dialog")) == 0
}
