// No claim says what a view draws. So these read each screen back, on a few busy scenes.
import test_tabs { css }
import ./helpers { click_word, current_word, is_drawn_at, open_scene, shaded_seats }
import ./rules/fixtures { busy_scene }
import ./rules/house
import ./rules/performance { Performance }

with test_tabs

test "the underlines, the timeline and the report add up what the plan shades" {
  set_time_limit(120s)
  scene = busy_scene(each(1, 2, 3, 4))
  (tab, played, seats) = (open_scene(scene), Performance(scene), scene.house.seats)

  // Each time that a seat is shaded, this gets the line's place and the seat's label.
  var losses = List<(Size, Text)>(), lost_words = List<Text>()
  for beat in played.beats {
    word = scene.script.lines[beat.cue.line].words[beat.cue.word].text
    click_word(tab, word)
    (tableau, shaded) = (played.tableau_at(beat.start), shaded_seats(tab))
    var hidden = List<Text>()
    for at, blocker in tableau.blockers(scene) {
      if blocker is not none { hidden.push(seats[at].label()) }
    }

    expect shaded == hidden
    expect tableau.figures.all(it => is_drawn_at(tab, it.name, it.at.x, it.at.y))
    losses += shaded.map(label => (beat.cue.line, label))
    if not shaded.is_empty() { lost_words.push(word) }
  }

  expect not lost_words.is_empty() and tab.texts(css(".word.masked")) == lost_words
  expect tab.count(css(".losses .lost")) == lost_words.size

  var rows = List<Text>()
  for number, line in scene.script.lines {
    losers = seats.filter(seat => losses.has((number, seat.label())))
    if losers.is_empty() { continue }
    rows.push("{number + 1}|{line.speaker else ""}|{losers.size}|{house.describe_seats(losers)}")
  }

  tab.click("Report")
  expect tab.texts(css(".tally text"))
    == seats.map(seat => "{losses.count(loss => loss.1 == seat.label())}")
  cells = tab.texts(css("tbody tr:has(.quote) td"))
  expect cells.chunks(6).list().map(row => "{row[1]}|{row[2]}|{row[4]}|{row[5]}").sorted() == rows
}

test "each printed sheet has its own actor's moves, on their words" {
  set_time_limit(120s)
  scene = busy_scene(each(1, 2, 3, 4))
  tab = open_scene(scene)
  tab.click("Cue sheets")
  for number, actor in scene.cast {
    var words = List<Text>(), cut_words = List<Text>()
    for line in scene.script.lines {
      cued = line.words.filter(word => word.moves.has(actor.name)).map(word => word.text)
      words += cued
      if line.is_cut { cut_words += cued }
    }

    sheet = ".cue-sheet.actor-{number}"
    expect tab.texts(css("{sheet} .cue b")) == words
    expect tab.texts(css("{sheet} .cut .cue b")) == cut_words
    expect tab.texts(css("{sheet} .instruction i")) == words.map(word => "{actor.name} on {word}")
    expect tab.texts(css("{sheet} li:not(.cut) .step"))
      == List.filled_by(words.size - cut_words.size, at => "{at + 1}")
  }
}

test "each arrival's sheet has it set off on the word that the playhead shows as it starts" {
  set_time_limit(120s)
  scene = busy_scene(each(1, 2, 3, 4))
  tab = open_scene(scene)
  var shown = List<Text>()
  for track in Performance(scene).tracks {
    for walk in track.walks.filter(it => it.move.on_word == :arrive) {
      // The slider moves in steps of 50 ms, and every word begins on one.
      tab.type("Playhead", "{walk.start / 50 * 50}")
      shown.push(current_word(tab).replace("Opening places", "scene"))
    }
  }

  tab.click("Cue sheets")
  last_words = tab.texts(css(".departure")).map(text => Text(text.cut_last(' ').1 else ""))
  expect not shown.is_empty() and last_words == shown
}
