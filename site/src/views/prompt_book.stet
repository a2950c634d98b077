// The script, with each move marked on its word.
import icons { Icon }
import ../rules/script { Cue, Line, Pace, Word }
import ../rules/wording
import ../state/document
import ../state/editing
import ../state/library
import ../state/playhead
import ../state/selection

pub view PromptBook() {
  live current_line = playhead.cue?.line

  task follow_playhead {
    restart on playhead.cue

    await next_draw()
    Window.scroll_into_view("current-word")
  }

  <section class="book light" aria-label="Script">
    <div class="pages">
      <TopOfScene/>
      for number, line in document.saved.script.lines key number {
        <Speech
          number={number}
          line={line}
          current_word={if @current_line == number { playhead.cue?.word } else { none }}
        />
      }
    </div>
    <footer>
      if @current_line is some(number) and document.saved.script.lines.get(number) is some(line) {
        <Tempo number={number} line={line}/>
      } else {
        <span>"Pick a word to set its line’s pace."</span>
      }
    </footer>
  </section>
}

view TopOfScene() {
  <div class="top">
    <button
      class="plain places"
      aria-pressed={playhead.cue is none}
      id={if playhead.cue is none { "current-word" } else { none }}
      on.click={playhead.go_to(none)}
    >
      "Opening places"
    </button>
    <button class="ghost" on.click={library.start_writing(:rewrite)}>
      <Icon name={icons.pencil}/>"Edit text"
    </button>
  </div>
}

view Speech(number: Size, line: Line, current_word: Size?) {
  live found = document.surveyed.lines.get(number)
  live seats_lost = @found?.seats.size else 0
  live speakers = line.speakers()

  <article
    class="speech actor-{document.color_of(line.speaker else "")}"
    class.current={current_word is not none}
    class.cut={line.is_cut}
    class.no-actor={line.actor() is none}
  >
    <header>
      <h3>{line.speaker else "Direction"}</h3>
      if line.pace != :natural { <i class="tempo">{line.pace.label}</i> }
      if @seats_lost > 0 {
        <span class="loss">"Hidden from {@seats_lost.with_noun("seat")}"</span>
      }
      <CutButton number={number} is_cut={line.is_cut}/>
    </header>
    <p>
      for index, word in line.words key index {
        <ScriptWord
          cue={Cue { line: number, word: index }}
          word={word}
          is_spoken={@speakers[index] is not none}
          is_masked={(@found?.hidden_counts.get(index) else 0) > 0}
          is_current={current_word == index}
        />
        " "
      }
      if line.pause > 0 { <i class="tempo">"Pause, {line.pause} s"</i> }
    </p>
  </article>
}

// The arrow keys step through the words, so they're left out of the Tab order.
view ScriptWord(cue: Cue, word: Word, is_current: Bool, is_spoken: Bool, is_masked: Bool) {
  <span class="cued">
    <button
      class="plain word"
      class.unspoken={not is_spoken}
      class.masked={is_masked}
      id={if is_current { "current-word" } else { none }}
      tabindex="-1"
      disabled={not document.saved.script.is_played(cue)}
      aria-current={is_current}
      on.click={playhead.go_to(cue)}
    >
      {word.text}
    </button>
    for name, move in word.moves key name {
      <Flag name={name} cue={cue} word={word.text} arrives={move.on_word == :arrive}/>
    }
  </span>
}

view Flag(name: Str, cue: Cue, word: Str, arrives: Bool) {
  live delay =
    document.played.track_of(name)?.walks.first_where(it => it.cue == cue)?.delay() else 0

  <button
    class="plain flag actor-{document.color_of(name)}"
    aria-label="{name}’s move on {word}"
    aria-description={if arrives { "Set to arrive" } else { none }}
    on.click={
      playhead.go_to(cue)
      selection.pick(:mark(name, cue))
    }
  >
    {name}
    if arrives { " arrives" }
    if @delay > 0 {
      if arrives { " {wording.seconds(@delay)} late" } else { ", late" }
    }
  </button>
}

view CutButton(number: Size, is_cut: Bool) {
  live verb = if is_cut { "Restore" } else { "Cut" }

  <button
    class="ghost icon small"
    aria-label="{@verb} line {number + 1}"
    data-tip="{@verb} this line"
    on.click={if is_cut { editing.retime(number, :restore) } else { editing.cut(number) }}
  >
    <Icon name={if is_cut { icons.rotate_ccw } else { icons.scissors }}/>
  </button>
}

// The fields stop the playhead, or it could move on to another line while one is open.
view Tempo(number: Size, line: Line) {
  <b>"Line {number + 1}"</b>
  <select
    aria-label="Pace"
    value={line.pace}
    on.focus={playhead.pause()}
    on.change={editing.retime(number, :pace(value))}
  >
    for pace in Pace.all { <option value={pace.name}>"{pace.label} pace"</option> }
  </select>
  <select
    aria-label="Pause after"
    value={line.pause}
    on.focus={playhead.pause()}
    on.change={editing.retime(number, :pause(value))}
  >
    <option value="0">"No pause"</option>
    for seconds in 1..=script.longest_pause {
      <option value="{seconds}">"Then {seconds} s pause"</option>
    }
  </select>
}
