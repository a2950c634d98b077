// The script, with each move marked on its word.
import ../rules/script { Cue, Line, Word }
import ../state/document
import ../state/playhead

pub view PromptBook() {
  live current_line = playhead.cue?.line

  task follow_playhead {
    restart on playhead.cue

    await next_draw()
    Window.scroll_into_view("current-word")
  }

  <section class="book light" aria-label="Script">
    <div class="pages">
      <button
        class="plain places"
        aria-pressed={playhead.cue is none}
        id={if playhead.cue is none { "current-word" } else { none }}
        on.click={playhead.go_to(none)}
      >
        "Opening places"
      </button>
      for number, line in document.saved.script.lines key number {
        <Speech
          number={number}
          line={line}
          current_word={if @current_line == number { playhead.cue?.word } else { none }}
        />
      }
    </div>
  </section>
}

view Speech(number: Size, line: Line, current_word: Size?) {
  live found = document.surveyed.lines.get(number)
  live seats_lost = @found?.seats.size else 0

  <article
    class="speech actor-{document.color_of(line.speaker else "")}"
    class.current={current_word is not none}
    class.direction={line.speaker is none}
  >
    <header>
      <h3>{line.speaker else "Direction"}</h3>
      if @seats_lost > 0 {
        <span class="loss">"Hidden from {@seats_lost.with_noun("seat")}"</span>
      }
    </header>
    <p>
      for index, word in line.words key index {
        <ScriptWord
          cue={Cue { line: number, word: index }}
          word={word}
          is_masked={(@found?.hidden_counts.get(index) else 0) > 0}
          is_current={current_word == index}
        />
        " "
      }
    </p>
  </article>
}

// The arrow keys step through the words, so they're left out of the Tab order.
view ScriptWord(cue: Cue, word: Word, is_current: Bool, is_masked: Bool) {
  <span class="cued">
    <button
      class="plain word"
      class.masked={is_masked}
      id={if is_current { "current-word" } else { none }}
      tabindex="-1"
      aria-current={is_current}
      on.click={playhead.go_to(cue)}
    >
      {word.text}
    </button>
    for name, _ in word.moves key name {
      <span class="flag actor-{document.color_of(name)}">{name}</span>
    }
  </span>
}
