// The sightlines of the whole scene, by seat and by line.
import extra/data_table
import ../rules/report { LostLine }
import ../rules/script { Cue }
import ../state/document
import ../state/playhead
import ../state/screens
import ./symbols { PieceSymbol, SetFromAbove, StageFloor }

// The map of a wide room goes under the table, where it's large enough for its numbers to be read.
live is_wide = document.saved.house.room().width() > 2000

pub view Report() {
  live rows = report.lost_lines(document.saved, document.surveyed)
  live clear_seats = document.surveyed.words_lost.count(lost => lost == 0)

  <div class="handout">
    <header>
      <hgroup>
        <h2>"Who loses what"</h2>
        <p>"Every seat is checked as each word begins. Pick a line to see its worst moment."</p>
      </hgroup>
    </header>
    <div class="findings" class.wide={@is_wide}>
      <div>
        <dl class="stats">
          <div>
            <dt>"Speech seen"</dt>
            <dd>{document.surveyed.percent_seen().map(it => "{it}%") else "–"}</dd>
          </div>
          <div><dt>"Lines with a loss"</dt><dd>"{@rows.size}"</dd></div>
          <div>
            <dt>"Seats that see it all"</dt>
            <dd>"{@clear_seats} of {document.saved.house.seats.size}"</dd>
          </div>
        </dl>
        <LostLines rows={@rows}/>
      </div>
      <SeatMap/>
    </div>
  </div>
}

view LostLines(rows: List<LostLine>) {
  live columns = [
    data_table.column("words", "Line", sortable: false, cell_class: "wrap"),
    data_table.column("number", "No."),
    data_table.column("speaker", "Speaker"),
    data_table.column("blockers", "Hidden by", cell_class: "wrap"),
    data_table.column("count", "Seats"),
    data_table.column("seats", "Which", sortable: false, cell_class: "wrap"),
  ]
  live table = data_table.table(rows, row => "{row.number}", @columns, default_sort: "-count")

  <data_table.Table
    table={@table}
    label="Lines that some seats lose"
    empty="No seat loses any line."
  >
    view cell(row, field) {
      match field {
        "words" => <button class="link quote" on.click={show_worst_moment(row)}>{row.words}</button>
        "speaker" => <b class="actor-{document.color_of(row.speaker)}">{row.speaker}</b>
        else => "{@table.cell_text(row, field)}"
      }
    }
  </data_table.Table>
  if @table.page_count > 1 { <data_table.Footer table={@table}/> }
}

fn show_worst_moment(row: LostLine) {
  playhead.go_to(Cue { line: row.number - 1, word: row.worst_word })
  screens.show(:blocking)
}

view SeatMap() {
  live room = document.saved.house.room()
  live scale = max(symbols.scale_for(@room) / (if @is_wide { 2.0 } else { 1.0 }), 1.0)
  live most_lost = max(document.surveyed.words_lost.max() else 0, 1)

  <figure>
    <svg
      viewBox="{@room.left} {@room.top} {@room.width()} {@room.depth()}"
      role="img"
      aria-label="Words lost by each seat"
    >
      <StageFloor class="boards" stage={document.saved.house.stage.edges()} rx="6"/>
      <SetFromAbove pieces={document.saved.furniture} scale={@scale}>
        view placed(_, piece) {
          <g transform="translate({piece.at.x} {piece.at.y})">
            <PieceSymbol piece={piece} scale={@scale}/>
          </g>
        }
      </SetFromAbove>
      for index, seat in document.saved.house.seats key index {
        lost = document.surveyed.words_lost.get(index) else 0
        <g class="tally" transform="translate({seat.at.x} {seat.at.y})">
          <title>"Seat {seat.label()}"</title>
          <rect
            x="-27"
            y="-27"
            width="54"
            height="54"
            rx="12"
            fill-opacity={F64(lost) / F64(@most_lost)}
          />
          <text>"{lost}"</text>
        </g>
      }
    </svg>
    <figcaption>
      "The words that each seat loses, out of {document.surveyed.words_spoken}"
    </figcaption>
  </figure>
}
