// The stage as it's seen from one seat.
import ../rules/cast { Figure }
import ../rules/furniture { Piece }
import ../rules/ground { Bounds, Spot }
import ../rules/house { Seat }
import ../rules/perspective {
  Camera, Corner, Facet, Projected, Subject, picture_height, picture_width,
}
import ../state/document
import ../state/moment
import ../state/selection

pub view SeatView() {
  live seats = document.scene.house.seats

  <section class="seat-view" aria-label="View from a seat">
    if selection.watching is some(index) and @seats.get(index) is some(seat) {
      <header>
        <label for="watched-seat">"The view from seat"</label>
        <select id="watched-seat" value={index} on.change={selection.watch_from(value)}>
          for place, other in @seats key place { <option value="{place}">{other.label()}</option> }
        </select>
      </header>
      <Picture seat={seat}/>
      <Finding index={index}/>
    } else {
      <p>"There are no seats to watch from."</p>
    }
  </section>
}

view Finding(index: Size) {
  live lost = document.surveyed.words_lost.get(index) else 0

  <p id="finding">
    if moment.tableau.speaker is some(speaker) {
      if moment.blockers.get(index) is some(some(blocker)) {
        <strong>"{blocker} hides {speaker.name}."</strong>
      } else {
        <b>"{speaker.name} is in view."</b>
      }
    }
    " This seat loses {@lost} of {document.surveyed.words_spoken.with_noun("word")}."
  </p>
}

view Picture(seat: Seat) {
  live furniture = document.scene.furniture
  live camera = Camera(
    document.scene.house.eye(seat),
    moment.tableau.speaker?.at else Spot { x: 0, y: 0 },
    level: moment.tableau.speaker?.level else 0,
  )
  live subjects = @camera.back_to_front(moment.tableau.figures, @furniture)

  <svg
    id="picture"
    viewBox="0 0 {picture_width} {picture_height}"
    role="img"
    aria-label="The stage from seat {seat.label()}"
  >
    <polygon
      class="boards"
      points={@camera.polygon(corners_of(document.scene.house.stage.edges()))}
    />
    for index, (platform, facets) in @camera.platform_facets(@furniture) key index {
      <Furnishing piece={platform} facets={facets}/>
    }
    for index, subject in @subjects key index {
      nearer = @camera.platforms_before(subject, @furniture)
      if nearer.is_empty() {
        <Standing subject={subject} camera={@camera}/>
      } else {
        <Cover number={index} facets={nearer.flat_map(platform => @camera.facets(platform))}/>
        <g mask="url(#cover-{index})"><Standing subject={subject} camera={@camera}/></g>
      }
    }

    // A ring shows where the speaker's face is, even through whatever hides it.
    if moment.tableau.speaker is some(speaker)
        and @camera.footing(speaker.at, level: speaker.level) is some(feet) {
      <circle
        class="ring"
        transform={standing_on(feet)}
        cy={speaker.level - speaker.face().z}
        r="22"
      />
    }
  </svg>
}

fn corners_of(stage: Bounds) -> List<Corner> {
  [
    (stage.left, stage.top),
    (stage.right, stage.top),
    (stage.right, stage.bottom),
    (stage.left, stage.bottom),
  ].map(((x, y)) => Corner { x: F64(x), y: F64(y), z: 0.0 })
}

fn standing_on(feet: Projected) -> Text { "translate({feet.x} {feet.y}) scale({feet.scale})" }

view Standing(subject: Subject, camera: Camera) {
  match subject {
    :piece(piece) => <Furnishing
      piece={piece}
      facets={camera.facets(piece, level: piece.level_among(document.scene.furniture))}
    />
    :figure(figure) => if camera.footing(figure.at, level: figure.level) is some(feet) {
      <Person figure={figure} feet={feet}/>
    }
  }
}

// A mask that leaves out whatever is behind these faces.
view Cover(number: Size, facets: [Facet]) {
  <mask
    id="cover-{number}"
    maskUnits="userSpaceOnUse"
    x="0"
    y="0"
    width={picture_width}
    height={picture_height}
  >
    <rect width={picture_width} height={picture_height} fill="white"/>
    for index, facet in facets key index {
      <polygon points={facet.points} fill="black" stroke="black" stroke-width="0.5"/>
    }
  </mask>
}

view Furnishing(piece: Piece, facets: [Facet]) {
  live hue = match piece.kind {
    :tree => 128
    :platform => 212
    else => 32
  }

  <g class="subject">
    <title>{piece.name}</title>
    for index, facet in facets key index {
      lightness = (18.0 + facet.light * 30.0).round()
      <polygon
        points={facet.points}
        fill="hsl({@hue} 26% {lightness}%)"
        stroke="hsl({@hue} 26% {lightness}%)"
        stroke-width="0.5"
      />
    }
  </g>
}

view Person(figure: Figure, feet: Projected) {
  live shoulders = figure.top - cast.head_size

  <g class="subject person actor-{document.color_of(figure.name)}" transform={standing_on(feet)}>
    <title>{figure.name}</title>
    <ellipse rx="30" ry="6"/>
    <path d="M -16 0 L -25 {16 - @shoulders} q 0 -16 18 -16 h 14 q 18 0 18 16 L 16 0 z"/>
    <circle cy={figure.level - figure.face().z} r={cast.head_size / 2}/>
  </g>
}
