// An actor's moves in words, each with the words that prompt it.
import unicode
import ./furniture
import ./ground { Spot }
import ./performance { Performance }
import ./scene { Scene }
import ./script { Cue, Line, Move, Script }
import ./sight { Point }
import ./steps
import ./timing { end_of, time_of }
import ./walks { Track, Walk }
import ./wording

const lead_in_words = 4

// A word of the script, as an actor would listen for it. `lead_in` is what comes just before it.
pub data Quote { cue: Cue, speaker: Text, lead_in: Text, word: Text }

pub type Departure = top_of_scene | on(Quote) | pause_after(Quote)

// A move whose line is cut has no walk. Only a walk that's set to arrive has a `departure`.
pub data Entry {
  cue: Cue,
  move: Move,
  walk: Walk?,
  quote: Quote,
  departure: Departure?,
  instruction: Text,
  warnings: List<Text>,
}

pub fn entries(scene: Scene, played: Performance, track: Track) -> List<Entry> {
  // The sheet has each of its actor's moves just once, in the script's order, and nothing else.
  claim every cue: Cue {
    if scene.script.move_on(cue, track.actor.name) is not none { lists(result, cue) }
  }

  claim are_in_order(result)
  claim every entry in result { entry.is_true_to(scene.script, track) }
  claim if played.beats == timing.beats_of(scene.script) {
    every entry in result { entry.sets_off_in_time(scene.script) }
  }

  var found = List<Entry>()
  for number, line in scene.script.lines {
    for word in 0..line.words.size {
      invariant are_in_order(found)
      invariant every entry in found { entry.is_true_to(scene.script, track) }
      invariant if played.beats == timing.beats_of(scene.script) {
        every entry in found { entry.sets_off_in_time(scene.script) }
      }

      invariant every entry in found { (entry.cue.line, entry.cue.word) < (number, word) }
      invariant every cue: Cue {
        if scene.script.move_on(cue, track.actor.name) is not none
            and (cue.line, cue.word) < (number, word) {
          lists(found, cue)
        }
      }

      if entry_on(scene, played, track, Cue { line: number, word }) is some(entry) {
        found.push(entry)
      }
    }
  }

  found
}

pub spec fn lists(sheet: [Entry], cue: Cue) -> Bool {
  any entry in sheet { entry.cue == cue }
}

pub spec fn are_in_order(sheet: [Entry]) -> Bool {
  every later in 0..sheet.size {
    every earlier in 0..later { sheet[earlier].cue.is_before(sheet[later].cue) }
  }
}

// Whether it gives the actor's move on its cue, with that word, whoever says it, and the walk that
// the plan shows. One that's late or isn't taken has a warning.
pub spec fn Entry.is_true_to(self, script: Script, track: Track) -> Bool {
  @quote.cue == @cue
    and @quote.is_from(script)
    and script.move_on(@cue, track.actor.name) == @move
    and match @walk {
      some(walk) =>
        track.walks.has(walk) and walk.cue == @cue and is_flagged_if_late(walk, @warnings)
      none => not @warnings.is_empty() and every walk in track.walks { walk.cue != @cue }
    }
}

pub spec fn Quote.is_from(self, script: Script) -> Bool {
  script.has(@cue)
    and script.lines[@cue.line].words[@cue.word].text == @word
    and @speaker == (script.lines[@cue.line].speakers()[@cue.word] else "Direction")
}

// Whether a walk that's set to arrive, and no other, has a departure, which is where it starts.
pub spec fn Entry.sets_off_in_time(self, script: Script) -> Bool {
  match @walk {
    some(walk) if @move.on_word == :arrive =>
      @departure is some(it) and it.is_at(walk.start, script)
    else => @departure is none
  }
}

// Whether the script has got just that far by this time.
pub spec fn Departure.is_at(self, time: Int, script: Script) -> Bool {
  match self {
    :top_of_scene => every cue: Cue {
      if script.is_played(cue) { time < time_of(script, cue) }
    }
    :on(said) => said.is_from(script)
      and script.is_played(said.cue)
      and time_of(script, said.cue) <= time < end_of(script, said.cue)
    :pause_after(said) => said.is_from(script)
      and script.is_played(said.cue)
      and end_of(script, said.cue) <= time
      and every cue: Cue {
        if script.is_played(cue) and said.cue.is_before(cue) { time < time_of(script, cue) }
      }
  }
}

pub spec fn is_flagged_if_late(walk: Walk, flags: [Text]) -> Bool {
  match walk.move.on_word {
    :set_off => walk.start == walk.cued_at or not flags.is_empty()
    :arrive => walk.end == walk.cued_at
      or (walk.delay() == walk.end - walk.cued_at
        and flags.first() is some(flag)
        and flag.starts_with("Arrives {wording.seconds(walk.delay())} late"))
  }
}

pub fn entry_on(scene: Scene, played: Performance, track: Track, cue: Cue) -> Entry? {
  claim (result is none) == (scene.script.move_on(cue, track.actor.name) is none)
  claim if result is some(entry) { entry.cue == cue and entry.is_true_to(scene.script, track) }
  claim if result is some(entry) and played.beats == timing.beats_of(scene.script) {
    entry.sets_off_in_time(scene.script)
  }

  move = try scene.script.move_on(cue, track.actor.name)
  walk = track.walks.first_where(it => it.cue == cue)
  Entry {
    cue,
    move,
    walk,
    quote: quote(scene.script, cue),
    departure: if walk is some(it) and move.on_word == :arrive {
      departure_at(it.start, scene.script, played)
    } else {
      none
    },
    instruction: instruction(scene, move, walk?.from),
    warnings: walk.map(it => warnings(scene, it)) else ["Not taken, since its line is cut."],
  }
}

fn departure_at(time: Int, script: Script, played: Performance) -> Departure {
  claim if played.beats == timing.beats_of(script) { result.is_at(time, script) }

  beat = played.beats[timing.latest_beat(played.beats, time) else return :top_of_scene]
  said = quote(script, beat.cue)
  if time < beat.end { :on(said) } else { :pause_after(said) }
}

fn quote(script: Script, cue: Cue) -> Quote {
  line = script.lines[cue.line]
  speakers = line.speakers()
  Quote {
    cue,
    speaker: speakers[cue.word] else "Direction",
    lead_in: lead_in(line, speakers, cue.word),
    word: line.words[cue.word].text,
  }
}

// A spoken cue is led into by spoken words alone, and a direction's by those of that direction.
fn lead_in(line: Line, speakers: [Text?], word: Size) -> Text {
  var earlier = List<Text>()
  for index in 0..word {
    if speakers[index] == speakers[word] {
      earlier.push(line.words[index].text + " ")
    } else if speakers[word] is none {
      earlier.clear()
    }
  }

  first = max(earlier.size - lead_in_words, 0)
  (if first > 0 { "…" } else { "" }) + earlier[first..].join("")
}

// A place's area, and the platform that someone there would stand on.
pub fn place_name(scene: Scene, spot: Spot) -> Text {
  area = spot.area(scene.house.stage)
  platform = furniture.platform_under(spot, scene.furniture) else return area
  "{area} on {platform.name}"
}

fn instruction(scene: Scene, move: Move, from: Spot?) -> Text {
  (verb, edges) = (move.gait.label, scene.house.stage.edges())
  place = place_name(scene, move.to)
  crossing = if not edges.has(move.to) {
    "{verb} {place}"
  } else if from is some(start) and not edges.has(start) {
    "Enter, {unicode.lower(verb)} to {place}"
  } else {
    "{verb} to {place}"
  }

  if move.posture == :stand {
    crossing
  } else {
    "{crossing} and {unicode.lower(move.posture.label)}"
  }
}

fn warnings(scene: Scene, walk: Walk) -> List<Text> {
  var found = List<Text>()
  if walk.delay() > 0 {
    late = "{wording.seconds(walk.delay())} late"
    found.push(match walk.move.on_word {
      :set_off => "Starts {late}, once the walk before it ends."
      :arrive if walk.start == 0 => "Arrives {late}, even from the top of the scene."
      :arrive => "Arrives {late}, since it waits for the walk before it."
    })
  }

  if steps.worst_step(walk.from, walk.move.to, scene.furniture) is some(step) {
    way = if step.is_up { "up onto" } else { "down from" }
    found.push("Takes a step of {step.height} cm {way} {step.platform}.")
  }

  // It's fine to start or end on a piece, as when someone sits. This goes by the plan alone, so
  // each piece is taken as it would be on the floor.
  (from, to) = (
    Point { x: walk.from.x, y: walk.from.y, z: 0 },
    Point { x: walk.move.to.x, y: walk.move.to.y, z: 0 },
  )
  crossed = scene.furniture.filter(
    piece => piece.kind != :platform
      and piece.solid(0).is_between(from, to)
      and not piece.solid(0).holds(from)
  )
  if not crossed.is_empty() {
    found.push("Goes through {wording.list_of(crossed.map(piece => piece.name))}.")
  }

  found
}
