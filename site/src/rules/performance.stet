// A scene as it would be played: when each word comes, and where everyone is at any moment.
import ./cast { Figure }
import ./furniture { Piece, is_footing }
import ./house { Seat }
import ./masking
import ./scene { Scene }
import ./script { Cue }
import ./timing { Beat }
import ./walks { Track }

// `tracks` has one for each actor, in the order of the cast.
pub type Performance {
  pub readonly beats: List<Beat>,
  pub readonly tracks: List<Track>,
  pub readonly furniture: List<Piece>,
  pub readonly length: Int,
}
  claim timing.are_in_order(@beats)
  // The playhead can reach the end of every word and every walk.
  claim every beat in @beats { beat.start < beat.end <= @length }
  claim every track in @tracks {
    every walk in track.walks { walk.end <= @length }
  }

pub fn Performance.new(scene: Scene) -> Performance {
  claim result.tracks.map(track => track.actor) == scene.cast
  claim result.furniture == scene.furniture
  claim result.beats == timing.beats_of(scene.script)
  claim every beat in result.beats { beat.speaker == scene.script.speaker_of(beat.cue) }

  // Each walk is a move from the script, and is cued at the moment that its word is said.
  claim every track in result.tracks {
    every walk in track.walks {
      scene.script.is_played(walk.cue)
        and scene.script.move_on(walk.cue, track.actor.name) == walk.move
        and walk.cued_at == timing.time_of(scene.script, walk.cue)
    }
  }

  // No move is dropped, unless its own line is cut.
  claim every track in result.tracks {
    every cue: Cue {
      if scene.script.is_played(cue) and scene.script.move_on(cue, track.actor.name) is not none {
        any walk in track.walks { walk.cue == cue }
      }
    }
  }

  // Nor is one taken twice, or out of its turn.
  claim every track in result.tracks { track.follows_the_script() }

  beats = timing.beats_of(scene.script)
  tracks = scene.cast.map(actor => Track(actor, scene.script, beats))
  Performance { beats, tracks, furniture: scene.furniture, length: length_of(scene, beats, tracks) }
}

// The scene runs until its last pause and its last walk are both over.
fn length_of(scene: Scene, beats: [Beat], tracks: [Track]) -> Int {
  last = beats.last() else return timing.opening_ms
  last_arrival = tracks.filter_map(track => track.walks.last()?.end).max() else 0
  max(last.end + scene.script.lines[last.cue.line].pause * 1000, last_arrival)
}

pub fn Performance.track_of(self, name: Str) -> read Track? {
  @tracks.first_where(track => track.actor.name == name)
}

// When an actor starts and stops speaking: once for each line, and again after a direction in it.
pub fn Performance.speeches_of(self, name: Str) -> List<(Int, Int)> {
  @beats
    .chunks_by(beat => (beat.cue.line, beat.speaker))
    .filter(words => words[0].speaker == name)
    .map(words => (words[0].start, words[words.size - 1].end))
}

// The stage at one moment. Nobody is the speaker during a pause, a stage direction or a shared
// speech.
pub data Tableau { figures: List<Figure>, speaker: Figure? }

pub fn Performance.tableau_at(self, time: Int) -> Tableau {
  claim if result.speaker is some(figure) {
    any beat in @beats {
      beat.speaker == figure.name and beat.start <= time < beat.end
    }
  }

  // Everyone is on the plan, where their walks have put them.
  claim result.figures.size == @tracks.size
  claim every i, track in @tracks {
    result.figures[i] == track.actor.figure(track.stance_at(time), @furniture)
  }

  // Nobody is ever sunk in a platform, or in the air, even partway through a walk.
  claim every figure in result.figures { is_footing(figure.level, figure.at, @furniture) }
  claim if result.speaker is some(figure) { result.figures.has(figure) }

  claim every beat in @beats {
    if beat.start <= time < beat.end and beat.speaker is none { result.speaker is none }
  }

  // All through each of an actor's words, they're the speaker.
  claim every beat in @beats {
    if beat.start <= time < beat.end and any track in @tracks { track.actor.name == beat.speaker } {
      result.speaker is some(figure) and figure.name == beat.speaker
    }
  }

  figures = @tracks.map(track => track.actor.figure(track.stance_at(time), @furniture))
  name = @beat_at(time)?.speaker
  Tableau { figures, speaker: figures.first_where(figure => figure.name == name) }
}

// The word that's being said, if any is.
pub fn Performance.beat_at(self, time: Int) -> Beat? {
  claim every beat in @beats {
    if beat.start <= time < beat.end { result == beat }
  }

  beat = @beats[try timing.latest_beat(@beats, time)]
  if time < beat.end { beat } else { none }
}

// From the script to the plan: all through a spoken word, its speaker is the one who's looked for.
pub proof fn each_spoken_word_has_its_speaker(scene: Scene, cue: Cue, time: Int) {
  require Performance(scene) returns _
  require scene.is_fully_cast() and scene.script.is_played(cue)
  require timing.time_of(scene.script, cue) <= time < timing.end_of(scene.script, cue)

  spec played = Performance(scene)
  claim played.tableau_at(time).speaker?.name == scene.script.speaker_of(cue)

  prove any beat in played.beats {
    beat.start <= time < beat.end and beat.speaker == scene.script.speaker_of(cue)
  }

  if scene.script.speaker_of(cue) is some(name) {
    prove scene.script.has_part(name)
    prove any track in played.tracks { track.actor.name == name }
  }
}

pub fn Tableau.with_figure(self, moved: Figure) -> Tableau {
  // Only that actor moves, and whoever was speaking still is, from their place on the plan.
  claim result.figures.size == @figures.size
  claim every i, figure in @figures {
    result.figures[i] == if figure.name == moved.name { moved } else { figure }
  }

  claim result.speaker?.name == @speaker?.name
  claim if @speaker is some(was) and @figures.has(was) {
    result.speaker is some(figure) and result.figures.has(figure)
  }

  Tableau {
    figures: @figures.map(figure => if figure.name == moved.name { moved } else { figure }),
    speaker: if @speaker?.name == moved.name { moved } else { @speaker },
  }
}

// For each seat, what hides the speaker from it, if anything does.
pub fn Tableau.blockers(self, scene: Scene) -> List<Text?> {
  claim if @speaker is none {
    every blocker in result { blocker is none }
  }

  claim result.size == scene.house.seats.size
  claim every i, seat in scene.house.seats {
    match result[i] {
      some(name) => @is_hidden_by(name, scene, seat)
      none => every name: Text { not @is_hidden_by(name, scene, seat) }
    }
  }

  match @speaker {
    some(speaker) => masking.blockers(scene.house, speaker, @figures, scene.furniture)
    none => List.filled(scene.house.seats.size, none)
  }
}

pub spec fn Tableau.is_hidden_by(self, name: Str, scene: Scene, seat: Seat) -> Bool {
  @speaker is some(speaker)
    and masking.is_in_the_way(name, scene.house.eye(seat), speaker, @figures, scene.furniture)
}
