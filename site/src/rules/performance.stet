// A scene as it would be played: when each word comes, and where everyone is at any moment.
import ./cast { Figure }
import ./masking
import ./scene { Scene }
import ./script { Cue }
import ./timing { Beat }
import ./walks { Track }

// `tracks` has one for each actor, in the order of the cast.
pub type Performance {
  pub readonly beats: List<Beat>,
  pub readonly tracks: List<Track>,
  pub readonly length: Int,
}

pub fn Performance.new(scene: Scene) -> Performance {
  claim result.tracks.map(track => track.actor) == scene.cast
  claim every beat in result.beats { beat.speaker == scene.script.speaker_of(beat.cue) }

  // Each walk is a move from the script, and is cued at the moment that its word is said.
  claim every track in result.tracks {
    every walk in track.walks {
      scene.script.is_played(walk.cue)
        and scene.script.move_on(walk.cue, track.actor.name) == walk.move
        and walk.cued_at == timing.time_of(scene.script, walk.cue)
    }
  }

  // No move is dropped, unless its own line is cut.
  claim every track in result.tracks {
    every cue: Cue {
      if scene.script.is_played(cue) and scene.script.move_on(cue, track.actor.name) is not none {
        any walk in track.walks { walk.cue == cue }
      }
    }
  }

  beats = timing.beats_of(scene.script)
  tracks = scene.cast.map(actor => Track(actor, scene.script, beats))
  Performance { beats, tracks, length: length_of(scene, beats, tracks) }
}

// The scene runs until its last pause and its last walk are both over.
fn length_of(scene: Scene, beats: [Beat], tracks: [Track]) -> Int {
  last = beats.last() else return timing.opening_ms
  last_arrival = tracks.filter_map(track => track.walks.last()?.end).max() else 0
  max(last.end + scene.script.lines[last.cue.line].pause * 1000, last_arrival)
}

pub fn Performance.track_of(self, name: Str) -> read Track? {
  @tracks.first_where(track => track.actor.name == name)
}

// When an actor starts and stops speaking: once for each line, and again after a direction in it.
pub fn Performance.speeches_of(self, name: Str) -> List<(Int, Int)> {
  @beats
    .chunks_by(beat => (beat.cue.line, beat.speaker))
    .filter(words => words[0].speaker == name)
    .map(words => (words[0].start, words[words.size - 1].end))
}

// The stage at one moment. Nobody is the speaker during a pause or a stage direction.
pub data Tableau { figures: List<Figure>, speaker: Figure? }

pub fn Performance.tableau_at(self, time: Int) -> Tableau {
  claim if result.speaker is some(figure) {
    any beat in @beats {
      beat.speaker == figure.name and beat.start <= time < beat.end
    }
  }

  figures = @tracks.map(track => track.actor.figure(track.stance_at(time)))
  name = @speaker_at(time)
  Tableau { figures, speaker: figures.first_where(figure => figure.name == name) }
}

fn Performance.speaker_at(self, time: Int) -> Text? {
  beat = @beats[try timing.latest_beat(@beats, time)]
  if time < beat.end { beat.speaker } else { none }
}

pub fn Tableau.with_figure(self, moved: Figure) -> Tableau {
  Tableau {
    figures: @figures.map(figure => if figure.name == moved.name { moved } else { figure }),
    speaker: if @speaker?.name == moved.name { moved } else { @speaker },
  }
}

// For each seat, what hides the speaker from it, if anything does.
pub fn Tableau.blockers(self, scene: Scene) -> List<Text?> {
  claim if @speaker is none {
    every blocker in result { blocker is none }
  }

  match @speaker {
    some(speaker) => masking.blockers(scene.house, speaker, @figures, scene.furniture)
    none => List.filled(scene.house.seats.size, none)
  }
}
