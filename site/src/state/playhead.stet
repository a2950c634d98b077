// Where we are in the scene. Like a move, the playhead is tied to a word, so it keeps its place
// when earlier lines are cut or slowed.
import ../rules/script { Cue }
import ../rules/timing
import ./document

// It's none while the actors hold their opening places.
var anchor: Cue? = Cue { line: 0, word: 0 }
var ms_past_anchor = 0
pub var is_playing = false

live beats = document.played.beats

// If the anchor's line has been cut, this is the next word that's said, or else the last.
live position: Size? = {
  wanted = try @anchor
  @beats.find_where(beat => (beat.cue.line, beat.cue.word) >= (wanted.line, wanted.word))
    else Size.of(@beats.size - 1)
}

pub live cue: Cue? = @position.map(index => @beats[index].cue)

pub live time: Int = {
  start = @position.map(index => @beats[index].start) else 0
  next = @beats.get((@position else -1) + 1)
  latest = next.map(beat => beat.start - 1) else document.played.length
  if @cue == @anchor { min(start + @ms_past_anchor, latest) } else { start }
}

pub fn go_to(target: Cue?) {
  @is_playing = false
  @anchor = target
  @ms_past_anchor = 0
}

pub fn seek(target: Int) {
  beat = timing.latest_beat(@beats, target).map(index => @beats[index])
  @anchor = beat?.cue
  @ms_past_anchor = target - (beat?.start else 0)
}

// Stepping back from the first word reaches the opening places.
pub fn step_word(by: Int) {
  go_to(@beats.get(min((@position else -1) + by, @beats.size - 1))?.cue)
}

pub fn next_line() {
  if @beats.first_where(it => it.cue.word == 0 and it.start > @time) is some(beat) {
    go_to(beat.cue)
  }
}

pub fn previous_line() {
  go_to(@beats.last_where(it => it.cue.word == 0 and it.start < @time)?.cue)
}

pub fn pause() { @is_playing = false }

pub fn play_or_pause() {
  if not @is_playing and @time >= document.played.length { go_to(none) }
  @is_playing = not @is_playing
}

task play {
  run while @is_playing

  var last_frame = (await Window.next_frame()).to_int_clamped()
  while @time < document.played.length {
    now = (await Window.next_frame()).to_int_clamped()

    // A hidden tab gets no frames, and shouldn't miss the scene meanwhile.
    seek(@time + min(now - last_frame, 250))
    last_frame = now
  }

  @is_playing = false
}
