// Which of the page's screens is showing.
import ./playhead

pub table Screen | label: Str {
  blocking       | "Blocking"
  report         | "Report"
  cue_sheets     | "Cue sheets"
}

pub var showing = Screen.blocking

pub fn show(screen: Screen) {
  playhead.pause()
  @showing = screen
}
