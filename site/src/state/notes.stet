// The notes that the player calls up: the highlighted pipe's pad, the circle's tally and the hint.
import ./circle
import ./highlight
import ./hints

// This goes up whenever a note is called up or put away, even one that's already on show.
pub var calls = 0

pub fn show_latest() { @calls += 1 }

pub fn put_away() {
  put_away_all_but_pad()
  highlight.clear()
}

pub fn put_away_all_but_pad() {
  circle.clear()
  hints.dismiss()
  show_latest()
}
