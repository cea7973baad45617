// Hearing a pair, which puts it on the music desk.
import ../rules/evidence { Interval, Pair }
import ./playback
import ./pressing
import ./saved

var last_pair: Pair? = none

// The interval that's on the music desk.
pub live current: Interval? = interval_of(@last_pair) else saved.evidence.intervals.last()

fn interval_of(pair: Pair?) -> Interval? {
  saved.evidence.intervals.first_where(interval => interval.pair == pair)
}

pub fn hear(pair: Pair) {
  pressing.let_go()
  if not saved.change(:press(pair)) { return }
  @last_pair = pair
  playback.play(:pair(pair))
}

pub fn forget() { @last_pair = none }
