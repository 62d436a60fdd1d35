// How long a client may be silent. There are three rules:
// - Outside a gang, it has 10 minutes, and its time in a gang doesn't count.
// - In a hideout, it has 30 minutes from its last whole line.
// - In a game, there's no limit.
import ./state { Whereabouts }

pub const max_silence = 10m
const max_silence_in_hideout = 30m

pub type Silence {
  heard_at: MonotonicTime,  // when its last whole line arrived
  in_gang_until: MonotonicTime,
  whereabouts: Whereabouts = :outside,
}

pub fn Silence.new(now: MonotonicTime) -> Silence { Silence { heard_at: now, in_gang_until: now } }

pub fn Silence.note_line(edit self, now: MonotonicTime) { @heard_at = now }

// The client counts as having been in its old place until now.
pub fn Silence.note_whereabouts(edit self, whereabouts: Whereabouts, now: MonotonicTime) {
  if @whereabouts != :outside { @in_gang_until = now }
  @whereabouts = whereabouts
}

// The listener counts this from the last input, so the time in a gang since then is added to it.
pub fn Silence.idle_timeout(self) -> Duration {
  if @whereabouts is :outside { max_silence + max(@in_gang_until - @heard_at, 0s) } else { forever }
}

// A hideout has its own deadline, since even part of a line would restart the listener's timeout.
pub fn Silence.time_left_for_line(self, now: MonotonicTime) -> Duration {
  if @whereabouts is :waiting { @heard_at + max_silence_in_hideout - now } else { forever }
}
