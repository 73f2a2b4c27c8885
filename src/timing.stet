// Converts between the log's times and frame numbers. It uses only whole numbers, so that no
// rounding error builds up in a long film.
import time

// Milliseconds since 1970, in the years that a timestamp can name.
pub type Millis = Int where time.min_millis <= it <= time.max_millis

// Frames in 1,000 seconds, so that 29.97 a second is exact. Above 1,000 a second, two frames would
// share a millisecond.
pub type Rate = Int where 1 <= it <= rate_period

const rate_period = 1_000_000  // milliseconds

// Frame 0 is at `start`. What happened before it has a negative frame number.
pub data Timing { start: Millis, rate: Rate }

// The frame's time, rounded down to a whole millisecond.
pub fn Timing.time_of(self, frame: Int) -> Int {
  claim (result - @start) * @rate <= frame * 1_000_000 < (result - @start + 1) * @rate

  @start + Int((i128(frame) * rate_period).floor_div(@rate))
}

// The first frame that shows what was logged at `time`.
pub fn Timing.frame_of(self, time: Millis) -> Int {
  claim (result - 1) * 1_000_000 < (time - @start) * @rate <= result * 1_000_000

  -Int((i128(@start - time) * @rate).floor_div(rate_period))  // This rounds up.
}

// The last frame whose time is at or before `time`.
pub fn Timing.last_frame_by(self, time: Millis) -> Int {
  frame = @frame_of(time)
  if @time_of(frame) == time { frame } else { frame - 1 }
}

pub proof fn frames_never_go_backwards(timing: Timing, earlier: Millis, later: Millis) {
  require earlier <= later

  claim timing.frame_of(earlier) <= timing.frame_of(later)
}

pub proof fn an_entry_is_neither_early_nor_late(timing: Timing, stamp: Millis, frame: Int) {
  claim (timing.frame_of(stamp) <= frame) == (stamp <= timing.time_of(frame))
}

pub proof fn no_frame_is_past_the_end(timing: Timing, end: Millis, frame: Int) {
  claim (frame <= timing.last_frame_by(end)) == (timing.time_of(frame) <= end)
}
