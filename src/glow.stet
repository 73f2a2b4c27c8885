// How brightly a zone glows in a frame.
import shading { mix, smoothstep }
import ./timing { Timing }
import ./zone { Zone }

// 0 is dark, and each level above it has a brighter color than the one below.
pub type Level = u8

pub type FadeFrames = u32

// A fade is measured in whole steps before it's eased, so that there are few enough cases to test
// them all, and no rounding of a float can make a long fade flicker.
const fade_steps = 256
type Step = Int where 0 < it < fade_steps

const empty_queue_level: F32 = 80

// A queue this long is halfway from `empty_queue_level` to the brightest level. The scale is fixed,
// since scaling to the log's longest queue would let later entries change earlier frames.
const halfway_queue: F32 = 5

// The frame that first shows a release is the first of the fade's frames, and the one after the
// last of them is dark.
pub fn level(zone: Zone, timing: Timing, fade: FadeFrames, frame: Int) -> Level {
  claim if zone.light == :unlit { result == 0 }
  claim if zone.light == :lit { result > 0 }
  claim if zone.light is :fading(since, _) {
    (result == 0) == (frame >= timing.frame_of(since) + fade)
  }

  match zone.light {
    :unlit => 0
    :lit => queue_level(zone.queue)
    :fading(since, from_queue) => {
      frames_left = timing.frame_of(since) + fade - frame
      if frames_left <= 0 { return 0 }
      faded(queue_level(from_queue), steps_left(frames_left, fade))
    }
  }
}

pub fn queue_level(queue: Int) -> Level {
  crowding = 1 - halfway_queue / (F32(queue) + halfway_queue)
  visible(mix(empty_queue_level, 255, crowding))
}

fn steps_left(frames_left: Int, fade: FadeFrames) -> Step {
  require 0 < frames_left <= fade

  (frames_left * (fade_steps - 1)).ceil_div(Int(fade) + 1)
}

fn faded(from: Level, left: Step) -> Level {
  visible(F32(from) * smoothstep(0, F32(fade_steps), F32(left)))
}

// The tail of a fade stays at level 1, since rounding it to 0 would end the fade early.
fn visible(brightness: F32) -> Level { u8(brightness.to_int_clamped(1, 255)) }

pub proof fn a_fade_never_steps_back(fade: FadeFrames, fewer: Int, more: Int) {
  require 0 < fewer <= more <= fade

  claim steps_left(fewer, fade) <= steps_left(more, fade)
}
