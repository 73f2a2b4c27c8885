// How brightly a zone glows in a frame.
import shading { mix, smoothstep }
import ./timing { Timing }
import ./zone { Zone }

// 0 is dark, and each level above it has a brighter color than the one below.
pub type Level = u8

pub type FadeFrames = u32

// A fade is measured in whole steps before it's eased, so that there are few enough cases to test
// them all, and no rounding of a float can make a long fade flicker.
const fade_steps = 256
type Step = Int where 0 < it < fade_steps

const empty_queue_level: F32 = 80

// A queue this long is halfway from `empty_queue_level` to the brightest level. The scale is fixed,
// since scaling to the log's longest queue would let later entries change earlier frames.
const halfway_queue: F32 = 5

// The frame that first shows a release is the first of the fade's frames, and the one after the
// last of them is dark.
pub fn level(zone: Zone, timing: Timing, fade: FadeFrames, frame: Int) -> Level {
  claim if zone.light == :unlit { result == 0 }
  claim if zone.light == :lit { result > 0 }
  claim if zone.light is :fading(since, _) {
    (result == 0) == (frame >= timing.frame_of(since) + fade)
  }

  // A lit zone follows its queue, and a fade starts from the queue that there was at the release.
  claim if zone.light == :lit { result == queue_level(zone.queue) }
  claim if zone.light is :fading(since, from_queue) and result > 0 {
    result
      == faded(queue_level(from_queue), steps_left(timing.frame_of(since) + fade - frame, fade))
  }

  match zone.light {
    :unlit => 0
    :lit => queue_level(zone.queue)
    :fading(since, from_queue) => {
      frames_left = timing.frame_of(since) + fade - frame
      if frames_left <= 0 { return 0 }
      faded(queue_level(from_queue), steps_left(frames_left, fade))
    }
  }
}

pub fn queue_level(queue: Int) -> Level { visible(mix(empty_queue_level, 255, crowding(queue))) }

fn crowding(queue: Int) -> F32 { 1 - halfway_queue / (F32(queue) + halfway_queue) }

fn steps_left(frames_left: Int, fade: FadeFrames) -> Step {
  require 0 < frames_left <= fade

  (frames_left * (fade_steps - 1)).ceil_div(Int(fade) + 1)
}

fn faded(from: Level, left: Step) -> Level { visible(F32(from) * eased(left)) }

fn eased(left: Step) -> F32 { smoothstep(0, F32(fade_steps), F32(left)) }

// The tail of a fade stays at level 1, since rounding it to 0 would end the fade early.
fn visible(brightness: F32) -> Level { u8(brightness.to_int_clamped(1, 255)) }

pub proof fn a_fade_never_steps_back(fade: FadeFrames, fewer: Int, more: Int) {
  require 0 < fewer <= more <= fade

  claim steps_left(fewer, fade) <= steps_left(more, fade)
}

pub proof fn a_longer_queue_is_never_dimmer(shorter: Int, longer: Int) {
  require 0 <= shorter <= longer

  claim queue_level(shorter) <= queue_level(longer)

  prove 0 <= crowding(shorter) <= crowding(longer) <= 1
}

// That holds all through a fade too, for two zones that were released at the same time.
pub proof fn a_longer_queue_never_fades_dimmer(
  shorter: Zone,
  longer: Zone,
  timing: Timing,
  fade: FadeFrames,
  frame: Int,
) {
  claim if shorter.light is :fading(since, few) and longer.light is :fading(also_since, many) {
    if since == also_since and 0 <= few <= many and timing.frame_of(since) <= frame {
      level(shorter, timing, fade, frame) <= level(longer, timing, fade, frame)
    }
  }

  if shorter.light is :fading(since, few)
      and longer.light is :fading(_, many)
      and 0 <= few <= many {
    a_longer_queue_is_never_dimmer(few, many)
    frames_left = timing.frame_of(since) + fade - frame
    if 0 < frames_left <= fade {
      step = steps_left(frames_left, fade)
      fades_keep_their_order(queue_level(few), queue_level(many), step, step)
    }
  }
}

// The two zones are one zone at two times, whose queue may have drained in between.
pub proof fn a_fade_never_brightens(
  earlier: Zone,
  later: Zone,
  timing: Timing,
  fade: FadeFrames,
  frame: Int,
  later_frame: Int,
) {
  require later.light == earlier.light, frame <= later_frame

  claim if earlier.light is :fading(since, from_queue) and timing.frame_of(since) <= frame {
    level(later, timing, fade, later_frame)
      <= level(earlier, timing, fade, frame)
      <= queue_level(from_queue)
  }

  if earlier.light is :fading(since, from_queue) {
    more = timing.frame_of(since) + fade - frame
    fewer = timing.frame_of(since) + fade - later_frame
    if 0 < more <= fade {
      from = queue_level(from_queue)
      fades_keep_their_order(from, from, steps_left(more, fade), steps_left(more, fade))
      if 0 < fewer {
        fades_keep_their_order(from, from, steps_left(fewer, fade), steps_left(more, fade))
      }
    }
  }
}

proof fn fades_keep_their_order(dimmer: Level, brighter: Level, fewer: Step, more: Step) {
  require 0 < dimmer <= brighter, fewer <= more

  claim faded(dimmer, fewer) <= faded(brighter, more) <= brighter

  easing_keeps_order(fewer, more)
}

proof fn easing_keeps_order(fewer: Step, more: Step) {
  require fewer <= more
  decreases more - fewer

  claim 0 <= eased(fewer) <= eased(more) <= 1

  if fewer < more { easing_keeps_order(fewer + 1, more) }
}
