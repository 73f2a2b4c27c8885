// Proves what a whole log's frames show of a zone: its queue, its held state and its glow.
// `Film.scene` is proved to show each zone's `state_at` the frame's time, and that state's `level`.
// README.md says where the other rules are, under "What's proved".
import ./film { Settings, span }
import ./glow { FadeFrames, level }
import ./replay {
  drawn_entries, fits_in_memory, is_drawn, is_log, logged_by, state_after, state_at,
  striking_out_keeps_earlier_states, striking_out_twice_is_once,
}
import ./timing { Timing, frames_never_go_backwards }
import ./zone { Action }
import ./zone_log { Entry }

part proofs/frame_rules

// Whether the entry at `at` is this action on this zone, and isn't one that's never drawn.
pub spec fn happens(entries: [Entry], at: Int, action: Action, zone: Int) -> Bool {
  entries.get(at) is some(entry)
    and entry.action == action
    and entry.zone == zone
    and is_drawn(entry, entries[..at])
}

// Whether that happens after the entry at `at`, and no later than `time`.
pub spec fn follows(entries: [Entry], at: Size, action: Action, zone: Int, time: Int) -> Bool {
  any later in at + 1..entries.size {
    entries[later].time <= time and happens(entries, later, action, zone)
  }
}

pub proof fn a_release_frees_its_zone_until_the_next_hold(
  entries: [Entry],
  at: Size,
  zone: Size,
  now: Int,
) {
  require is_log(entries), happens(entries, at, :release, zone), entries[at].time <= now
  require not follows(entries, at, :hold, zone, now)

  claim not state_at(entries, zone, now).is_held

  stays_free(entries, zone, at, logged_by(entries, now))
}

pub proof fn a_released_zone_is_dark_from_the_end_of_its_fade_until_it_is_reserved(
  entries: [Entry],
  at: Size,
  zone: Size,
  timing: Timing,
  fade: FadeFrames,
  frame: Int,
) {
  require is_log(entries), happens(entries, at, :release, zone)
  require frame >= timing.frame_of(entries[at].time) + fade

  claim if timing.time_of(frame) returns now and not follows(entries, at, :reserve, zone, now) {
    level(state_at(entries, zone, now), timing, fade, frame) == 0
  }

  if timing.time_of(frame) returns now and not follows(entries, at, :reserve, zone, now) {
    end = logged_by(entries, now)
    fades_since_a_past_entry(entries, zone, at + 1)
    stays_released(entries, zone, at + 1, end)
    if state_after(entries[..end], zone).light is :fading(since, _) {
      // The fade may be an earlier release's, which ends no later than this one's would.
      frames_never_go_backwards(timing, since, entries[at].time)
    }
  }
}

// This is about the first release since a reservation, as a second one doesn't restart the fade.
pub proof fn a_fade_lasts_exactly_its_frames(
  entries: [Entry],
  reserved: Size,
  at: Size,
  zone: Size,
  timing: Timing,
  fade: FadeFrames,
  frame: Int,
) {
  require is_log(entries), reserved < at
  require happens(entries, reserved, :reserve, zone), happens(entries, at, :release, zone)
  require every between in reserved..at { not happens(entries, between, :release, zone) }
  require frame >= timing.frame_of(entries[at].time)

  claim if timing.time_of(frame) returns now and not follows(entries, at, :reserve, zone, now) {
    (level(state_at(entries, zone, now), timing, fade, frame) > 0)
      == (frame < timing.frame_of(entries[at].time) + fade)
  }

  // The fade is from the queue that the release left behind.
  claim if timing.time_of(frame) returns now and not follows(entries, at, :reserve, zone, now) {
    state_at(entries, zone, now).light
      == :fading(entries[at].time, state_after(entries[..at], zone).queue)
  }

  if timing.time_of(frame) returns now and not follows(entries, at, :reserve, zone, now) {
    stays_lit(entries, zone, reserved, at)
    stays_released(entries, zone, at + 1, logged_by(entries, now))
  }
}

pub proof fn a_reservation_lights_its_zone_until_the_next_release(
  entries: [Entry],
  at: Size,
  zone: Size,
  timing: Timing,
  fade: FadeFrames,
  frame: Int,
) {
  require is_log(entries), happens(entries, at, :reserve, zone)
  require frame >= timing.frame_of(entries[at].time)

  claim if timing.time_of(frame) returns now and not follows(entries, at, :release, zone, now) {
    shown = state_at(entries, zone, now)
    level(shown, timing, fade, frame) == glow.queue_level(shown.queue) > 0
  }

  if timing.time_of(frame) returns now and not follows(entries, at, :release, zone, now) {
    stays_lit(entries, zone, at, logged_by(entries, now))
  }
}

// This says nothing of releases or fades, so it holds however the zone came to be dark.
pub proof fn only_a_reservation_lights_a_dark_zone(
  entries: [Entry],
  zone: Size,
  timing: Timing,
  fade: FadeFrames,
  dark: Int,
  later: Int,
) {
  require is_log(entries), dark <= later

  claim if timing.time_of(dark) returns then and timing.time_of(later) returns now {
    if level(state_at(entries, zone, now), timing, fade, later) returns glow_now {
      if level(state_at(entries, zone, then), timing, fade, dark) returns 0 {
        glow_now == 0 or is_reserved_between(entries, zone, then, now)
      }
    }
  }

  if timing.time_of(dark) returns then and timing.time_of(later) returns now {
    if state_at(entries, zone, then).light != :lit
        and not is_reserved_between(entries, zone, then, now) {
      stays_released(entries, zone, logged_by(entries, then), logged_by(entries, now))
    }
  }
}

pub spec fn is_reserved_between(entries: [Entry], zone: Int, then: Int, now: Int) -> Bool {
  any entry in entries {
    entry.action == :reserve and entry.zone == zone and then < entry.time <= now
  }
}

// The log with its faulty entries struck out has the same frames, and they show the same.
pub proof fn faulty_entries_change_no_frame(
  entries: [Entry],
  settings: Settings,
  zone: Size,
  now: Int,
) {
  require is_log(entries)

  claim span(drawn_entries(entries), settings) == span(entries, settings)
  claim state_at(drawn_entries(entries), zone, now) == state_at(entries, zone, now)

  striking_out_twice_is_once(entries)
  striking_out_keeps_earlier_states(entries, zone, now)
}

// No cart is lost or made up, and no queue goes below zero.
pub proof fn a_queue_is_its_reservations_less_its_holds(entries: [Entry], zone: Size, now: Int) {
  require is_log(entries)

  spec so_far = drawn_entries(entries.filter(entry => entry.time <= now))
  claim state_at(entries, zone, now).queue
    == tally(so_far, :reserve, zone) - tally(so_far, :hold, zone)
    >= 0

  queue_is_counted(entries[..logged_by(entries, now)], zone)
}

pub spec fn tally(entries: [Entry], action: Action, zone: Int) -> Int {
  entries.count(entry => entry.action == action and entry.zone == zone)
}
