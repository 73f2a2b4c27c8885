// The rules of NOTES.md, proved of a whole log and all of its frames. `Film.scene` is proved to
// show each zone's `state_at` the frame's time, and that state's `level`.
import ./count { Count }
import ./film { Settings, span }
import ./glow { FadeFrames, level }
import ./jams { Jam }
import ./replay { drawn_entries, fits_in_memory, is_drawn, logged_by, state_after, state_at }
import ./timing { Timing, frames_never_go_backwards }
import ./zone { Action }
import ./zone_log { Entry, is_in_order }

part proofs/rules

// All that `zone_log.parse` can return meets this.
pub spec fn is_log(entries: [Entry]) -> Bool { is_in_order(entries) and fits_in_memory(entries) }

// Whether the entry at `at` is this action on this zone, and isn't one that's never drawn.
pub spec fn happens(entries: [Entry], at: Int, action: Action, zone: Int) -> Bool {
  entries.get(at) is some(entry)
    and entry.action == action
    and entry.zone == zone
    and is_drawn(entry, entries[..at])
}

// Whether that happens after the entry at `at`, and no later than `time`.
pub spec fn follows(entries: [Entry], at: Size, action: Action, zone: Int, time: Int) -> Bool {
  any later in at + 1..entries.size {
    entries[later].time <= time and happens(entries, later, action, zone)
  }
}

pub proof fn a_release_frees_its_zone_until_the_next_hold(
  entries: [Entry],
  at: Size,
  zone: Size,
  now: Int,
) {
  require is_log(entries), happens(entries, at, :release, zone), entries[at].time <= now
  require not follows(entries, at, :hold, zone, now)

  claim not state_at(entries, zone, now).is_held

  stays_free(entries, zone, at, logged_by(entries, now))
}

pub proof fn a_released_zone_is_dark_from_the_end_of_its_fade_until_it_is_reserved(
  entries: [Entry],
  at: Size,
  zone: Size,
  timing: Timing,
  fade: FadeFrames,
  frame: Int,
) {
  require is_log(entries), happens(entries, at, :release, zone)
  require frame >= timing.frame_of(entries[at].time) + fade

  claim if timing.time_of(frame) returns now and not follows(entries, at, :reserve, zone, now) {
    level(state_at(entries, zone, now), timing, fade, frame) == 0
  }

  if timing.time_of(frame) returns now and not follows(entries, at, :reserve, zone, now) {
    end = logged_by(entries, now)
    fades_since_a_past_entry(entries, zone, at + 1)
    stays_released(entries, zone, at + 1, end)
    if state_after(entries[..end], zone).light is :fading(since, _) {
      // The fade may be an earlier release's, which ends no later than this one's would.
      frames_never_go_backwards(timing, since, entries[at].time)
    }
  }
}

// This is about the first release since a reservation, as a second one doesn't restart the fade.
pub proof fn a_fade_lasts_exactly_its_frames(
  entries: [Entry],
  reserved: Size,
  at: Size,
  zone: Size,
  timing: Timing,
  fade: FadeFrames,
  frame: Int,
) {
  require is_log(entries), reserved < at
  require happens(entries, reserved, :reserve, zone), happens(entries, at, :release, zone)
  require every between in reserved..at { not happens(entries, between, :release, zone) }
  require frame >= timing.frame_of(entries[at].time)

  claim if timing.time_of(frame) returns now and not follows(entries, at, :reserve, zone, now) {
    (level(state_at(entries, zone, now), timing, fade, frame) > 0)
      == (frame < timing.frame_of(entries[at].time) + fade)
  }

  // The fade is from the queue that the release left behind.
  claim if timing.time_of(frame) returns now and not follows(entries, at, :reserve, zone, now) {
    state_at(entries, zone, now).light
      == :fading(entries[at].time, state_after(entries[..at], zone).queue)
  }

  if timing.time_of(frame) returns now and not follows(entries, at, :reserve, zone, now) {
    stays_lit(entries, zone, reserved, at)
    stays_released(entries, zone, at + 1, logged_by(entries, now))
  }
}

pub proof fn a_reservation_lights_its_zone_until_the_next_release(
  entries: [Entry],
  at: Size,
  zone: Size,
  timing: Timing,
  fade: FadeFrames,
  frame: Int,
) {
  require is_log(entries), happens(entries, at, :reserve, zone)
  require frame >= timing.frame_of(entries[at].time)

  claim if timing.time_of(frame) returns now and not follows(entries, at, :release, zone, now) {
    shown = state_at(entries, zone, now)
    level(shown, timing, fade, frame) == glow.queue_level(shown.queue) > 0
  }

  if timing.time_of(frame) returns now and not follows(entries, at, :release, zone, now) {
    stays_lit(entries, zone, at, logged_by(entries, now))
  }
}

// This says nothing of releases or fades, so it holds however the zone came to be dark.
pub proof fn only_a_reservation_lights_a_dark_zone(
  entries: [Entry],
  zone: Size,
  timing: Timing,
  fade: FadeFrames,
  dark: Int,
  later: Int,
) {
  require is_log(entries), dark <= later

  claim if timing.time_of(dark) returns then and timing.time_of(later) returns now {
    if level(state_at(entries, zone, now), timing, fade, later) returns glow_now {
      if level(state_at(entries, zone, then), timing, fade, dark) returns 0 {
        glow_now == 0 or is_reserved_between(entries, zone, then, now)
      }
    }
  }

  if timing.time_of(dark) returns then and timing.time_of(later) returns now {
    if state_at(entries, zone, then).light != :lit
        and not is_reserved_between(entries, zone, then, now) {
      stays_released(entries, zone, logged_by(entries, then), logged_by(entries, now))
    }
  }
}

pub spec fn is_reserved_between(entries: [Entry], zone: Int, then: Int, now: Int) -> Bool {
  any entry in entries {
    entry.action == :reserve and entry.zone == zone and then < entry.time <= now
  }
}

// The log with its faulty entries struck out has the same frames, and they show the same.
pub proof fn faulty_entries_change_no_frame(
  entries: [Entry],
  settings: Settings,
  zone: Size,
  now: Int,
) {
  require is_log(entries)

  claim span(drawn_entries(entries), settings) == span(entries, settings)
  claim state_at(drawn_entries(entries), zone, now) == state_at(entries, zone, now)

  striking_out_twice_is_once(entries)
  striking_out_keeps_earlier_states(entries, zone, now)
}

// No cart is lost or made up, and no queue goes below zero.
pub proof fn a_queue_is_its_reservations_less_its_holds(entries: [Entry], zone: Size, now: Int) {
  require is_log(entries)

  spec so_far = drawn_entries(entries.filter(entry => entry.time <= now))
  claim state_at(entries, zone, now).queue
    == tally(so_far, :reserve, zone) - tally(so_far, :hold, zone)
    >= 0

  queue_is_counted(entries[..logged_by(entries, now)], zone)
}

pub spec fn tally(entries: [Entry], action: Action, zone: Int) -> Int {
  entries.count(entry => entry.action == action and entry.zone == zone)
}

pub proof fn faulty_entries_change_no_jam(
  one: [Entry],
  other: [Entry],
  zone_count: Size,
  depth: Count,
) {
  require is_in_order(one), is_in_order(other), max(one.size, other.size) <= Size.max_items()
  require drawn_entries(one) == drawn_entries(other)

  claim if jams.ranked(one, zone_count, depth) returns first {
    if jams.ranked(other, zone_count, depth) returns second { first == second }
  }
}

// A scene depends only on the log, the timing and the fade, so these films differ only in length.
pub proof fn a_jams_film_is_the_ordinary_one_until_it_clears(
  entries: [Entry],
  given: Settings,
  jam: Jam,
) {
  require is_log(entries), drawn_entries(entries).size > 0, given.cleared is none

  claim given.for_jam(jam).fade == given.fade and given.for_jam(jam).max_frames == given.max_frames
  claim span(entries, given.for_jam(jam)) is some(film)
    and span(entries, Settings { ..given, from: given.from else jam.start }) is some(usual)
    and film.timing == usual.timing
    and film.last_frame
      == if given.to is none and jam.end is some(end) {
        usual.timing.frame_of(end) + given.fade
      } else {
        usual.last_frame
      }
}
