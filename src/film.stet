// Decides which frames a film has, and what each of them shows.
import time
import ./count { Count }
import ./glow { FadeFrames, Level }
import ./jams { Jam }
import ./replay { Replay, drawn_entries, is_drawn, state_at }
import ./timing { Millis, Rate, Timing }
import ./zone { Zone }
import ./zone_log { Entry, is_in_order }

// Without `from`, the film starts at the first entry that's drawn. Without `to`, it ends `fade`
// frames after the last, so that a final release reaches dark, or after `cleared` if that's given.
pub data Settings {
  rate: Rate,
  fade: FadeFrames,
  max_frames: Count,
  from: Millis? = none,
  to: Millis? = none,
  cleared: Millis? = none,    // when the jam that's filmed clears
  mark_depth: Count? = none,  // the queue that a jam has to reach, if jams are marked
}

// The settings that film this jam, at each end that these leave open.
pub fn Settings.for_jam(self, jam: Jam) -> Settings {
  Settings { ..self, from: @from else jam.start, cleared: jam.end }
}

// All that a frame's picture may depend on, besides the floor plan.
pub data Scene { time: Millis, zones: List<Look> }
pub data Look { glow: Level, queue: Int, is_held: Bool, is_marked: Bool = false }

pub table NoFilm  | message: Str {
  nothing_to_draw | "the log has no entry that can be drawn"
  ends_too_soon   | "the film would end before it starts"
  ends_too_late   | "the film would end after the year 9999"
}

// The film has more frames than its limit. An entry is only given for an end that the log decided.
pub data TooLong { frame_count: Int, first: Entry?, last: Entry? }

pub type Film {
  pub readonly timing: Timing,
  pub readonly fade: FadeFrames,
  pub readonly mark_depth: Count?,
  pub readonly frame_count: Int,
  replay: Replay,
}

pub spec data Span { timing: Timing, last_frame: Int }

// The frames that the settings ask for. It's none if they need an entry, and none is drawn.
pub spec fn span(entries: [Entry], settings: Settings) -> Span? {
  drawn = drawn_entries(entries)
  timing = Timing { start: try (settings.from else drawn.first()?.time), rate: settings.rate }
  if settings.to is some(end) {
    return Span { timing, last_frame: timing.last_frame_by(end) }
  }

  end = try (settings.cleared else drawn.last()?.time)
  Span { timing, last_frame: timing.frame_of(end) + settings.fade }
}

pub fn Film.new(take entries: List<Entry>, zone_count: Size, settings: Settings) -> Film {
  proved require is_in_order(entries)

  claim if succeeds {
    result.replay.entries == old entries and result.replay.zones.size == zone_count
  }

  claim if succeeds {
    result.timing.rate == settings.rate
      and result.fade == settings.fade
      and result.mark_depth == settings.mark_depth
  }

  // It has just the frames that the settings ask for, and is only refused if it can't have them.
  claim if span(old entries, settings) is some(wanted) {
    if wanted.last_frame < 0 {
      fails :ends_too_soon
    } else if wanted.last_frame + 1 > settings.max_frames {
      fails TooLong { frame_count, first, last }
        and frame_count == wanted.last_frame + 1
        and first == (if settings.from is none { drawn_entries(old entries).first() } else { none })
        and last
          == (if settings.to is none and settings.cleared is none {
            drawn_entries(old entries).last()
          } else {
            none
          })
    } else if wanted.last_frame > wanted.timing.last_frame_by(time.max_millis) {
      fails :ends_too_late
    } else {
      succeeds and result.timing == wanted.timing and result.frame_count == wanted.last_frame + 1
    }
  } else {
    fails :nothing_to_draw
  }

  // An entry that's never drawn mustn't move the film's start or end either.
  (first, last) = replay.first_and_last_drawn(entries, zone_count)
  start = settings.from else first?.time else fail NoFilm.nothing_to_draw
  timing = Timing { start, rate: settings.rate }
  last_frame = if settings.to is some(end) {
    timing.last_frame_by(end)
  } else {
    timing.frame_of(settings.cleared else last?.time else fail NoFilm.nothing_to_draw)
      + settings.fade
  }

  frame_count = last_frame + 1
  if last_frame < 0 { fail NoFilm.ends_too_soon }
  if frame_count > settings.max_frames {
    fail TooLong {
      frame_count,
      first: if settings.from is none { first } else { none },
      last: if settings.to is none and settings.cleared is none { last } else { none },
    }
  }

  if last_frame > timing.last_frame_by(time.max_millis) { fail NoFilm.ends_too_late }
  replay = Replay.new(entries, zone_count)
  Film { timing, fade: settings.fade, mark_depth: settings.mark_depth, frame_count, replay }
}

// Frames may be skipped, but have to be asked for in order.
pub fn Film.scene(edit self, frame: Int) -> Scene {
  require 0 <= frame < @frame_count

  claim result.time == @timing.time_of(frame) and result.zones.size == @replay.zones.size
  claim @replay.entries == old @replay.entries and @timing == old @timing and @fade == old @fade
  claim @replay.zones.size == old @replay.zones.size and @mark_depth == old @mark_depth
  claim every index, shown in result.zones {
    shown == look(state_at(@replay.entries, index, result.time), @timing, @fade, @mark_depth, frame)
  }

  now = @timing.time_of(frame)
  @replay.advance_to(now)
  Scene {
    time: now,
    zones: @replay.zones.map(zone => look(zone, @timing, @fade, @mark_depth, frame)),
  }
}

fn look(zone: Zone, timing: Timing, fade: FadeFrames, mark_depth: Count?, frame: Int) -> Look {
  claim result.queue == zone.queue and result.is_held == zone.is_held
  claim result.glow == glow.level(zone, timing, fade, frame)
  claim result.is_marked == (mark_depth is some(depth) and zone.is_in_jam(depth))

  Look {
    glow: glow.level(zone, timing, fade, frame),
    queue: zone.queue,
    is_held: zone.is_held,
    is_marked: mark_depth is some(depth) and zone.is_in_jam(depth),
  }
}

// Unless a window or a jam's end leaves it out, each entry that's drawn has its frame, and so has
// all of its fade.
pub proof fn no_entry_is_cut_off(entries: [Entry], settings: Settings, at: Int) {
  require is_in_order(entries), 0 <= at < entries.size, is_drawn(entries[at], entries[..at])

  claim span(entries, settings) is some(film)
    and (settings.from is not none or film.timing.frame_of(entries[at].time) >= 0)
    and (settings.to is not none
      or (settings.cleared is some(end) and end < entries[at].time)
      or film.timing.frame_of(entries[at].time) + settings.fade <= film.last_frame)
}
