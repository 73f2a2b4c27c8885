// A slow, plain model of a whole film and of a log's jams, written from SPEC.md, README.md and
// NOTES.md. It takes only types from the real code, so that a slip there isn't in both.
import ./film { Look, Scene, Settings }
import ./zone { Action, Fault }

pub type Soon = Int where 0 <= it <= 400
pub data Visit { is_in_b: Bool, action: Action, time: Soon }

// Repeats make long queues and second holds common.
type Copies = Int where 1 <= it <= 4
pub data Burst { visit: Visit, copies: Copies }

pub fn visits_of(bursts: [Burst]) -> List<Visit> {
  bursts.flat_map(burst => List.filled(burst.copies, burst.visit))
}

pub fn Visit.line(self) -> Text { "{@time} {@action.name} {if @is_in_b { "B" } else { "A" }}" }

pub fn log_of(visits: [Visit]) -> Text { visits.map(visit => visit.line()).join("\n") }

type Bay {
  queue: Int = 0,
  is_held: Bool = false,
  is_reserved: Bool = false,
  queue_at_release: Int = 0,
  countdown: Int = 0,  // frames until it's dark
}

fn Bay.play(edit self, action: Action, fade: Int) -> Fault? {
  match action {
    :reserve => {
      @queue += 1
      @is_reserved = true
    }
    :hold => {
      if @queue == 0 { return :empty_queue }
      @queue -= 1
      if @is_held { return :already_held }
      @is_held = true
    }
    :release => {
      if not @is_held { return :nobody_holds }
      if @is_reserved {
        @countdown = fade
        @queue_at_release = @queue
      }

      @is_reserved = false
      @is_held = false
    }
  }

  none
}

// These are the real curves, in whole numbers.
fn Bay.glow(self, fade: Int) -> Int {
  if @is_reserved { return brightness(@queue) }
  if @countdown <= 0 { return 0 }
  left = (@countdown * 255).ceil_div(fade + 1)  // out of 256
  max(brightness(@queue_at_release) * left * left * (3 * 256 - 2 * left) / 256.pow(3), 1)
}

fn brightness(queue: Int) -> Int { 80 + 175 * queue / (queue + 5) }

// What's wrong with each line, in the log's order.
pub fn faults(visits: [Visit]) -> List<Fault?> {
  var bays = [Bay {}, Bay {}], found: List<Fault?> = List.filled(visits.size, none)
  for at in List.filled_by(visits.size, at => at).sorted_by(at => visits[at].time) {
    found[at] = bays[if visits[at].is_in_b { 1 } else { 0 }].play(visits[at].action, 0)
  }

  found
}

// It's empty if there's no such film.
pub fn film(visits: [Visit], settings: Settings) -> List<Scene> {
  var drawn = List<Int>()
  for at, fault in faults(visits) {
    if fault is none or fault == :already_held { drawn.push(visits[at].time) }
  }

  if drawn.is_empty() and (settings.from is none or settings.to is none) { return [] }
  start = settings.from else drawn.min() else panic("an entry is drawn")

  // Frames are played from before the log begins, so that a fade runs on into the window.
  var frame = 0
  while frame_time(start, settings.rate, frame) >= 0 { frame -= 1 }

  marked = settings.mark_depth.map(depth => bands(visits, depth)) else []
  var bays = [Bay {}, Bay {}], scenes = List<Scene>(), frames_since_last = 0
  loop {
    previous_time = frame_time(start, settings.rate, frame)
    frame += 1
    time = frame_time(start, settings.rate, frame)
    if drawn.all(each => each <= previous_time) { frames_since_last += 1 }
    is_over = if settings.to is some(end) { time > end } else { frames_since_last > settings.fade }
    if is_over {
      return if scenes.size > settings.max_frames { [] } else { scenes }
    }

    for visit in visits
        .filter(each => previous_time < each.time <= time)
        .sorted_by(each => each.time) {
      _ = bays[if visit.is_in_b { 1 } else { 0 }].play(visit.action, settings.fade)
    }

    zones = List.filled_by(bays.size, at => Look {
      glow: u8(bays[at].glow(settings.fade)),
      queue: bays[at].queue,
      is_held: bays[at].is_held,
      is_marked: marked.any(band => band.is_in_b == (at == 1) and band.has(time)),
    })

    if frame >= 0 { scenes.push(Scene { time, zones }) }
    for edit bay in bays { bay.countdown -= 1 }
  }
}

fn frame_time(start: Int, rate: Int, frame: Int) -> Int {
  start + (frame * 1_000_000).floor_div(rate)
}

// Rounding the times down puts several entries in one millisecond, and makes jams tie.
pub fn coarsened(visits: [Visit], step: Int) -> List<Visit> {
  visits.map(visit => Visit { ..visit, time: visit.time / step * step })
}

pub data Pileup { is_in_b: Bool, start: Int, end: Int?, peak: Int, waited: Int, stall: Stall? }

// `at` is the position of the hold among the visits.
pub data Stall { at: Int, blocked: Int }

// Of one zone's drawn visits, in the order they're played, the hold that covers most of a time.
fn longest_stall(visits: [Visit], own: [Int], start: Int, end: Int) -> Stall? {
  turns = own.filter(at => visits[at].action != :reserve)
  var stalls = List<Stall>()
  for turn, at in turns {
    if visits[at].action != :hold or turn > 0 and visits[turns[turn - 1]].action == :hold {
      continue
    }

    release = turns[turn..].map(later => visits[later]).first_where(each => each.action == :release)
    blocked = List
      .filled_by(end - start, elapsed => start + elapsed)
      .count(time => visits[at].time <= time < (release?.time else end))
    if blocked > 0 { stalls.push(Stall { at, blocked }) }
  }

  stalls.sorted_by(stall => -stall.blocked).first()
}

// Looks at each zone's queue in every millisecond. The worst jam is first.
pub fn jams(visits: [Visit], depth: Int) -> List<Pileup> {
  found = faults(visits)
  drawn = List
    .filled_by(visits.size, at => at)
    .filter(at => found[at] is none or found[at] == :already_held)
    .sorted_by(at => visits[at].time)
  log_end = visits[drawn.last() else return []].time

  var pileups = List<Pileup>()
  for is_in_b in [false, true] {
    own = drawn.filter(at => visits[at].is_in_b == is_in_b)
    queues = List.filled_by(log_end + 1, time => {
      so_far = own.map(at => visits[at]).filter(visit => visit.time <= time)
      so_far.count(visit => visit.action == :reserve) - so_far.count(visit => visit.action == :hold)
    })

    for start, queue in queues {
      if queue == 0 or start > 0 and queues[start - 1] > 0 { continue }
      end = queues[start..].find(0).map(length => start + length)
      pileups.push(Pileup {
        is_in_b,
        start,
        end,
        peak: queues[start..(end else queues.size)].max() else panic("a jam has a start"),
        waited: queues[start..(end else log_end)].sum(),
        stall: longest_stall(visits, own, start, end else log_end),
      })
    }
  }

  pileups
    .filter(jam => jam.peak >= depth)
    .sorted_by(jam => jam.is_in_b)
    .sorted_by(jam => jam.start)
    .sorted_by(jam => -jam.waited)
}

type Band { is_in_b: Bool, start: Int, end: Int? }

fn Band.has(self, time: Int) -> Bool { @start <= time and not (@end is some(end) and end <= time) }

// Each of the whole log's jams has a band, from when its queue reaches the depth until it clears.
fn bands(visits: [Visit], depth: Int) -> List<Band> {
  found = faults(visits)
  jams(visits, depth).map(jam => {
    own = List
      .filled_by(visits.size, at => at)
      .filter(at => visits[at].is_in_b == jam.is_in_b and found[at] != :empty_queue)
      .map(at => visits[at])
    var start = jam.start
    while own.count(visit => visit.action == :reserve and visit.time <= start)
          - own.count(visit => visit.action == :hold and visit.time <= start)
        < depth {
      start += 1
    }

    Band { is_in_b: jam.is_in_b, start, end: jam.end }
  })
}
