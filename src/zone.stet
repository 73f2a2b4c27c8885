// What one log entry does to one zone.
import ./count { Count }
import ./timing { Millis }

pub type Action =
  | reserve  // A cart joins the queue.
  | hold     // A cart leaves the queue and takes the zone.
  | release  // The zone is free again.

pub type Light =
  | unlit                                   // It has never been reserved.
  | lit                                     // It has been reserved since its last release.
  | fading(since: Millis, from_queue: Int)  // How far it has faded depends on the frame.

pub data Zone {
  queue: Int = 0,
  is_held: Bool = false,
  light: Light = :unlit,
  changed: Millis? = none,  // when a cart last joined or left the queue
  earlier_peak: Int = 0,    // the peak before that millisecond
}

// The longest that the queue has been since it was last empty. As in the list of jams, a queue is
// judged after all of a millisecond's entries.
pub fn Zone.peak(self) -> Int {
  if @queue > 0 { max(@earlier_peak, @queue) } else { 0 }
}

// It's false of a queue that only reaches the depth later, since no frame may show the future.
pub fn Zone.is_in_jam(self, depth: Count) -> Bool { @queue > 0 and @peak() >= depth }

pub table Fault | is_drawn: Bool | message: Str {
  nobody_holds  | false          | "release of a zone that nobody holds"
  empty_queue   | false          | "hold would take the zone's queue below zero"
  already_held  | true           | "hold of a zone that is already held"
}

// What's wrong with doing this to the zone, if anything.
pub fn Zone.fault(self, action: Action) -> Fault? {
  claim (result == :nobody_holds) == (action == :release and not @is_held)
  claim (result == :empty_queue) == (action == :hold and @queue <= 0)
  claim (result == :already_held) == (action == :hold and @queue > 0 and @is_held)

  match action {
    :hold if @queue <= 0 => :empty_queue
    :hold if @is_held => :already_held
    :release if not @is_held => :nobody_holds
    :reserve | :hold | :release => none
  }
}

pub fn Zone.after(self, action: Action, time: Millis) -> Zone {
  // A faulty entry changes nothing, and so no queue goes below zero.
  claim if action == :release and not @is_held or action == :hold and @queue <= 0 { result == self }
  claim if @queue >= 0 { result.queue >= 0 }

  claim if action == :reserve {
    result.queue == @queue + 1 and result.is_held == @is_held and result.light == :lit
  }

  claim if action == :hold and @queue > 0 {
    result.queue == @queue - 1 and result.is_held and result.light == @light
  }

  // A release frees the zone at once, and starts the fade.
  claim if action == :release { not result.is_held and result.queue == @queue }
  claim if action == :release and @is_held and @light == :lit {
    result.light == :fading(time, @queue)
  }

  // Nothing but a reservation lights a zone, or starts its fade again.
  claim if action != :reserve and @light != :lit { result.light == @light }

  if @fault(action) is some(fault) and not fault.is_drawn { return self }

  match action {
    :reserve => Zone { ..@with_queue(@queue + 1, time), light: :lit }
    :hold => Zone { ..@with_queue(@queue - 1, time), is_held: true }
    :release if @light == :lit => Zone { ..self, is_held: false, light: :fading(time, @queue) }
    :release => Zone { ..self, is_held: false }
  }
}

// The old queue only counts toward the peak if it outlasted its millisecond.
fn Zone.with_queue(self, queue: Int, time: Millis) -> Zone {
  earlier_peak = if @changed == time { @earlier_peak } else { @peak() }
  Zone { ..self, queue, changed: time, earlier_peak }
}
