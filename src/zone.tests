// The zone after these actions, which come one a second from time 0.
fn after_all(actions: [Action]) -> Zone {
  var zone = Zone {}
  for second, action in actions { zone = zone.after(action, second * 1000) }
  zone
}

test "carts queue for a zone, and take it one at a time" {
  expect after_all([:reserve, :reserve])
    == Zone { queue: 2, light: :lit, changed: 1000, earlier_peak: 1 }
  expect after_all([:reserve, :reserve, :hold])
    == Zone { queue: 1, is_held: true, light: :lit, changed: 2000, earlier_peak: 2 }
  expect after_all([:reserve, :reserve, :hold, :release])
    == Zone { queue: 1, light: :fading(3000, 1), changed: 2000, earlier_peak: 2 }
}

test "a cart that was already waiting neither lights the zone nor restarts its fade" {
  expect after_all([:reserve, :reserve, :hold, :release, :hold, :release])
    == Zone { light: :fading(3000, 1), changed: 4000, earlier_peak: 2 }
}

test "a new reservation lights a released zone" {
  expect after_all([:reserve, :hold, :release, :reserve])
    == Zone { queue: 1, light: :lit, changed: 3000 }
}

test "a reservation doesn't count as a hold" {
  expect after_all([:reserve]).fault(:release) == :nobody_holds
  expect after_all([:reserve, :release]) == after_all([:reserve])
}

test "a hold needs a waiting cart" {
  expect Zone {}.fault(:hold) == :empty_queue
  expect after_all([:hold]) == Zone {}
}

test "a second hold is a fault, but its cart still leaves the queue" {
  expect after_all([:reserve, :reserve, :hold]).fault(:hold) == :already_held
  expect after_all([:reserve, :reserve, :hold, :hold])
    == Zone { is_held: true, light: :lit, changed: 3000, earlier_peak: 2 }
}

test "the peak stays while the queue drains, and starts again once it's empty" {
  actions: List<Action> = [:reserve, :reserve, :hold, :release, :hold, :reserve]
  expect List.filled_by(7, count => after_all(actions[..count]).peak()) == [0, 1, 2, 2, 2, 0, 1]
}

test "a queue that doesn't outlast its millisecond neither raises nor ends the peak" {
  draining = after_all([:reserve, :reserve, :hold])
  expect draining.after(:hold, 5000).after(:reserve, 5000).peak() == 2
  expect draining.after(:hold, 5000).after(:reserve, 5001).peak() == 1

  growing = after_all([:reserve])
  expect growing.after(:reserve, 5000).after(:hold, 5000).peak() == 1
  expect growing.after(:reserve, 5000).after(:hold, 5001).peak() == 2
}
