// The zone after these actions, which come one a second from time 0.
fn after_all(actions: [Action]) -> Zone {
  var zone = Zone {}
  for second, action in actions { zone = zone.after(action, second * 1000) }
  zone
}

test "carts queue for a zone, and take it one at a time" {
  expect after_all([:reserve, :reserve]) == Zone { queue: 2, light: :lit }
  expect after_all([:reserve, :reserve, :hold]) == Zone { queue: 1, is_held: true, light: :lit }
  expect after_all([:reserve, :reserve, :hold, :release])
    == Zone { queue: 1, light: :fading(3000, 1) }
}

test "a cart that was already waiting neither lights the zone nor restarts its fade" {
  expect after_all([:reserve, :reserve, :hold, :release, :hold, :release])
    == Zone { light: :fading(3000, 1) }
}

test "a new reservation lights a released zone" {
  expect after_all([:reserve, :hold, :release, :reserve]) == Zone { queue: 1, light: :lit }
}

test "a reservation doesn't count as a hold" {
  expect after_all([:reserve]).fault(:release) == :nobody_holds
  expect after_all([:reserve, :release]) == after_all([:reserve])
}

test "a hold needs a waiting cart" {
  expect Zone {}.fault(:hold) == :empty_queue
  expect after_all([:hold]) == Zone {}
}

test "a second hold is a fault, but its cart still leaves the queue" {
  expect after_all([:reserve, :reserve, :hold]).fault(:hold) == :already_held
  expect after_all([:reserve, :reserve, :hold, :hold]) == Zone { is_held: true, light: :lit }
}
