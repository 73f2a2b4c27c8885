import ./samples { two_zones }
import ./text_file { TextFile }
import ./zone_log

fn entries_of(text: Str) -> List<Entry> { zone_log.parse(TextFile(text), two_zones()).entries }

test "an entry counts from its own millisecond, and only for its own zone" {
  var replay = Replay.new(entries_of("100 reserve A\n100 hold A\n200 reserve B"), 2)
  replay.advance_to(99)
  expect replay.zones == [Zone {}, Zone {}]
  replay.advance_to(100)
  held = Zone { is_held: true, light: :lit, changed: 100 }
  expect replay.zones == [held, Zone {}]
  replay.advance_to(5000)
  expect replay.zones == [held, Zone { queue: 1, light: :lit, changed: 200 }]
}

test "each fault is found, and doesn't spoil the entries after it" {
  entries = entries_of("1 reserve A\n2 hold B\n3 hold A\n4 release B\n5 release A\n6 release A")
  expect faults(entries, 2) == [none, :empty_queue, none, :nobody_holds, none, :nobody_holds]
}
