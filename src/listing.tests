import ./samples { two_zones }

fn listed(written: [u8], from: Millis? = none, to: Millis? = none) -> List<Text> {
  log = zone_log.parse(TextFile(written), two_zones())
  text(jams.ranked(log.entries, 2, 1), 10, from, to, two_zones(), log.file)
    .lines()
    .map(each => copy each)
}

test "a window keeps each jam that it touches" {
  log = "100 reserve A\n200 hold A\n300 reserve B"
  cleared =
    "1. A 1970-01-01T00:00:00.100Z to 1970-01-01T00:00:00.200Z, peak 1, waited 0.100 s, no holder"
  open = "2. B 1970-01-01T00:00:00.300Z to open, peak 1, waited 0.000 s, no holder"
  expect listed(log, 200, 300) == [cleared, open, "listed 2 of 2"]
  expect listed(log, 150, 150) == [cleared, "listed 1 of 1"]
  expect listed(log, to: each(100, 299)) == [cleared, "listed 1 of 1"]
  expect listed(log, from: each(201, 9000)) == [open, "listed 1 of 1"]
  expect listed(log, 201, 299) == ["listed 0 of 0"]
  expect listed(log, to: 99) == ["listed 0 of 0"]
}

fn cart_of(remark: [u8]) -> Text {
  log = concat(["0 reserve A c1\n0 reserve A c2\n5 hold A c2\n 0\thold  A", remark])
  (_, some(rest)) = listed(log)[0].cut_text(" by ") else panic("the jam has a blocker")
  rest.trim_suffix(" (line 4)")
}

test "a cart is the first word after the zone" {
  expect cart_of(each(" c1", "\t c1 ", " c1 is on hold")) == "c1"
  expect cart_of(each("", " \t", " c15 release A c1", " c1 will release B soon")) == "?"
}

test "no name can change the terminal" {
  expect cart_of(concat([" ", [0x1b], "[8mK", [0xf6], "ln"])) == "�[8mK�ln"

  floor = plan.parse(TextFile(concat(["floor 1 1\nzone ", [0x1b], "[8m 0 0 1 1"])))
  expect line(1, Jam { zone: 0, start: 0 }, floor, TextFile("")).starts_with("1. �[8m 1970")
}

test "a long wait is written in full, without commas" {
  expect line(
    1000,
    Jam { zone: 0, start: -1, peak: 2000, waited: 1 << 80 },
    two_zones(),
    TextFile(""),
  )
    == "1000. A 1969-12-31T23:59:59.999Z to open, peak 2000, waited 1208925819614629174706.176 s, no holder"
}
