fn lines_in(contents: Str) -> List<Text> { TextFile(contents).lines.map(line => line.utf8_lossy()) }

test lines_in {
  "a\nb\r\nc\rd\r\r\n" => ["a", "b", "c", "d"]
  "a\n\nb"             => ["a", "", "b"]
  ""                   => [""]
}

test "only a last line can lack its ending" {
  ending = each("", "\n", "\r", "\r\n")
  file = TextFile("a\nb{ending}")
  expect file.line(1) == Line { number: 1, bytes: "a", has_ending: true }
  expect file.line(2) == Line { number: 2, bytes: "b", has_ending: ending != "" }
}

test is_skipped {
  ""                => true
  " \t"             => true
  " # Night shift"  => true
  "5 hold A # late" => false
}
