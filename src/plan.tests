fn mistake_in(text: Str) -> (Int, Mistake)? {
  _ = parse(TextFile(text)) catch e { return (e.line_number, e.mistake) }
  none
}

test "a plan has a floor, racks and zones" {
  plan = parse(TextFile("# Bay 4\n\nfloor 9 5\nrack 0 0 9 1\n zone A 0 1 4 4\nzone B\t4 1 5 4\n"))
  expect (plan.width, plan.height) == (9, 5)
  expect plan.racks == [Area { x: 0, y: 0, width: 9, height: 1 }]
  expect plan.zones[1] == Place { name: "B", area: Area { x: 4, y: 1, width: 5, height: 4 } }
  expect plan.find_zone("B") == 1
  expect plan.find_zone("b") == none
}

test "a mistake is given with its line" {
  expect mistake_in("") == (1, :no_floor)
  expect mistake_in("zone A 0 0 1 1") == (1, :no_floor)
  expect mistake_in("floor {each(0, -1, 2001)} 5") == (1, :no_floor)
  expect mistake_in("floor 5 5\nrack 0 0 1 1") == (2, :no_zones)
  expect mistake_in("floor 5 5\nfloor 6 6") == (2, :unknown_line)
  expect mistake_in("floor 5 5\nzone A 0 0 1 1\nzone A 1 1 1 1") == (3, :repeated_name)
  expect parse(TextFile([0xff])) fails InvalidPlan { line_number: 1, mistake: :not_utf8 }
}

test "a zone has to be on the floor" {
  area =
    each("4 0 2 1", "0 4 1 2", "-1 0 2 2", "0 0 0 1", "0 0 1.5 1", "0 0 1 99999999999999999999")
  expect mistake_in("floor 5 5\nzone A {area}") == (2, :off_the_floor)
}

test "zones may touch, but not share a cell" {
  x = each(0..5)
  y = each(0..5)
  shares_a_cell = 1 <= x <= 3 and 1 <= y <= 3
  expect mistake_in("floor 6 6\nzone A 2 2 2 2\nzone B {x} {y} 2 2")
    == if shares_a_cell { (3, :overlap) } else { none }
}

test "a comment needn't be UTF-8" {
  file = TextFile(concat(["# K", [0xf6], "ln\nfloor 1 1\nzone A 0 0 1 1"]))
  expect parse(file).zones.size == 1
}
