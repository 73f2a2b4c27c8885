// Reads a floor plan: the floor's size, and the racks and zones on it, in grid cells.
import ./text_file { TextFile }

// At the smallest scale, a floor of this many cells makes a picture 16,000 pixels across.
const max_side = 2000
pub type Cells = Int where 0 <= it <= max_side

pub data Area { x: Cells, y: Cells, width: Cells, height: Cells }
pub data Place { name: Text, area: Area }

pub type Plan {
  pub readonly width: Cells,
  pub readonly height: Cells,
  pub readonly racks: List<Area> = [],
  pub readonly zones: List<Place> = [],
  indexes: Map<Text, Size> = Map(),
  is_in_a_zone: List<Bool>,  // each cell, row by row
}
  claim every name, index in @indexes { index < @zones.size and @zones[index].name == name }
  claim every index, zone in @zones { @indexes.get(zone.name) == index }

pub table Mistake | message: Str {
  no_floor        | "a plan begins with `floor WIDTH HEIGHT`, each from 1 to 2000"
  no_zones        | "the plan has no zones"
  not_utf8        | "the line isn't UTF-8"
  unknown_line    | "expected `zone NAME X Y WIDTH HEIGHT` or `rack X Y WIDTH HEIGHT`"
  off_the_floor   | "expected whole numbers that cover at least one cell, all on the floor"
  repeated_name   | "an earlier zone has this name"
  overlap         | "this zone overlaps an earlier one"
}

pub data InvalidPlan { line_number: Int, mistake: Mistake }

pub fn parse(file: TextFile) -> Plan {
  var plan: Plan? = none
  for index, line in file.lines {
    if text_file.is_skipped(line) { continue }
    add_line(edit plan, line) catch mistake { fail InvalidPlan { line_number: index + 1, mistake } }
  }

  last_line = max(file.lines.size, 1)
  whole = take plan else fail InvalidPlan { line_number: last_line, mistake: :no_floor }
  if whole.zones.is_empty() {
    fail InvalidPlan { line_number: last_line, mistake: :no_zones }
  }

  whole
}

// The zone's position in `zones`.
pub fn Plan.find_zone(self, name: Str) -> Size? {
  claim if result is some(index) { index < @zones.size and @zones[index].name == name }
  claim if result is none {
    every zone in @zones { zone.name != name }
  }

  @indexes.get(name)
}

pub fn Plan.has_longer_name(self, start: [u8]) -> Bool {
  @zones.any(zone => zone.name.size > start.size and zone.name.bytes.starts_with(start))
}

fn add_line(edit plan: Plan?, line: [u8]) {
  text = line.trim().utf8() else fail Mistake.not_utf8
  words = text.words().list()

  if edit plan is some(started) {
    match words {
      ["rack", x, y, width, height] => started.racks.push(started.area(x, y, width, height))
      ["zone", name, x, y, width, height] =>
        started.add_zone(name, started.area(x, y, width, height))
      else => fail Mistake.unknown_line
    }
  } else {
    plan = empty_floor(words) else fail Mistake.no_floor
  }
}

fn empty_floor(words: [Str]) -> Plan? {
  ["floor", across, down] = words else return none
  width = try side(across)
  height = try side(down)
  Plan { width, height, is_in_a_zone: List.filled(width * height, false) }
}

fn Plan.area(self, x: Str, y: Str, width: Str, height: Str) -> Area {
  area = parse_area(x, y, width, height) else fail Mistake.off_the_floor
  if area.x + area.width > @width or area.y + area.height > @height { fail Mistake.off_the_floor }
  area
}

// Zones may not overlap, since one's glow would light the other.
fn Plan.add_zone(edit self, name: Str, area: Area) {
  if @indexes.has(name) { fail Mistake.repeated_name }
  for y in area.y..area.y + area.height {
    for x in area.x..area.x + area.width {
      if replace(edit @is_in_a_zone[y * @width + x], true) { fail Mistake.overlap }
    }
  }

  @indexes[name] = @zones.size
  @zones.push(Place { name, area })
}

fn parse_area(x: Str, y: Str, width: Str, height: Str) -> Area? {
  Area { x: try cells(x), y: try cells(y), width: try side(width), height: try side(height) }
}

fn cells(word: Str) -> Cells? { Cells.of(try word.to_int()) }

fn side(word: Str) -> Cells? {
  length = try cells(word)
  if length == 0 { none } else { length }
}
