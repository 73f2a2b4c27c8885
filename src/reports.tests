import ./model { Visit }
import ./samples { two_zones }

// What may follow an entry's zone. None of these has an action directly before a zone's name.
type Remark = nothing | space | cart | latin_1 | action | zone | apart

table bytes_of(remark: Remark) -> List<u8> {
  :nothing => []
  :space   => concat(["\t"])
  :cart    => concat([" cart-1"])
  :latin_1 => concat([" K", [0xf6], "ln"])
  :action  => concat([" on hold"])
  :zone    => concat([" bound for B"])
  :apart   => concat([" will release soon A"])
}

data Written { visit: Visit, remark: Remark }

// Each entry but the last of a line has lost its line ending.
type Line = List<Written> where 1 <= it.size <= 3

fn joined(line: [Written]) -> List<u8> {
  line.flat_map(written => concat([written.visit.line(), bytes_of(written.remark)]))
}

fn log_of(lines: [List<u8>]) -> ZoneLog { zone_log.parse(TextFile(lines.join("\n")), two_zones()) }

fn played(log: ZoneLog) -> List<Text> {
  log.entries.map(entry => "{entry.line_number} {entry.time} {entry.action} {entry.zone}")
}

fn messages(log: ZoneLog, line_number: Int) -> List<Text> {
  list(log, 2).filter(report => report.line_number == line_number).map(report => report.message)
}

test "whichever line endings are lost, no entry is lost in silence" (written: List<Line>) {
  lines = written.map(line => joined(line))
  log = log_of(lines)

  // The same log with only three words on each line says how the first entries are to be played.
  firsts = log_of(lines.map(line => line.words().list()[..3].join(" ")))
  expect played(log) == played(firsts)

  for at, line in written {
    own = messages(firsts, at + 1)
    if line.size == 1 {
      expect messages(log, at + 1) == own
    } else if line[0].remark == :nothing {
      // The next entry's time has become part of the zone's name.
      expect messages(log, at + 1) == ["the floor plan has no such zone"]
    } else {
      expect messages(log, at + 1) == own + ["entries seem run together"]
    }
  }
}
