// Lists the log's lines that a reviewer should be told about.
import printf
import ./replay
import ./zone_log { ZoneLog }

pub data Report { line_number: Int, message: Text, is_drawn: Bool }

// They're in the order of the log's lines.
pub fn list(log: ZoneLog, zone_count: Size) -> List<Report> {
  var reports = log.unreadable.map(line => {
    Report { line_number: line.line_number, message: line.misprint.message, is_drawn: false }
  })

  for at, found in replay.faults(log.entries, zone_count) {
    fault = found else continue
    line_number = log.entries[at].line_number
    reports.push(Report { line_number, message: fault.message, is_drawn: fault.is_drawn })
  }

  reports.sort_by(report => report.line_number)
  reports
}

pub fn Report.text(self, lines: [List<u8>]) -> Text {
  outcome = if @is_drawn { "drawn" } else { "not drawn" }
  line = printf.replace_control_chars(lines[@line_number - 1].utf8_lossy().replace("\t", " "))
  "line {@line_number}: {@message} ({outcome}): {line}"
}

test "a quoted line can't change the terminal" {
  report = Report { line_number: 1, message: "bad", is_drawn: false }
  expect report.text([concat(["5\thold ", [0x1b], "[8m"])])
    == "line 1: bad (not drawn): 5 hold �[8m"
}
