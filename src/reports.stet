// Lists the log's lines that a reviewer should be told about.
import ./replay
import ./zone_log { ZoneLog }

pub data Report { line_number: Int, message: Text, is_drawn: Bool }

// They're in the order of the log's lines.
pub fn list(log: ZoneLog, zone_count: Size) -> List<Report> {
  var reports = log.unreadable.map(line => {
    Report { line_number: line.line_number, message: line.misprint.message, is_drawn: false }
  })

  for at, found in replay.faults(log.entries, zone_count) {
    fault = found else continue
    line_number = log.entries[at].line_number
    reports.push(Report { line_number, message: fault.message, is_drawn: fault.is_drawn })
  }

  reports.sort_by(report => report.line_number)
  reports
}

pub fn Report.text(self, lines: [List<u8>]) -> Text {
  outcome = if @is_drawn { "drawn" } else { "not drawn" }
  "line {@line_number}: {@message} ({outcome}): {lines[@line_number - 1].utf8_lossy()}"
}
