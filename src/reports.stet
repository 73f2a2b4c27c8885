// Lists the log's lines that a reviewer should be told about.
import printf
import ./replay { is_drawn, state_after }
import ./zone { Fault }
import ./zone_log { Entry, ZoneLog }

pub data Report { line_number: Int, message: Text, is_drawn: Bool }

pub spec fn fault_at(entries: [Entry], at: Int) -> Fault? {
  entry = try entries.get(at)
  state_after(entries[..at], entry.zone).fault(entry.action)
}

pub fn list(log: ZoneLog, zone_count: Size) -> List<Report> {
  // Each fault is reported with its own line, and says truly whether it's drawn.
  claim every at, entry in log.entries {
    if fault_at(log.entries, at) is some(fault) {
      result.has(Report {
        line_number: entry.line_number,
        message: fault.message,
        is_drawn: is_drawn(entry, log.entries[..at]),
      })
    }
  }

  claim every line in log.unreadable {
    result.has(Report {
      line_number: line.line_number,
      message: line.misprint.message,
      is_drawn: false,
    })
  }

  // Nothing else is reported, and they're in the order of the log's lines.
  claim result.size
    == log.unreadable.size
      + range_list(0, log.entries.size).count(at => fault_at(log.entries, at) is not none)
  claim every at in 1..result.size { result[at - 1].line_number <= result[at].line_number }

  var reports = log.unreadable.map(line => {
    Report { line_number: line.line_number, message: line.misprint.message, is_drawn: false }
  })

  for at, found in replay.faults(log.entries, zone_count) {
    fault = found else continue
    line_number = log.entries[at].line_number
    reports.push(Report { line_number, message: fault.message, is_drawn: fault.is_drawn })
  }

  reports.sort_by(report => report.line_number)
  reports
}

pub fn Report.text(self, lines: [List<u8>]) -> Text {
  outcome = if @is_drawn { "drawn" } else { "not drawn" }
  line = printf.replace_control_chars(lines[@line_number - 1].utf8_lossy().replace("\t", " "))
  "line {@line_number}: {@message} ({outcome}): {line}"
}

// So no entry is left out of the film in silence.
pub proof fn an_entry_that_is_not_drawn_is_a_fault(entries: [Entry], at: Size) {
  require at < entries.size, not is_drawn(entries[at], entries[..at])

  claim fault_at(entries, at) is some(fault) and not fault.is_drawn
}

test "a quoted line can't change the terminal" {
  report = Report { line_number: 1, message: "bad", is_drawn: false }
  expect report.text([concat(["5\thold ", [0x1b], "[8m"])])
    == "line 1: bad (not drawn): 5 hold �[8m"
}
