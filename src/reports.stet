// Lists the log's lines that a reviewer should be told about.
import printf
import ./replay { is_drawn, state_after }
import ./text_file { TextFile }
import ./zone { Fault }
import ./zone_log { Entry, ZoneLog }

pub table Outcome | text: Str {
  drawn           | "drawn"
  not_drawn       | "not drawn"
  rest_not_drawn  | "only the first is read, and the rest is not drawn"
}

pub data Report { line_number: Int, message: Text, outcome: Outcome }

const run_together = "entries seem run together"

pub spec fn fault_at(entries: [Entry], at: Int) -> Fault? {
  entry = try entries.get(at)
  state_after(entries[..at], entry.zone).fault(entry.action)
}

pub fn list(log: ZoneLog, zone_count: Size) -> List<Report> {
  // Each fault is reported with its own line, and says truly whether it's drawn.
  claim every at, entry in log.entries {
    if fault_at(log.entries, at) is some(fault) {
      result.has(Report {
        line_number: entry.line_number,
        message: fault.message,
        outcome: if is_drawn(entry, log.entries[..at]) { :drawn } else { :not_drawn },
      })
    }
  }

  claim every line in log.unreadable {
    result.has(Report {
      line_number: line.line_number,
      message: line.misprint.message,
      outcome: :not_drawn,
    })
  }

  claim every entry in log.entries {
    if entry.is_run_together {
      result.has(Report {
        line_number: entry.line_number,
        message: run_together,
        outcome: :rest_not_drawn,
      })
    }
  }

  // Nothing else is reported, and they're in the order of the log's lines.
  claim result.size
    == log.unreadable.size
      + range_list(0, log.entries.size).count(at => fault_at(log.entries, at) is not none)
      + log.entries.count(entry => entry.is_run_together)
  claim every at in 1..result.size { result[at - 1].line_number <= result[at].line_number }

  var reports = log.unreadable.map(line => {
    Report { line_number: line.line_number, message: line.misprint.message, outcome: :not_drawn }
  })

  for at, found in replay.faults(log.entries, zone_count) {
    fault = found else continue
    line_number = log.entries[at].line_number
    outcome: Outcome = if fault.is_drawn { :drawn } else { :not_drawn }
    reports.push(Report { line_number, message: fault.message, outcome })
  }

  for entry in log.entries {
    if not entry.is_run_together { continue }
    reports.push(Report {
      line_number: entry.line_number,
      message: run_together,
      outcome: :rest_not_drawn,
    })
  }

  reports.sort_by(report => report.line_number)
  reports
}

pub fn Report.text(self, log_file: TextFile) -> Text {
  written = log_file.line(@line_number).bytes
  line = printf.replace_control_chars(written.utf8_lossy().replace("\t", " "))
  "line {@line_number}: {@message} ({@outcome.text}): {line}"
}

// So no entry is left out of the film in silence.
pub proof fn an_entry_that_is_not_drawn_is_a_fault(entries: [Entry], at: Size) {
  require at < entries.size, not is_drawn(entries[at], entries[..at])

  claim fault_at(entries, at) is some(fault) and not fault.is_drawn
}

test "a quoted line can't change the terminal" {
  report = Report { line_number: 1, message: "bad", outcome: :not_drawn }
  expect report.text(TextFile(concat(["5\thold ", [0x1b], "[8m"])))
    == "line 1: bad (not drawn): 5 hold �[8m"
}
