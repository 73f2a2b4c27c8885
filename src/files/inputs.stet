// Reads the plan and the log.
part of main

fn read_text_file(path: Path) -> TextFile {
  contents = with_cause(() => io.reader(path).read_all()) catch e {
    if e.is_refused_by_limits { fail Failure.refused_input(path, e.error) }
    fail Failure.bad_input("{e.error}")
  }

  TextFile(contents)
}

fn read_plan(source: cli.File) -> Plan {
  file = read_text_file(source.path())
  plan.parse(file) catch e {
    fail Failure.bad_input("{source.text()}: line {e.line_number}: {e.mistake.message}")
  }
}

fn read_log(source: cli.File, floor_plan: Plan) -> ZoneLog {
  zone_log.parse(read_text_file(source.path()), floor_plan)
}
