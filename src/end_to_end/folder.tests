// The `--out` folder: `--replace`, links, a disk that fails, and other runs.
import file_details
import io
import sim
import system
import server/scenarios {
  CommandResult, check_concurrent, main_host, read_file, read_file_bytes, run_command,
  set_disk_fault, start_command, write_file,
}
import ../main { frames_in, has_frames, printed, refusal, render, with_tool }
import ../samples { one_visit, two_zones_text }
import ./bays { cart_visit, film_bays }

fn make_link(target: Path, at: Path) {
  main_host().run_function(() => file_details.make_symlink(target, at) catch e { panic("{e}") })
}

fn set_mode(path: Path, mode: Int) {
  main_host().run_function(() => file_details.chmod(path, mode) catch e { panic("{e}") })
}

test "an earlier film is kept, unless it's to be replaced" with scenarios {
  with_tool(() => {
    expect render("log -o film").exit_code == 0
    earlier = frames_in("film")
    expect render("log -o film --fps 1") == refusal(has_frames)
    expect render("missing -o film --replace").exit_code == 2
    expect frames_in("film") == earlier

    others = ["notes.txt", "frame_1.ppm", "000001", "frame_000001.ppm.bak"]
    for name in others { write_file("film/{name}", "mine") }
    expect render("log -o film --to 1100 --replace").exit_code == 0
    expect frames_in("film") == earlier[..2]
    expect read_file_bytes("film/frame_000006.ppm") is none
    for name in others { expect read_file("film/{name}") == "mine" }
  })
}

test "after --replace, a folder has the new frames, its other files and nothing else"
    with scenarios {
  with_tool(() => {
    write_file("film/frame_000099.ppm", "an earlier film\n")
    write_file("film/notes.txt", "mine\n")
    expect film_bays(cart_visit, "--replace")
      == printed(["16 frames of 480x112 pixels, 161.3 kB each"])

    names = main_host().run_function(() => io.list_names("film") catch e { panic("{e}") })
    expect names == List.filled_by(16, frame => "frame_{frame.zero_pad(6)}.ppm") + ["notes.txt"]
    expect read_file("film/notes.txt") == "mine\n"
  })
}

test "a film is replaced even if nobody reads the summary" with scenarios {
  with_tool(() => {
    expect render("log -o film").exit_code == 0
    earlier = frames_in("film")

    process = start_command("plan log -o film --scale 8 --fade 3 --replace")
    process.close_output()
    expect process.wait_for_exit(10s) == 0
    expect frames_in("film") == earlier
  })
}

test "a log with a frame's name isn't replaced" with scenarios {
  with_tool(() => {
    expect render("log -o film").exit_code == 0
    write_file("film/frame_000003.ppm", one_visit)
    earlier = frames_in("film")
    result = render("film/frame_000003.ppm -o film --replace")
    expect read_file_bytes("film/frame_000003.ppm") == copy one_visit.bytes
    expect result == refusal("--replace would remove the plan or the log, which has a frame's name")
    expect frames_in("film") == earlier
  })
}

test "a run never changes its plan or its log, wherever they are and however they're named"
    with scenarios {
  is_plan = each(true, false)
  name = each("input", "frame_000000.ppm", "frame_000009.ppm")
  input = each("film/{name}", "./film/../film/{name}", "other/{name}", "shortcut")
  folder = each("film", "other")
  option = each("", "--replace")
  with_tool(() => {
    text = if is_plan { two_zones_text } else { one_visit }
    write_file("film/{name}", text)
    make_link("film", "other")
    make_link(system.any_path("film/{name}"), "shortcut")
    files = if is_plan { "{input} log" } else { "plan {input}" }
    result = run_command("{files} -o {folder} --scale 8 --to 1000 {option}")
    expect read_file_bytes("film/{name}") == copy text.bytes
    expect result.exit_code == if name == "input" { 0 } else { 2 }
  })
}

test "an old frame that's a link is replaced, and what it led to is kept" with scenarios {
  with_tool(() => {
    write_file("film/notes.txt", "mine")
    make_link(each("../log", "notes.txt", "nowhere"), "film/frame_000000.ppm")
    expect render("log -o film --replace").exit_code == 0
    expect read_file("log") == one_visit and read_file("film/notes.txt") == "mine"
    expect frames_in("film").size == 7
  })
}

test "a folder is the same with a dot or a slash after its name" with scenarios {
  folder = each("film/.", "film/./.", "film/", "film/./", "./film//.")
  with_tool(() => {
    if each(false, true) { write_file("film/notes.txt", "mine") }
    expect render("log -o {folder}") == render("log -o usual")
    expect frames_in("film") == frames_in("usual")
    expect render("log -o {folder}") == render("log -o usual")
    expect render("log -o {folder} --replace --to 1100")
      == render("log -o usual --replace --to 1100")
    expect frames_in("film") == frames_in("usual")
  })
}

test "a full disk is an error" with scenarios {
  with_tool(() => {
    set_disk_fault(:full)
    result = render("log -o film")
    expect result.exit_code == 3
    expect result.stderr.starts_with("zone-film: the film is incomplete: ")
  })
}

test "a folder that may not be changed isn't blamed on the one before `..`" with scenarios {
  with_tool(() => {
    write_file("shut/notes.txt", "mine")
    set_mode("shut", 0o555)
    expect render("log -o shut/../shut/film") == CommandResult {
      exit_code: 3,
      stderr: "zone-film: the film is incomplete: \"shut/../shut/film\": access is denied\n",
    }
  })
}

test "an input that its user may not read isn't blamed on a link" with scenarios {
  input = each("film/logs/today", "film/shortcut")
  with_tool(() => {
    write_file("film/logs/today", one_visit)
    make_link("logs/today", "film/shortcut")
    set_mode(each("film/logs/today", "film/logs"), 0)
    expect render("{input} -o film") == refusal("\"{input}\": access is denied")
  })
}

test "two runs at once don't mix their frames" with scenarios {
  command = "plan log -o film --scale 8 {each("", "--replace")}"
  with_tool(() => check_concurrent("{command} --to 1100", "{command} --from 1200 --to 1200"))
}

fn rename_or_remove_film(is_renamed: Bool) {
  if is_renamed { io.rename("film", "old") } else { io.remove_tree("film") }
}

test "whenever a run's folder is taken away, it leaves the next one of that name alone"
    with scenarios {
  is_renamed = each(false, true)
  (was_there, option) = each((false, ""), (true, ""), (true, "--replace"))
  operation = each(2..=50)  // A run hasn't begun until after its first.
  with_tool(() => {
    expect render("log -o first --to 1100").exit_code == 0
    expect render("log -o second --from 1200 --to 1200").exit_code == 0
    if was_there { write_file("film/notes.txt", "mine") }
    if option == "--replace" { write_file("film/frame_000000.ppm", "an earlier film") }

    (first, pause) = sim.pause_at_file_operation(
      operation,
      1m,
      () => render("log -o film --to 1100 {option}"),
      _ => {
        // A run that has only just made its folder can't tell whether it then opens that one.
        saved = frames_in("film")
        if not was_there and saved.is_empty() { return none }

        main_host().run_function(() => rename_or_remove_film(is_renamed) catch e { panic("{e}") })
        expect render("log -o film --from 1200 --to 1200").exit_code == 0
        some(saved)
      },
    )

    if operation == 50 { expect pause is none }  // So no operation was left out.
    some(some(saved)) = pause else return

    expect frames_in("film") == frames_in("second")
    expect first.exit_code == if is_renamed or saved == frames_in("first") { 0 } else { 3 }
    if is_renamed { expect frames_in("old") == frames_in("first") }
  })
}
