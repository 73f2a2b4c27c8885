// Saves a film's frames, in place of any earlier ones.
part of main

fn write_film(
  edit film: Film,
  painter: Painter,
  take destination: Destination,
  options: Options,
  jam_line: Text?,
) {
  // A film that's missing a frame is never passed off as whole.
  claim if succeeds {
    io.Folder.save never failed and io.Folder.save.calls.size == max(old film.frame_count, 0)
  }

  // Each file in turn gets the next frame's name, and the picture of that frame's scene.
  claim before io.Folder.save(_, name, bytes, _, _) {
    last Film.scene(_, frame) returned scene
      and frame == io.Folder.save.calls.size
      and name == frame_name(frame)
      and last Painter.draw(_, drawn) returned picture
      and drawn == scene
      and bytes == picture.ppm()
  }

  // The old frames are dealt with first, and as the options ask.
  claim before io.Folder.save(into, _, _, _, _) { clear_old_frames(into, options) returned _ }
  claim if not options.replace { io.Folder.remove never called }

  // One folder is opened, and nothing is changed by way of a path.
  claim Destination.open_or_create.calls.size == 1
  claim before io.Folder.save(into, _, _, _, _) { Destination.open_or_create returned into }
  claim before io.Folder.remove(from, _, _) { Destination.open_or_create returned from }
  claim before io.Folder.open_or_create(path) { path == old destination.path }

  // List only std's calls here. A helper of ours would be let off with all that it does.
  claim never uses files except [
    files.read,
    io.Folder.open_or_create,
    io.Folder.lock,
    io.Folder.remove,
    io.Folder.save,
  ]

  folder = destination.open_or_create()
  _lock = folder.lock()  // Two runs at once would mix their frames.
  clear_old_frames(folder, options)

  // This comes first, so that there's time to stop a film that would fill the disk. The film is
  // still wanted if nobody can read it, as after `| head`.
  heading = jam_line.map(line => "{line}\n") else ""
  io.write_stdout("{heading}{messages.summary(film, painter)}\n") catch e {
    Log.line("zone-film: the summary wasn't printed: {e}")
  }

  for frame in 0..film.frame_count {
    // A frame can be made again, so it isn't worth waiting for the disk.
    ppm = painter.draw(film.scene(frame)).ppm()
    folder.save(frame_name(frame), ppm, durable: false)
  }
}

// The frames left from a longer film would play on as if they were part of this one.
fn clear_old_frames(folder: io.Folder, options: Options) {
  claim if not options.replace { io.Folder.remove never called }

  // Without --replace, a folder is only accepted if it has no frame that could be overwritten.
  claim if succeeds and not options.replace {
    last io.Folder.list(listed, below) returned entries
      and identical(listed, folder)
      and below == ""
      and not entries.any(entry => is_frame_name(entry.name))
  }

  frames = folder.list().filter(entry => is_frame_name(entry.name))
  if frames.is_empty() { return }
  if not options.replace {
    fail Failure.bad_input("the folder already has frames: choose another, or add --replace")
  }

  for input in [options.plan.path(), options.log.path()] {
    if io.stat(input) is some(stat) and frames.any(frame => frame.stat.is_same_file(stat)) {
      fail Failure.bad_input("--replace would remove the plan or the log, which has a frame's name")
    }
  }

  for frame in frames { folder.remove(frame.name, durable: false) }
}
