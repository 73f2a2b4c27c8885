// Opens the --out folder, or makes it.
part of main

// A folder can be removed or renamed during a run, and its name given to another run's. So a run
// opens its folder once, as early as it can, and never goes back to the name.
type Destination { path: Path, existing: io.Folder? }

// This changes nothing on the disk. If the folder can't be used, `open_or_create` will say why.
fn Destination.new(path: Path) -> Destination {
  Destination { path, existing: io.Folder.open_to_edit(path) catch _ { none } }
}

fn Destination.open_or_create(take self) -> io.Folder {
  if take @existing is some(folder) { return folder }

  with_cause(() => io.Folder.open_or_create(@path)) catch e {
    // The limits refuse a path whose `..` can't be followed, since they can't tell where it leads.
    if (e.error.reason is :missing or e.is_refused_by_limits) and has_folder_before_dots(@path) {
      fail Failure.write_failed(
        "the film is incomplete: \"{@path}\": the folder before `..` has to exist"
      )
    }

    fail e.error
  }
}

fn has_folder_before_dots(path: Path) -> Bool {
  text = path.display()
  names = text.split('/').filter(name => name is not "" | ".")
  names.find_where(name => name != "..") is some(first) and names[first..].has("..")
}
