// Finds out whether one output can be written, without changing it or opening a pipe.
part of output

// A stream is a pipe, a device or an open descriptor, which can be opened but not replaced.
type Kind = file | stream

// Ends a write that was begun only to see whether it works.
type Abandoned {}

// Fails as a save of this output would, or else says what kind it is.
fn Output.try_writing(self) -> Kind {
  refuse_if_irreplaceable(@path)
  refuse_if_unopenable(@path)

  // It opens, so if it takes no draft, that's because it isn't a file.
  @write_and_discard_draft() catch io.Error { reason: :denied | :invalid | :not_file, .. } {
    return :stream
  }

  :file
}

// Fails for a file that may be written but not replaced, such as a colleague's in a folder of mode
// 1777. That depends on privileges as well as owners, so this asks the system. Removing the name as
// a folder can't work on a file, but it's first put to the same test as a rename over it.
fn refuse_if_irreplaceable(path: Path) {
  if named_kind(path) != :file { return }

  file = file_details.resolve_link(path)
  (some(name), :ok(folder)) = (file.name(), FileInfo.open_parent(file, :manage)) else return

  // Other failures are left to the rest of the trial. EACCES may only be a sandbox's ban on rmdir.
  if FileControl.remove_folder_in(folder, name.bytes) is :failed(:denied)
      and FileInfo.take_cause(:denied)?.name() == "EPERM" {
    _ = io.open_to_write(file, create: false, durable: false)  // There may be a plainer reason.
    note = "it's writable, but its replacement couldn't be created in the same folder"
    fail io.Error { path: "{file} ({note})", reason: :denied }
  }
}

// Fails as a write to this path would. A pipe isn't opened, since closing it would end its
// reader's input.
fn refuse_if_unopenable(path: Path) {
  kind = io.stat(path)?.kind catch _ { none }  // The write below explains this failure better.
  if kind != :pipe {
    io.save_or_print(path, _ => { fail Abandoned {} }) catch Abandoned(_) {}
  } else if named_kind(path) == :pipe and FileInfo.check_access(path, :write) is :failed(reason) {
    fail io.error(path, reason)
  }
}

// What the name leads to, or none if it can't be followed. A descriptor counts as just a link,
// since the permissions of what it leads to needn't apply.
fn named_kind(path: Path) -> system.FileKind? {
  file_details.metadata(file_details.resolve_link(path), follow: false)?.kind catch _ { none }
}

// Takes a save as far as it can go without replacing the file.
fn Output.write_and_discard_draft(self) {
  _ = file_details.resolve_link(@path)  // This quietly refuses a link to a descriptor.
  save_after(self, () => { fail Abandoned {} }) catch Abandoned(_) {}
}
