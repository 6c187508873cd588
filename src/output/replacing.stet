// Replaces files, and puts back what they held.
part of output

// Writes a draft beside the file, calls `prerequisite`, and replaces the file if that succeeds.
// It doesn't sync the folder.
fn save_after<E>(file: Output, prerequisite: fn() fails E | io.Error) {
  file_changes.save_by_writer(file.path, durable: false, draft => {
    draft.add(file.contents)
    draft.sync()
    prerequisite()
  })
}

// Every draft is on the disk before the first of them replaces its file.
fn replace_files(files: [Output]) fails Unwritable | SameFile {
  [file, ..] = files else return
  file.attempt(() => save_after(file, () => {
    replace_files(files[1..])
    refuse_same_file(files)  // The later files all exist by now.
  }))
}

fn sync_folders(files: [Output]) {
  for file in files {
    file.attempt(() => io.sync_parent(file_details.resolve_link(file.path)))
  }
}

// What a file held before the save.
type Original { file: read Output, contents: Contents }

type Contents = missing | unreadable | bytes(List<u8>)

fn Original.of(file: Output) -> Original {
  Original { file, contents: file.attempt(() => contents_of(file.path)) }
}

fn Original.restore(self) {
  path = @file.path
  @file.attempt(() => {
    if contents_of(path) == @contents { return }

    match @contents {
      :missing => io.remove(file_details.resolve_link(path))  // A link stays, as in the save.
      :unreadable => {}
      :bytes(bytes) => io.save(path, bytes)
    }
  })
}

fn contents_of(path: Path) -> Contents {
  Contents.bytes(io.read(path)) catch e {
    match e.reason {
      :missing => Contents.missing
      :denied => Contents.unreadable  // It may still be writable.
      else => fail e
    }
  }
}
