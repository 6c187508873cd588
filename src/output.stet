// Writes one picture or a pair, so that a failure leaves their files as they were.
import file_changes
import file_details
import io

pub data Output { path: Path, contents: Text }

pub type SameFile {}

// Abandons a write that was begun only to see whether it works.
type Rehearsed {}

// What's sent to a stream can't be taken back. So every output is tried before anything is sent,
// and no file is replaced until everything has been.
pub fn write_together(outputs: [Output]) {
  require outputs.size <= 2

  was_one_file = share_a_file(outputs)
  var streams = List<Output>(), files = List<Output>()
  for output in outputs {
    check_opens(output.path)
    if rehearse_save(output) { files.push(output) } else { streams.push(output) }

    // This comes after the first output's trial, so that a folder named twice is called a folder.
    if was_one_file { fail SameFile {} }
  }

  for stream in streams { send(stream) }

  // A rename can be refused even now, as it is for a file that's mounted by itself.
  originals = files.map(file => contents_of(file.path))
  replace_files(files) catch e {
    for at, file in files { restore(file.path, originals[at]) }
    fail e
  }
}

fn share_a_file(outputs: [Output]) -> Bool {
  outputs.size == 2
    and outputs.filter_map(output => io.stat(output.path)) is [first, second]
    and first.is_same_file(second)
}

// Fails as a write to this path would. A pipe isn't tried, since closing it would end its reader's
// input.
fn check_opens(path: Path) {
  kind = io.stat(path)?.kind catch _ { none }  // The write below explains this failure better.
  if kind == :pipe { return }

  io.save_or_print(path, _ => { fail Rehearsed {} }) catch Rehearsed(_) {}
}

// Takes a save as far as it can go without replacing the file. Returns false for a stream: a pipe,
// a device or an open descriptor, which can be opened but not replaced.
fn rehearse_save(output: Output) -> Bool {
  {
    _ = file_details.resolve_link(output.path)  // This quietly refuses a link to a descriptor.
    save_after(output, () => { fail Rehearsed {} }) catch Rehearsed(_) {}
  } catch io.Error { reason: :denied | :invalid | :not_file, .. } {
    return false
  }

  true
}

// Writes a draft beside the file, calls `prerequisite`, and replaces the file if that succeeds.
fn save_after<E>(file: Output, prerequisite: fn() fails E | io.Error) {
  file_changes.save_by_writer(file.path, draft => {
    draft.add(file.contents)
    draft.sync()
    prerequisite()
  })
}

fn send(stream: Output) {
  // save_or_print would end the program without a word if standard output had lost its reader.
  if stream.path.display() is "/dev/stdout" | "/dev/fd/1" {
    io.write_stdout(stream.contents)
  } else {
    io.save_or_print(stream.path, add => add(stream.contents))
  }
}

// Every draft is on the disk before the first of them replaces its file.
fn replace_files(files: [Output]) fails io.Error | SameFile {
  [file, ..] = files else return
  save_after(file, () => {
    replace_files(files[1..])

    // A new file's names can't be compared until it exists.
    if share_a_file(files) { fail SameFile {} }
  })
}

type Contents = missing | unreadable | bytes(List<u8>)

fn contents_of(path: Path) -> Contents {
  Contents.bytes(io.read(path)) catch e {
    match e.reason {
      :missing => Contents.missing
      :denied => Contents.unreadable  // It may still be writable.
      else => fail e
    }
  }
}

fn restore(path: Path, original: Contents) {
  if contents_of(path) == original { return }

  match original {
    :missing => io.remove(file_details.resolve_link(path))  // A link stays, as it did in the save.
    :unreadable => {}
    :bytes(bytes) => io.save(path, bytes)
  }
}
