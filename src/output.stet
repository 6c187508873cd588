// Writes up to three outputs, so that a failure leaves their files as they were, and a signal
// leaves them all old or all new. Signals are held whenever there's a draft or a half-made change.
import file_changes
import file_details
import io
import system
import unix { FileControl, FileInfo }
import ./signals

part output/refusal, output/replacing

pub table Part | noun: Str {
  puzzle       | "picture"
  answer       | "picture"
  steps        | "steps"
}

pub data Output { part: Part, path: Path, contents: Text }

pub data SameFile { first: Part, second: Part }

// Returns the number of the descriptor that the output's name spells, as /dev/fd/3 does.
fn Output.descriptor(self) -> Int? {
  name = @path.display()
  if name == "/dev/stdout" { stdout } else { name.strip_prefix("/dev/fd/")?.to_int() }
}

const stdout = 1
const first_extra_descriptor = 3

// Abandons a write that was begun only to see whether it works.
type Rehearsed {}

// Fails if it can already be seen that these outputs can't be written. It leaves no file changed,
// and opens no pipe.
pub fn check(outputs: [Output]) {
  (_, files) = rehearse(outputs)
  compare_new_files(files)
}

// What's sent to a stream can't be taken back. So every output is tried before anything is sent,
// and no file is replaced until everything has been.
pub fn write_together(outputs: [Output]) {
  require outputs.size <= 3

  (streams, files) = rehearse(outputs)

  // `replace_files` finds a new file that's named twice, but by then a third output could be gone.
  if outputs.size == 3 { compare_new_files(files) }

  for stream in streams { stream.attempt(() => send(stream)) }

  // A rename can be refused even now, as it is for a file that's mounted by itself.
  originals = files.map(file => Original.of(file))
  signals.hold(() => restore_on_failure(originals, () => replace_files(files)))

  // The files are all new by now, so a signal needn't wait for these syncs.
  restore_on_failure(originals, () => sync_folders(files))
}

fn restore_on_failure<E>(originals: [Original], change: fn() fails E | Unwritable) {
  change() catch e {
    signals.hold(() => {
      for original in originals { original.file.attempt(() => original.restore()) }
    })

    fail e
  }
}

// Tries each output, and returns those that are streams and those that are files.
fn rehearse(outputs: [Output]) -> (List<Output>, List<Output>) {
  shared = shared_file(outputs)
  var streams = List<Output>(), files = List<Output>()
  for output in outputs {
    output.attempt(() => signals.hold(() => {
      check_replaceable(output.path)
      check_opens(output.path)
      if rehearse_save(output) { files.push(output) } else { streams.push(output) }
    }))

    // This comes after the first name's trial, so that a folder named twice is called a folder.
    if shared is some(same) and same.first == output.part { fail same }
  }

  (streams, files)
}

fn Output.stat(self) -> io.Stat? { @attempt(() => io.stat(@path)) }

// Returns the first two outputs that are one file, of those that exist.
fn shared_file(outputs: [Output]) -> SameFile? {
  for at, first in outputs {
    for second in outputs[at + 1..] {
      if (first.stat(), second.stat()) is (some(a), some(b)) and a.is_same_file(b) {
        return SameFile { first: first.part, second: second.part }
      }
    }
  }

  none
}

// Makes each new file that has another after it, to see whether they're one, and removes it again.
fn compare_new_files(files: [Output]) {
  new_files = files.filter(file => file.stat() is none)
  for at in 0..new_files.size - 1 {
    file = new_files[at]
    original = Original { file, contents: :missing }
    signals.hold(() => restore_on_failure([original], () => file.attempt(() => {
      save_after(file, () => {})
      if shared_file(new_files) is some(same) { fail same }
      original.restore()
    })))
  }
}

// Fails for a file that may be written but not replaced, such as a colleague's in a folder of mode
// 1777. That depends on privileges as well as owners, so this asks the system. Removing the name as
// a folder can't work on a file, but it's first put to the same test as a rename over it.
fn check_replaceable(path: Path) {
  if named_kind(path) != :file { return }

  file = file_details.resolve_link(path)
  (some(name), :ok(folder)) = (file.name(), FileInfo.open_parent(file, :manage)) else return

  // Other failures are left to the rest of the trial. EACCES may only be a sandbox's ban on rmdir.
  if FileControl.remove_folder_in(folder, name.bytes) is :failed(:denied)
      and FileInfo.take_cause(:denied)?.name() == "EPERM" {
    _ = io.open_to_write(file, create: false, durable: false)  // There may be a plainer reason.
    note = "it's writable, but its replacement couldn't be created in the same folder"
    fail io.Error { path: "{file} ({note})", reason: :denied }
  }
}

// Fails as a write to this path would. A pipe isn't opened, since closing it would end its
// reader's input.
fn check_opens(path: Path) {
  kind = io.stat(path)?.kind catch _ { none }  // The write below explains this failure better.
  if kind != :pipe {
    io.save_or_print(path, _ => { fail Rehearsed {} }) catch Rehearsed(_) {}
  } else if named_kind(path) == :pipe and FileInfo.check_access(path, :write) is :failed(reason) {
    fail io.error(path, reason)
  }
}

// What the name leads to, or none if it can't be followed. A descriptor counts as just a link,
// since the permissions of what it leads to needn't apply.
fn named_kind(path: Path) -> system.FileKind? {
  file_details.metadata(file_details.resolve_link(path), follow: false)?.kind catch _ { none }
}

// Takes a save as far as it can go without replacing the file. Returns false for a stream: a pipe,
// a device or an open descriptor, which can be opened but not replaced.
fn rehearse_save(output: Output) -> Bool {
  {
    _ = file_details.resolve_link(output.path)  // This quietly refuses a link to a descriptor.
    save_after(output, () => { fail Rehearsed {} }) catch Rehearsed(_) {}
  } catch io.Error { reason: :denied | :invalid | :not_file, .. } {
    return false
  }

  true
}

fn send(stream: Output) {
  // save_or_print would end the program without a word if standard output had lost its reader.
  if stream.descriptor() == stdout {
    io.write_stdout(stream.contents)
  } else {
    io.save_or_print(stream.path, add => add(stream.contents))
  }
}
