// Writes up to three outputs, so that a failure leaves their files as they were, and a signal
// leaves them all old or all new. Signals are held whenever there's a draft or a half-made change.
import file_changes
import file_details
import io
import system
import unix { FileControl, FileInfo }
import ./signals

part output/refusal, output/replacing, output/trial

pub table Part | noun: Str {
  puzzle       | "picture"
  answer       | "picture"
  steps        | "steps"
}

pub data Output { part: Part, path: Path, contents: Text }

pub data SameFile { first: Part, second: Part }

// Returns the number of the descriptor that the output's name spells, as /dev/fd/3 does.
fn Output.descriptor(self) -> Int? {
  name = @path.display()
  if name == "/dev/stdout" { stdout } else { name.strip_prefix("/dev/fd/")?.to_int() }
}

const stdout = 1
const first_extra_descriptor = 3

// Fails if it can already be seen that these outputs can't be written. It leaves no file changed,
// and opens no pipe.
pub fn check(outputs: [Output]) {
  (_, files) = rehearse(outputs)
  compare_new_files(files)
}

// What's sent to a stream can't be taken back. So every output is tried before anything is sent,
// and no file is replaced until everything has been.
pub fn write_together(outputs: [Output]) {
  require outputs.size <= 3

  (streams, files) = rehearse(outputs)

  // `replace_files` finds a new file that's named twice, but by then a third output could be gone.
  if outputs.size == 3 { compare_new_files(files) }

  for stream in streams { stream.attempt(() => send(stream)) }

  // A rename can be refused even now, as it is for a file that's mounted by itself.
  originals = files.map(file => Original.of(file))
  signals.hold(() => restore_on_failure(originals, () => replace_files(files)))

  // The files are all new by now, so a signal needn't wait for these syncs.
  restore_on_failure(originals, () => sync_folders(files))
}

fn restore_on_failure<E>(originals: [Original], change: fn() fails E | Unwritable) {
  change() catch e {
    signals.hold(() => {
      for original in originals { original.file.attempt(() => original.restore()) }
    })

    fail e
  }
}

// Tries each output, and returns those that are streams and those that are files.
fn rehearse(outputs: [Output]) -> (List<Output>, List<Output>) {
  shared = shared_file(outputs)
  var streams = List<Output>(), files = List<Output>()
  for output in outputs {
    match output.attempt(() => signals.hold(() => output.try_writing())) {
      :stream => streams.push(output)
      :file => files.push(output)
    }

    // This comes after the first name's trial, so that a folder named twice is called a folder.
    if shared is some(same) and same.first == output.part { fail same }
  }

  (streams, files)
}

fn Output.stat(self) -> io.Stat? { @attempt(() => io.stat(@path)) }

// Returns the first two outputs that are one file, of those that exist.
fn shared_file(outputs: [Output]) -> SameFile? {
  for at, first in outputs {
    for second in outputs[at + 1..] {
      if (first.stat(), second.stat()) is (some(a), some(b)) and a.is_same_file(b) {
        return SameFile { first: first.part, second: second.part }
      }
    }
  }

  none
}

// Makes each new file that has another after it, to see whether they're one, and removes it again.
fn compare_new_files(files: [Output]) {
  new_files = files.filter(file => file.stat() is none)
  for at in 0..new_files.size - 1 {
    file = new_files[at]
    original = Original { file, contents: :missing }
    signals.hold(() => restore_on_failure([original], () => file.attempt(() => {
      save_after(file, () => {})
      if shared_file(new_files) is some(same) { fail same }
      original.restore()
    })))
  }
}

fn send(stream: Output) {
  // save_or_print would end the program without a word if standard output had lost its reader.
  if stream.descriptor() == stdout {
    io.write_stdout(stream.contents)
  } else {
    io.save_or_print(stream.path, add => add(stream.contents))
  }
}
