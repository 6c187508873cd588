// Saves outputs together, so that a failure leaves their files as they were, and a signal leaves
// them all old or all new. This file has the stages, and its parts do their work.
//
// Signals are held whenever there's a draft or a half-made change, and only this file holds them.
import file_changes
import file_details
import io
import system
import unix { FileControl, FileInfo }
import ./signals

part output/refusal, output/replacing, output/same_file, output/trial

pub table Part | noun: Str {
  puzzle       | "picture"
  answer       | "picture"
  steps        | "steps"
}

pub data Destination { part: Part, path: Path }
pub data Output { part: Part, path: Path, contents: Text }

pub fn Destination.holding(self, take contents: Text) -> Output {
  Output { part: @part, path: @path, contents }
}

// Fails if it can already be seen that nothing could be saved to one of these. It leaves no file
// changed, and opens no pipe.
pub fn try_all(destinations: [Destination]) {
  // Their contents aren't known yet, so only the save finds out whether there's room.
  outputs = destinations.map(destination => destination.holding(""))
  compare_new_files(try_each(outputs).files)
}

pub fn save_all(outputs: [Output]) {
  // 1. Try every output, since what's sent to a stream can't be taken back.
  tried = try_each(outputs)
  if not can_compare_while_replacing(outputs) { compare_new_files(tried.files) }

  // 2. Send to the streams. A pipe can wait forever, so signals aren't held.
  for stream in tried.streams { stream.attempt(() => send(stream)) }

  // 3. Replace the files. That can be refused even now, as for one that's mounted by itself.
  originals = tried.files.map(file => Original.of(file))
  signals.hold(() => restore_on_failure(originals, () => replace_files(tried.files)))

  // 4. Sync their folders. The files are all new by now, so a signal needn't wait for that.
  restore_on_failure(originals, () => sync_folders(tried.files))
}

type Tried { streams: List<Output> = [], files: List<Output> = [] }

// Fails for the first output that can't be written, or that exists and is named again.
fn try_each(outputs: [Output]) -> Tried {
  named_twice = find_same_file(outputs)
  var tried = Tried {}
  for output in outputs {
    match output.attempt(() => signals.hold(() => output.try_writing())) {
      :stream => tried.streams.push(output)
      :file => tried.files.push(output)
    }

    // This comes after the first name's trial, so that a folder named twice is called a folder.
    if named_twice is some(same) and same.first == output.part { fail same }
  }

  tried
}

// Fails if two of the files that don't exist yet are one.
fn compare_new_files(files: [Output]) {
  new_files = files.filter(file => file.stat() is none)
  for at in 0..new_files.size - 1 {
    missing = Original { file: new_files[at], contents: :missing }
    signals.hold(() => restore_on_failure([missing], () => make_and_compare(missing, new_files)))
  }
}

fn restore_on_failure<E>(originals: [Original], change: fn() fails E | Unwritable) {
  change() catch e {
    signals.hold(() => {
      for original in originals { original.restore() }
    })

    fail e
  }
}

fn send(stream: Output) {
  // save_or_print would end the program without a word if standard output had lost its reader.
  if stream.descriptor() == stdout {
    io.write_stdout(stream.contents)
  } else {
    io.save_or_print(stream.path, add => add(stream.contents))
  }
}

const stdout = 1
const first_extra_descriptor = 3

// Returns the number of the descriptor that the output's name spells, as /dev/fd/3 does.
fn Output.descriptor(self) -> Int? {
  name = @path.display()
  if name == "/dev/stdout" { stdout } else { name.strip_prefix("/dev/fd/")?.to_int() }
}
