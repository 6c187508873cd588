// Finds one file that's named for two outputs. Only the disk can tell, since two spellings can lead
// to one file, and it can only compare files that exist. So the trial compares the old files at
// once, but a new one has to be made first, either just for that or by the save itself.
part of output

pub data SameFile { first: Part, second: Part }

// Returns the first two outputs that are one file, of those that exist.
fn find_same_file(outputs: [Output]) -> SameFile? {
  for at, first in outputs {
    for second in outputs[at + 1..] {
      if (first.stat(), second.stat()) is (some(a), some(b)) and a.is_same_file(b) {
        return SameFile { first: first.part, second: second.part }
      }
    }
  }

  none
}

fn refuse_same_file(outputs: [Output]) {
  if find_same_file(outputs) is some(same) { fail same }
}

// Makes one of the new files, to see whether another appears with it, and removes it again.
fn make_and_compare(missing: Original, new_files: [Output]) {
  missing.file.attempt(() => save_after(missing.file, () => {}))
  refuse_same_file(new_files)
  missing.restore()
}

// `replace_files` compares the files as it makes them, which takes two syncs fewer than making one
// just for that. It's only too late if there's a third output, which could be gone by then.
fn can_compare_while_replacing(outputs: [Output]) -> Bool { outputs.size <= 2 }

fn Output.stat(self) -> io.Stat? { @attempt(() => io.stat(@path)) }
