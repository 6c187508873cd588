// Says which output couldn't be written, and why.
part of output

pub data Unwritable { part: Part, problem: Text }

// An io.Error's path is only for show, so this records which output it was about.
fn Output.attempt<T, E>(self, action: fn() -> T fails E | io.Error) -> T {
  action() catch io.Error(error) { fail Unwritable { part: @part, problem: @describe(error) } }
}

// The library's reason for refusing /dev/fd/3 or higher can be a false one.
fn Output.describe(self, error: io.Error) -> Text {
  is_extra_descriptor = @descriptor() is some(number) and number >= first_extra_descriptor
  if not is_extra_descriptor { return "{error}" }

  stat = (io.stat(@path) catch _ { none }) else return "{error}"
  may_write = FileInfo.check_access(@path, :write) is :done
  match stat.kind {
    :file if stat.size > 0 and may_write and error.reason == :denied =>
      "\"{@path.display()}\": the file isn't empty, but /dev/stdout can collect several runs"
    // The user didn't open it, so the runtime took its number for one of its own.
    :unknown => "{io.error(@path, :missing)}"
    else => "{error}"
  }
}
