// Makes sure that what's read from a file comes from one version of it, though another program may
// save over it at any moment.
import io

pub data Changed {}

// Ends as `read` does, unless the file changes meanwhile.
pub fn read_file<T: Owned, E>(file: io.File, read: fn() -> T fails E) -> T {
  // A pipe has no versions, and its time changes as it's written.
  if file.stat().kind is not :file { return read() }
  unless_changed(() => file.stat(), read) else fail Changed {}
}

// The same, for standard input that `io.open_stdin` can't open. That may still be a file, if it has
// been partly read or is open for writing too.
pub fn read_stdin<T: Owned, E>(read: fn() -> T fails E) -> T {
  unless_changed(stdin_file, read) else fail Changed {}
}

// Returns none for a stream, and where the system won't say what standard input is, since it can
// still be read there.
fn stdin_file() -> io.Stat? {
  found = io.stat("/dev/stdin") catch _ { none }
  if found is some(stat) and stat.kind is :file { stat } else { none }
}

// Returns none if `look` gives one answer before `read` and another after it. Unlike
// `io.File.fail_if_changed`, it looks after a failure too, since a mix of two versions can have a
// mistake that neither has.
fn unless_changed<S: Equal + Owned, T: Owned, E>(
  look: fn() -> S fails io.Error,
  read: fn() -> T fails E,
) -> T? {
  before = look()
  answer = read() catch e {
    if look() == before { fail e }
    return none
  }

  if look() == before { answer } else { none }
}
