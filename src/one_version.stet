// Makes sure that what's read from a file comes from one version of it, though another program may
// save over it at any moment.
import file_details
import io

// One save can change the old file's status three times: it's linked to a backup, replaced and
// removed.
const max_readings = 4

pub data Changed {}

// Ends as `read` does, unless the file changes meanwhile. `read` may be called again, and has to
// start afresh.
pub fn read_file<T: Owned, E>(file: io.File, read: fn() -> T fails E) -> T {
  first = file.stat()

  // A pipe has no versions, and its time changes as it's written.
  if first.kind is not :file { return read() }

  // A save can keep the size and put the time back, and then only the time of the last status
  // change shows it. But a rename moves that too, so if nothing else has changed, the file is read
  // again.
  for _ in 0..max_readings {
    answer = unless_changed(() => (file.stat(), file_details.metadata_of(file).changed), read)
    if take answer is some(whole) { return whole }
    if file.stat() != first { break }
  }

  fail Changed {}
}

// The same, for standard input that `io.open_stdin` can't open. That may still be a file, if it has
// been partly read or is open for writing too. It can't be read again, so only its size and time
// count.
pub fn read_stdin<T: Owned, E>(read: fn() -> T fails E) -> T {
  unless_changed(stdin_file, read) else fail Changed {}
}

// Returns none for a stream, and where the system won't say what standard input is, since it can
// still be read there.
fn stdin_file() -> io.Stat? {
  found = io.stat("/dev/stdin") catch _ { none }
  if found is some(stat) and stat.kind is :file { stat } else { none }
}

// Returns none if `look` gives one answer before `read` and another after it. Unlike
// `io.File.fail_if_changed`, it looks after a failure too, since a mix of two versions can have a
// mistake that neither has.
fn unless_changed<S: Equal + Owned, T: Owned, E>(
  look: fn() -> S fails io.Error,
  read: fn() -> T fails E,
) -> T? {
  before = look()
  answer = read() catch e {
    if look() == before { fail e }
    return none
  }

  if look() == before { answer } else { none }
}
