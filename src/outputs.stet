// Prints a command's output, or saves it so that a failure or a signal leaves no unfinished file.
import file_changes
import file_details
import io
import sockets
import tasks
import ./comparison { Comparison }
import ./container
import ./listing { Listing }
import ./tree { Damaged, Encoded }

// A write or a sync that's under way has to end first, and a memory card is slow. A second Ctrl-C
// doesn't wait.
const time_to_clean_up = 1m

// What a command writes. All but the last are turned into bytes a piece at a time.
pub type Contents = compressed(Encoded) | listing(Listing) | changes(Comparison) | bytes(List<u8>)

// A scan with no points would have replaced a file that has something in it.
pub data EmptyScan {}

// Prints if there's no path.
pub fn write(output: Path?, take contents: Contents) {
  path = output else return print(contents)
  if contents.is_empty_scan() {
    save_empty_scan(path, contents.into_bytes())
  } else {
    save(path, Target.at(path), contents)
  }
}

fn Contents.is_empty_scan(self) -> Bool {
  match self {
    :compressed(scan) => scan.header.point_count == 0
    :listing(listing) => listing.is_empty_scan()
    :changes(_) | :bytes(_) => false
  }
}

fn Contents.write<E>(edit self, add: fn([u8]) fails E) fails E | Damaged {
  match edit self {
    :compressed(scan) => container.write(scan, add)
    :listing(listing) => listing.write(add)
    :changes(compared) => compared.write_listing(add)
    :bytes(bytes) => add(bytes)
  }
}

// Even a listing with no lines has to be written, since that's what finds out a forged file.
fn Contents.into_bytes(take self) -> List<u8> fails Damaged {
  var bytes = List<u8>()
  @write(piece => bytes.extend(piece))
  bytes
}

// What an output's path leads to. A missing file counts as one of no bytes, and a stream is
// anything else, such as a pipe or a device.
type Target = file(size: Int) | linked_file(size: Int) | stream

fn Target.at(path: Path) -> Target {
  found = io.stat(path)
  if found is some(stat) and stat.kind is not :file { return :stream }
  size = found?.size else 0

  // The way that a link is saved suits any file, so a name that can't be examined counts as one.
  name = file_details.metadata(path, follow: false) catch io.Error(_) { return :linked_file(size) }
  if name is none or name?.kind == :file { :file(size) } else { :linked_file(size) }
}

fn save(path: Path, target: Target, take contents: Contents) {
  // A stream has nothing to clean up, and a write that it blocks wouldn't see a signal.
  if target is :stream { return io.save_or_print(path, add => contents.write(add)) }

  cancel_at_signal(() => {
    if target is :file(_) and edit contents is :listing(listing) {
      // Only a Writer can write while the other cores work, but it's just for a plain file.
      file_changes.save_by_writer(path, (edit writer) => {
        listing.write_ahead(text => writer.add(text), () => fail_if_canceled(path))
      })
    } else {
      io.save_or_print(path, add => contents.write(piece => {
        add(piece)
        fail_if_canceled(path)
      }))
    }
  })
}

// A scan with no points is often what a failed pipe leaves, so it never replaces anything.
fn save_empty_scan(path: Path, bytes: [u8]) {
  target = Target.at(path)
  match target {
    :stream => return save(path, target, :bytes(bytes))
    :file(size) | :linked_file(size) => if size > 0 { fail EmptyScan {} }
  }

  // An update notices if another run fills the file while this one is writing.
  cancel_at_signal(() => io.update(path, earlier => {
    if earlier is some(contents) and not contents.is_empty() { fail EmptyScan {} }
    copy bytes
  })) catch io.Error { reason: :denied | :invalid, .. } {
    // A name such as /dev/stdout can be written, but not updated.
    save(path, target, :bytes(bytes))
  }
}

// A save goes to a hidden file first, which it removes if it's canceled. The program still ends by
// the signal.
fn cancel_at_signal<E>(work: fn() fails E) fails E {
  (_, received) = sockets.until_signal([:int, :term, :hup], time_to_clean_up, work)
  if received is some(signal) { Signals.exit_with_signal(signal) }
}

// A signal is only noticed at a wait, and writing to a file isn't one.
fn fail_if_canceled(path: Path) {
  if not tasks.yield_now() { fail io.error(path, :canceled) }
}

data OutputLost {}

fn print(take contents: Contents) {
  // This fails, and says why, if any output was lost.
  io.with_stdout(add => {
    if edit contents is :listing(listing) {
      listing.write_ahead(text => print_now(text), () => {}) catch OutputLost(_) {}
    } else {
      contents.write(add)
    }
  })
}

// Unlike `with_stdout`'s own function, this can write while the other cores work.
fn print_now(text: [u8]) {
  Stdout.write(text)
  if Stdout.flush() is :failed(reason) and reason is not :busy { fail OutputLost {} }
}
