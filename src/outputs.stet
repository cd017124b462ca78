// Prints a command's output, or saves it so that a failure or a signal leaves no unfinished file.
import file_changes
import file_details
import io
import sockets
import tasks
import ./container
import ./listing { Listing }
import ./tree { Encoded }

// A write or a sync that's under way has to end first, and a memory card is slow. A second Ctrl-C
// doesn't wait.
const time_to_clean_up = 1m

// A scan with no points would have replaced a file that has something in it.
pub data EmptyScan {}

pub fn write_compressed(path: Path, scan: Encoded) {
  if scan.header.point_count > 0 { return save(path, add => container.write(scan, add)) }

  var bytes = List<u8>()
  container.write(scan, piece => bytes.extend(piece))
  save_empty_scan(path, bytes)
}

pub fn write_points(output: Path?, scan: Encoded) {
  var listing = Listing.of_points(scan)
  if output is some(path) and scan.header.point_count == 0 {
    // Listing it is what finds out a forged file.
    var text = List<u8>()
    listing.write(lines => text.extend(lines))
    return save_empty_scan(path, text)
  }

  write_listing(output, listing)
}

// A scan with no points is often what a failed pipe leaves, so it never replaces anything.
fn save_empty_scan(path: Path, bytes: [u8]) {
  if io.stat(path) is some(found) {
    if found.kind is not :file { return save(path, add => add(bytes)) }
    if found.size > 0 { fail EmptyScan {} }
  }

  // An update notices if another run fills the file while this one is writing.
  cancel_at_signal(() => io.update(path, earlier => {
    if earlier is some(contents) and not contents.is_empty() { fail EmptyScan {} }
    copy bytes
  })) catch io.Error { reason: :denied | :invalid, .. } {
    // A name such as /dev/stdout can be written, but not updated.
    save(path, add => add(bytes))
  }
}

// `save` can't write while other cores work, so a plain file and standard output each go another
// way.
pub fn write_listing(output: Path?, take listing: Listing) {
  path = output else return print_listing(edit listing)

  if not is_plain_or_missing(path) { return save(path, add => listing.write(add)) }
  cancel_at_signal(() => file_changes.save_by_writer(path, (edit writer) => {
    listing.write_ahead(text => writer.add(text), () => fail_if_canceled(path))
  }))
}

pub fn write_text(output: Path?, fill: fn(fn([u8]) fails io.Error) fails io.Error) {
  if output is some(path) { save(path, fill) } else { io.with_stdout(fill) }
}

fn save<E>(path: Path, fill: fn(fn([u8]) fails io.Error) fails E | io.Error) fails E | io.Error {
  // A pipe or a device has nothing to clean up, and a write that it blocks wouldn't see a signal.
  if io.stat(path) is some(found) and found.kind is not :file {
    return io.save_or_print(path, fill)
  }

  cancel_at_signal(() => io.save_or_print(path, add => fill(bytes => {
    add(bytes)
    fail_if_canceled(path)
  })))
}

// A save goes to a hidden file first, which it removes if it's canceled. The program still ends by
// the signal.
fn cancel_at_signal<E>(work: fn() fails E) fails E {
  (_, received) = sockets.until_signal([:int, :term, :hup], time_to_clean_up, work)
  if received is some(signal) { Signals.exit_with_signal(signal) }
}

// A signal is only noticed at a wait, and writing to a file isn't one.
fn fail_if_canceled(path: Path) {
  if not tasks.yield_now() { fail io.error(path, :canceled) }
}

// Not a link, a pipe or a device.
fn is_plain_or_missing(path: Path) -> Bool {
  found = file_details.metadata(path, follow: false) catch io.Error(_) { return false }
  found is none or found?.kind == :file
}

data OutputLost {}

fn print_listing(edit listing: Listing) {
  // This fails, and says why, if any output was lost.
  io.with_stdout(_ => {
    listing.write_ahead(text => print(text), () => {}) catch OutputLost(_) {}
  })
}

fn print(text: [u8]) {
  Stdout.write(text)
  if Stdout.flush() is :failed(reason) and reason is not :busy { fail OutputLost {} }
}
