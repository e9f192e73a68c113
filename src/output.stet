// The rules for --out: what it may be, and how the blob gets there. A second --out never gets this
// far, since main refuses it as it reads the command line.
import file_details
import io

// An --out that's wrong in several ways is refused for the first of these.
pub type Unsuitable = is_the_table | shared_with_list | character_device

// Where the blob goes, once that's known to be suitable. Without --out, there's no path.
pub type Destination {
  pub readonly path: Path?,

  // A message would then join the blob.
  pub readonly is_standard_error: Bool,
}

// These three are for `run`'s claims, and say what `check` has found out so far in a run. A
// suitable
// --out won't replace the table, share the list's stream or change the blob.
pub spec fn was_found_suitable(out: Path, table_file: Path, is_listing: Bool) -> Bool {
  io.is_same_file(out, table_file) returned false
    and (not is_listing or is_standard_output(out) returned false)
    and is_refused_device(out) returned false
}

pub spec fn was_found_to_be_standard_error(out: Path) -> Bool {
  io.is_same_file(out, standard_error()) returned true
}

pub spec fn was_found_apart_from_standard_error(out: Path) -> Bool {
  io.is_same_file(out, standard_error()) returned false
}

// This comes before the table is read.
pub fn check(out: Path?, table_file: Path, is_listing: Bool) -> Destination {
  path = out else return Destination { path: none, is_standard_error: false }
  if io.is_same_file(path, table_file) { fail Unsuitable.is_the_table }
  if is_listing and is_standard_output(path) { fail Unsuitable.shared_with_list }
  if is_refused_device(path) { fail Unsuitable.character_device }

  // This is asked before the save, which may put a new file in place of the one that's shared.
  Destination { path, is_standard_error: io.is_same_file(path, standard_error()) }
}

// The library prints for these two names, even on a machine that has no such files.
fn is_standard_output(path: Path) -> Bool {
  path.display() is "/dev/stdout" | "/dev/fd/1" or io.is_same_file(path, "/dev/stdout")
}

// A claim can't spell out a path.
fn standard_error() -> Path { "/dev/stderr" }

// A character device may change what it's given, as a terminal does to each line feed. The null
// device is let through, and is known by its numbers, since it can have more than one file.
fn is_refused_device(path: Path) -> Bool {
  device_numbers(path) is some(numbers) and device_numbers("/dev/null") != numbers
}

// These are the major and minor numbers, or none if the path doesn't lead to a character device.
fn device_numbers(path: Path) -> (Int, Int)? {
  found = try file_details.metadata(path, follow: true)
  if found.kind is :char_device { (found.major, found.minor) } else { none }
}

// A file is replaced all or nothing, and a pipe is written to.
pub fn save_blob(path: Path, blob: [u8]) {
  claim before io.save(out, saved, _) { out == path and saved == blob }
  claim before io.save_or_print(out, _) { out == path and is_ordinary_file(path) returned false }
  claim if succeeds {
    io.save(path, blob, _) returned _ or io.save_or_print returned _
  }

  claim never uses files except [files.read, io.save, io.save_or_print]

  // io.save_or_print could do both, but a claim can't see what its closure hands over.
  if is_ordinary_file(path) {
    io.save(path, blob)
  } else {
    io.save_or_print(path, add => add(blob))
  }
}

// True of a regular file, or of a name that's free. A link isn't one, since it may lead to an open
// descriptor, as /dev/fd/3 does.
fn is_ordinary_file(path: Path) -> Bool {
  not is_in_kernel_folder(path) and io.stat_no_follow(path)?.kind is none | some(:file)
}

// io.save would write anything in these folders in place, and not all or nothing.
fn is_in_kernel_folder(path: Path) -> Bool {
  name = path.display()
  (name.starts_with("/dev/") and not name.starts_with("/dev/shm/")) or name.starts_with("/sys/")
}
