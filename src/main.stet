// irqpack TABLE [--out BLOB] [--list] [--route ROUTE]...
import cli
import io
import system
import ./comparing { Mismatch, is_exact, is_full_report, names }
import ./decoder { Decoder, Firmware, Undecoded }
import ./format { is_blob_of }
import ./listing
import ./loading { Problem }
import ./messages
import ./output { save_blob, was_found_suitable }
import ./overriding { are_routes_of, have_own_lines, is_overridden }
import ./packing
import ./routes { Route }
import ./routing { Table }
import ./written { avoid_reserved, is_table_of }

// Packs an interrupt routing table, and checks that the firmware's decoder recovers every route.
data Options {
  table_file: cli.File,
  out: cli.File?,      // save the blob in this file, if it passes the check
  list: Bool,          // print every route, if the check and any save succeed
  routes: List<Text>,  // for this run, route a line as in "44 2 1 level-low"
}

Options is cli.Cli {
  table_file as "TABLE", out as "-o --out BLOB", routes as "--route ROUTE"
}

const exit_rejected: u8 = 1
const exit_bad_argument: u8 = 2
const exit_file_error: u8 = 2
const exit_mismatch: u8 = 3

// The only file that's ever written is a blob that has passed the check.
claim before save_blob(_, saved) {
  any verify(_, checked) returned _ { checked == saved }
}

claim before io.save(_, saved, _) {
  any verify(_, checked) returned _ { checked == saved }
}

claim never uses files except [files.read, save_blob]

// The decoder is left open until what was found is printed, so that a crash can't hide it.
data Mismatched { mismatches: List<Mismatch>, firmware: Decoder }
data Uncompared { undecoded: Undecoded, firmware: Decoder }

fn verify(table: Table, blob: [u8]) fails Uncompared | Mismatched {
  claim succeeds
    == any Decoder.decode(_, fed, ranges) returned answers {
      fed == blob and ranges == table.ranges and is_exact(table, answers)
    }

  claim if fails Mismatched { mismatches, .. } {
    any Decoder.decode(_, fed, _) returned answers {
      fed == blob and is_full_report(table, answers, mismatches)
    }
  }

  claim if fails Uncompared { Decoder.decode failed _ }
  claim if succeeds { Firmware.close returned _ }

  var firmware = Decoder.new()
  answers = firmware.decode(blob, table.ranges) catch undecoded {
    fail Uncompared { undecoded, firmware }
  }

  mismatches = comparing.compare(table, answers)
  if not mismatches.is_empty() { fail Mismatched { mismatches, firmware } }
  firmware.close()
}

// Returns the table that's written in the file, with the given routes of --route put in it.
fn read_table(file: Path, given: [Route]) -> Table {
  proved require have_own_lines(given)

  // The text that's loaded is the file's.
  claim before loading.load(text) {
    any io.read(path, _) returned contents { path == file and text == contents.utf8_lossy() }
  }

  // What's loaded is the table in that text, and no --route is for a line that it reserves.
  claim if succeeds {
    last loading.load(text) returned loaded
      and is_table_of(text.lines(), loaded.table)
      and avoid_reserved(text.lines(), given)
  }

  // Only the given routes change it.
  claim if succeeds {
    last loading.load returned loaded
      and is_overridden(loaded.table, given, result)
      and (not given.is_empty() or identical(loaded.table, result))
  }

  // Bytes that aren't UTF-8 are harmless in a comment, and anywhere else the row is refused.
  loaded = loading.load(io.read(file).utf8_lossy())
  overriding.apply(loaded, given)
}

fn print_summary(table: Table, blob: [u8]) {
  routes = table.entries.size.with_noun("route", "routes")
  Log.line(system.unquoted_line("ok: {routes} packed into {blob.size} bytes and decoded exactly"))
}

spec fn was_read(table: Table) -> Bool {
  last read_table returned answer and identical(answer, table)
}

spec fn was_verified_and_saved(out: Path?) -> Bool {
  verify returned _ and (out is none or save_blob returned _)
}

fn run(options: Options) {
  spec out = options.out?.path()
  spec table_file = options.table_file.path()

  // Reading. The table is the one that was named, and isn't read until each --route is known to be
  // one route, for a line of its own, and --out is known to be suitable.
  claim before read_table(file, given) {
    file == table_file and are_routes_of(options.routes, given)
  }

  claim before io.read(_, _) {
    overriding.read_routes returned _
      and (if out is some(path) { was_found_suitable(path, table_file, options.list) })
  }

  // Checking. That table is packed, and its blob follows FORMAT.md whether or not it's then saved.
  claim before packing.pack(packed) { was_read(packed) }
  claim before verify(checked, blob) { was_read(checked) and is_blob_of(checked, blob) }

  // Saving. Only --out gets a blob, which is that of the table that passed, and it gets it once.
  claim before save_blob(path, saved) {
    path == out
      and was_found_suitable(path, table_file, options.list)
      and any verify(checked, _) returned _ { is_blob_of(checked, saved) }
  }

  claim save_blob.calls.size <= 1

  // Listing. The list is of the same table, and comes after the check and any save.
  claim before listing.print(listed) {
    options.list and was_read(listed) and was_verified_and_saved(out)
  }

  claim never uses Stdout except [listing.print, save_blob]

  // Succeeding. "ok" also waits for those. It's left out if it would join the blob, and only then.
  claim before Log.line(_) {
    was_verified_and_saved(out)
      and (if out is some(path) { output.was_found_apart_from_standard_error(path) })
  }

  claim if succeeds {
    was_verified_and_saved(out)
      and (not options.list or listing.print returned _)
      and (Log.line called or (out is some(path) and output.was_found_to_be_standard_error(path)))
  }

  given = overriding.read_routes(options.routes)
  destination = output.check(options.out?.path(), options.table_file.path(), options.list)
  table = read_table(options.table_file.path(), given)
  blob = packing.pack(table)
  verify(table, blob)
  if destination.path is some(path) { save_blob(path, blob) }
  if options.list { listing.print(table) }
  if not destination.is_standard_error { print_summary(table, blob) }
}

fn refuse_argument(message: Str) -> u8 {
  io.report(exit_bad_argument, "irqpack: {system.unquoted_line(message)}")
}

// Prints a line on standard error, with any control characters escaped.
fn complain(file: cli.File, message: Str) {
  claim Log.line(system.unquoted_line("{file}: {message}")) called

  Log.line(system.unquoted_line("{file}: {message}"))
}

spec fn is_printed(expected: [u8]) -> Bool {
  any complain(_, message) returned _ { message == expected }
}

fn report_problems(file: cli.File, problems: [Problem]) {
  claim every problem in problems { is_printed(messages.describe_problem(problem)) }

  for problem in problems { complain(file, messages.describe_problem(problem)) }
  complain(file, "the table was rejected, and nothing was packed")
}

fn report_mismatches(file: cli.File, mismatches: [Mismatch]) {
  claim every mismatch in mismatches { is_printed(messages.describe_mismatch(mismatch)) }

  for mismatch in mismatches { complain(file, messages.describe_mismatch(mismatch)) }
  complain(file, "the decoded routes don't match the table")
}

fn main() -> u8 {
  // The only other way to exit with 0 is a request such as --help.
  claim if result == 0 { run returned _ or cli.report called }

  // Nothing is printed around a run that succeeds, so its own claims cover all that reaches --out.
  claim before run(_) { Log.line never called and run never called }
  claim after run(_) returned _ { Log.line never called }
  claim never uses Stdout except [run, cli.read, cli.report]
  claim never uses Stderr

  // Each problem and each mismatch that's found is printed.
  claim after loading.load(_) failed rejected {
    every problem in rejected.problems { is_printed(messages.describe_problem(problem)) }
  }

  claim after verify(_, _) failed Mismatched(found) {
    every mismatch in found.mismatches { is_printed(messages.describe_mismatch(mismatch)) }
  }

  // So an entry that didn't come back exactly once is printed, with its row's number or `--route`.
  claim after verify(table, _) failed Mismatched(found) {
    every _, entry in table.entries {
      if names(found.mismatches, entry) {
        any complain(_, message) returned _ { messages.names_origin(message, entry.origin) }
      }
    }
  }

  // However the check ends, the decoder is closed, so a crash in it can't be missed.
  claim after Firmware.new returned _ { Firmware.close returned _ }

  // The exit codes are README.md's, and each has no other cause.
  claim if result == 1 { loading.load failed _ or cli.report called }
  claim if result == 3 { verify failed _ or cli.report called }
  claim if run returned _ { result == 0 }
  claim if verify failed _ { result == 3 }
  claim if loading.load failed _ { result == 1 }
  claim if overriding.read_routes failed _ or overriding.apply failed _ {
    result == 2
      and packing.pack never called
      and save_blob never called
      and listing.print never called
  }

  options = cli.read<Options>("irqpack", reject_repeats: true) catch e {
    exit_code = cli.report(e)
    if e.reason is :too_many {
      Log.line("irqpack: quote each route, as in --route \"44 2 1 level-low\"")
    }

    return exit_code
  }

  file = options.table_file
  run(options) catch failure {
    return match take failure {
      io.Error(e) => io.report(exit_file_error, "irqpack: {e}")
      output.Unsuitable(unsuitable) => refuse_argument(messages.describe_unsuitable(unsuitable))
      overriding.Unusable(unusable) => refuse_argument(messages.describe_unusable(unusable))
      loading.Rejected(rejected) => {
        report_problems(file, rejected.problems)
        exit_rejected
      }
      Uncompared(found) => {
        complain(file, messages.describe_undecoded(found.undecoded))
        found.firmware.close()
        exit_mismatch
      }
      Mismatched(found) => {
        report_mismatches(file, found.mismatches)
        found.firmware.close()
        exit_mismatch
      }
    }
  }

  0
}
