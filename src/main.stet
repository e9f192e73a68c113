// irqpack TABLE
import cli
import io
import system
import ./loading
import ./messages

// Checks an interrupt routing table.
data Options { table_file: cli.File }

Options is cli.Cli { table_file as "TABLE" }

const exit_rejected: u8 = 1
const exit_file_error: u8 = 2

fn run(options: Options) {
  // Bytes that aren't UTF-8 are harmless in a comment, and anywhere else the row is refused.
  routing_table = loading.load(io.read(options.table_file.path()).utf8_lossy())
  Console.print("ok: {routing_table.rows.size.with_noun("route", "routes")}")
}

// Prints a line on standard error, with any control characters escaped.
fn complain(file: cli.File, message: Str) { Log.line(system.unquoted_line("{file}: {message}")) }

fn main() -> u8 {
  options = cli.read<Options>("irqpack") catch e { return cli.report(e) }
  run(options) catch failure {
    match failure {
      io.Error(e) => return io.report(exit_file_error, "irqpack: {e}")
      loading.Rejected(rejected) => {
        file = options.table_file
        for problem in rejected.problems { complain(file, messages.describe_problem(problem)) }
        complain(file, "the table was rejected, and nothing was packed")
        return exit_rejected
      }
    }
  }

  0
}
