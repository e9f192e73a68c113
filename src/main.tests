// The tests in runs/ have a file for each topic, and run the real main on a simulated machine. This
// file has their helpers, and the tests that belong to main itself.
import sim
import server/scenarios { CommandResult, run_command }
import ./samples { board_text }

pub const success = CommandResult {
  stderr: "ok: 3 routes packed into 21 bytes and decoded exactly\n",
}

// Runs a test's commands on a machine that has this table in board.irq.
pub fn with_table(text: [u8], scene: fn()) {
  scenarios.run(main, autostart: false, files: [("board.irq", text)], scene)
}

// What the command does when it has these things to say about board.irq.
pub fn complaints(exit_code: u8, said: [Str]) -> CommandResult {
  CommandResult { exit_code, stderr: said.map(message => "board.irq: {message}\n").join("") }
}

pub fn rejected(problems: [Str]) -> CommandResult {
  complaints(1, problems + ["the table was rejected, and nothing was packed"])
}

test "a missing file or argument exits with 2" with scenarios {
  with_table(board_text, () => {
    expect run_command("x")
      == CommandResult { exit_code: 2, stderr: "irqpack: \"x\": no such file or folder\n" }
    expect run_command("").exit_code == 2
  })
}

// `verify`, on a blob that's wrong

test "a route that's out of range fails the check, and its row is named" {
  // The blob has core 3, which fits in the field but which the board doesn't have.
  table = loading.load(board_text).table
  blob = packing.pack(loading.load(board_text.replace("0-2", "0-3").replace("33 1", "33 3")).table)

  sim.allow_panics(1)
  verify(table, blob) catch Mismatched(found) {
    expect found.mismatches.map(messages.describe_mismatch) == [
      "the decoder's route 2 is outside the declared ranges, or the decoder panicked on it",
      "row 5: wrote `33 1 3 edge-rising`, but the decoder returned no valid route for that line",
    ]
    return
  }

  panic("the check passed")
}

test "a blob with any one bit flipped fails the check" {
  table = loading.load(board_text).table
  var blob = packing.pack(table)
  bit = each(0..8 * 21)
  blob[bit / 8] ^= u8(1) << (bit % 8)

  sim.allow_panics(3)  // The guard may stop any of the routes.
  expect verify(table, blob) fails _
}
