// Runs with --list.
import server/scenarios { CommandResult, read_file_bytes, run_command, write_file }
import /src/decoder { Firmware }
import /src/main { with_table }
import /src/packing
import /src/routes { Field }
import /src/samples { AnyTable, board_text }

test "--list prints the declarations and the routes in decimal" with scenarios {
  with_table("0xff\t2  01 level-low # power\npriorities 1-7\ncores 0-2\nlines 0x20-0xff", () => {
    expect run_command("board.irq --list") == CommandResult {
      stdout: "lines 32-255\ncores 0-2\npriorities 1-7\n255 2 1 level-low # row 1\n",
      stderr: "ok: 1 route packed into 17 bytes and decoded exactly\n",
    }
  })
}

test "the list of any table packs to the same blob" (drawn: AnyTable) with scenarios {
  table = drawn.build()
  var text = ""
  for one in table.routes() { text.add("{one.spelled()}\n") }
  for field in Field.all {
    text.add("{field.plural} 0-0x{table.ranges.range(field).high.hex(1)}\n")
  }

  with_table(text, () => {
    write_file("listed.irq", run_command("board.irq --list --out board.bin").stdout)
    expect run_command("listed.irq --out listed.bin").exit_code == 0
    expect read_file_bytes("board.bin") == packing.pack(table)
    expect read_file_bytes("listed.bin") == packing.pack(table)
  })
}

test "nothing is listed after a rejection, a mismatch or a failed save" with scenarios {
  Firmware.feed.answer_next(0)  // The decoder finds no routes.
  with_table(board_text, () => {
    write_file("twice.irq", board_text + "32 0 7 level-high")
    for (arguments, exit_code) in [("twice.irq", 1), ("board.irq", 3), ("board.irq -o no/b", 2)] {
      outcome = run_command("{arguments} --list")
      expect outcome.exit_code == exit_code and outcome.stdout == ""
    }
  })
}
