// Runs with --out. The scripts in test/ try real pipes, links and devices.
import server/scenarios {
  CommandResult, check_all_or_nothing, read_file, read_file_bytes, run_command, write_file,
}
import /src/decoder { Firmware }
import /src/loading
import /src/main { success, with_table }
import /src/packing
import /src/samples { board_text, declarations }

// Saving the blob

test "--out saves the blob" with scenarios {
  with_table(board_text, () => {
    expect run_command("board.irq --out board.bin") == success
    expect read_file_bytes("board.bin") == packing.pack(loading.load(board_text).table)
  })
}

test "standard output gets the blob as it is, even a line feed" with scenarios {
  with_table("lines 0-255\ncores 0-3\npriorities 0-7\n10 0 7 level-high\n", () => {
    expect run_command("board.irq --out /dev/stdout") == CommandResult {
      stdout: "IRT1\u{8}\u{2}\u{3}\u{1}" + "\u{0}".repeat(7) + "\n\\",
      stderr: "ok: 1 route packed into 17 bytes and decoded exactly\n",
    }
  })
}

// Runs that fail

test "a rejected table or a mismatch leaves the old blob alone" with scenarios {
  Firmware.feed.answer_next(0)  // The decoder finds no routes.
  with_table(board_text, () => {
    write_file("board.bin", "old")
    write_file("twice.irq", board_text + "32 0 7 level-high")
    expect run_command("twice.irq --out board.bin").exit_code == 1
    expect run_command("board.irq --out board.bin").exit_code == 3
    expect read_file("board.bin") == "old"
  })
}

test "a blob that can't be saved isn't a success" with scenarios {
  with_table(board_text, () => {
    outcome = run_command("board.irq --out nowhere/board.bin")
    expect outcome.exit_code == 2 and outcome.stdout == "" and not outcome.stderr.contains("ok: ")
  })
}

test "whatever fails, the file has the old blob or the new one" with scenarios {
  with_table(board_text, () => {
    write_file("board.bin", "old")
    check_all_or_nothing("board.irq --out board.bin")
  })
}

// An --out that's refused

test "the blob can't replace the table" with scenarios {
  with_table(board_text, () => {
    expect run_command("board.irq -o ./board.irq")
      == CommandResult { exit_code: 2, stderr: "irqpack: --out would overwrite the table\n" }
    expect read_file("board.irq") == board_text
  })
}

test "the table can still be listed after an --out that named it" with scenarios {
  with_table(declarations + "33 1 3 edge-rising\n", () => {
    expect run_command("board.irq --list --out ./board.irq")
      == CommandResult { exit_code: 2, stderr: "irqpack: --out would overwrite the table\n" }
    expect run_command("board.irq --list") == CommandResult {
      stdout: declarations + "33 1 3 edge-rising # row 4\n",
      stderr: "ok: 1 route packed into 17 bytes and decoded exactly\n",
    }
  })
}

test "the blob and the list can't share standard output" with scenarios {
  out = each("/dev/stdout", "/dev/fd/1")
  with_table(declarations + "40-47 1 3 edge-rising\n", () => {
    expect run_command("board.irq --list --out {out}") == CommandResult {
      exit_code: 2,
      stderr: "irqpack: --list and --out can't both use standard output\n",
    }
  })
}

test "a second --out is refused before the table is read" with scenarios {
  first = each("-o a.bin", "--out a.bin")
  second = each("-o ", "-o", "--out ", "--out=") + each("c.bin", "a.bin")
  with_table(board_text, () => {
    write_file("a.bin", "old")
    for table_file in ["board.irq", "missing.irq"] {
      outcome = run_command("{table_file} --list {first} {second}")
      expect outcome.exit_code == 2 and outcome.stdout == ""
      expect outcome.stderr.contains("given twice")
    }

    expect read_file("a.bin") == "old"
    expect read_file_bytes("c.bin") is none
  })
}
