// Runs on good tables, and the routes that those give.
import server/scenarios { CommandResult, read_file_bytes, run_command }
import /src/loading
import /src/main { success, with_table }
import /src/packing
import /src/samples { board_text, declarations }

test "a good table passes, even with a comment in Latin-1" with scenarios {
  with_table(concat([board_text, "# 5 ", [0xb5], "s"]), () => {
    expect run_command("board.irq") == success
  })
}

test "a table may have a byte order mark, CR LF and leading zeros" with scenarios {
  text = "\u{feff}{declarations}\n040 01 7 level-high # timer\n".replace("\n", "\r\n")
  with_table(text, () => {
    expect run_command("board.irq --list") == CommandResult {
      stdout: declarations + "40 1 7 level-high # row 5\n",
      stderr: "ok: 1 route packed into 17 bytes and decoded exactly\n",
    }
  })
}

test "a table whose lines are all reserved gives a blob with no routes" with scenarios {
  with_table(declarations + "reserved 32-255\ndefault 0 7 level-high\n", () => {
    expect run_command("board.irq --out /dev/stdout") == CommandResult {
      stdout: "IRT1\u{8}\u{2}\u{3}" + "\u{0}".repeat(8),
      stderr: "ok: 0 routes packed into 15 bytes and decoded exactly\n",
    }
  })
}

test "a span or a range that starts in decimal may end in hexadecimal" with scenarios {
  text = """
    lines 32-0x24
    cores 0x0-0x3
    priorities 1-7
    reserved 0x20-0x21
    34-0x23 1 3 edge-rising
    default 0 7 level-high
    """
  listed = """
    lines 32-36
    cores 0-3
    priorities 1-7
    34 1 3 edge-rising # row 5
    35 1 3 edge-rising # row 5
    36 0 7 level-high # row 6

    """
  with_table(text, () => {
    expect run_command("board.irq --list") == CommandResult {
      stdout: listed,
      stderr: "ok: 3 routes packed into 20 bytes and decoded exactly\n",
    }
  })
}

test "spans come in written order, and then the default's routes" with scenarios {
  text = """
    default 0 7 level-high
    priorities 1-7
    cores 0-3
    lines 0x20-0x29
    0x26-0x28 1 3 edge-rising # DMA
    reserved 35-36
    33-33 2 1 level-low
    reserved 36

    """
  listed = """
    lines 32-41
    cores 0-3
    priorities 1-7
    38 1 3 edge-rising # row 5
    39 1 3 edge-rising # row 5
    40 1 3 edge-rising # row 5
    33 2 1 level-low # row 7
    32 0 7 level-high # row 1
    34 0 7 level-high # row 1
    37 0 7 level-high # row 1
    41 0 7 level-high # row 1

    """
  with_table(text, () => {
    expect run_command("board.irq --list --out board.bin") == CommandResult {
      stdout: listed,
      stderr: "ok: 8 routes packed into 28 bytes and decoded exactly\n",
    }

    expect read_file_bytes("board.bin") == packing.pack(loading.load(listed).table)
  })
}

test "the default steps over billions of reserved lines" with scenarios {
  text = """
    lines 0-0xffffffff
    cores 0-1
    priorities 0-1
    reserved 2-4294967292
    0xfffffffe-0xffffffff 1 1 edge-falling
    default 0 0 level-low

    """
  listed = """
    lines 0-4294967295
    cores 0-1
    priorities 0-1
    4294967294 1 1 edge-falling # row 5
    4294967295 1 1 edge-falling # row 5
    0 0 0 level-low # row 6
    1 0 0 level-low # row 6
    4294967293 0 0 level-low # row 6

    """
  with_table(text, () => {
    expect run_command("board.irq --list") == CommandResult {
      stdout: listed,
      stderr: "ok: 5 routes packed into 38 bytes and decoded exactly\n",
    }
  })
}
