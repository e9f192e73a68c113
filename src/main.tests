// These tests run the real main on a simulated machine.
import glue
import sim
import server/scenarios {
  CommandResult, check_all_or_nothing, read_file, read_file_bytes, run_command, write_file,
}
import ./decoder { Firmware }
import ./routes { Field }
import ./samples { AnyTable, board_text, declarations, route }

const success = CommandResult { stderr: "ok: 3 routes packed into 21 bytes and decoded exactly\n" }

// Runs a test's commands on a machine that has this table in board.irq.
fn with_table(text: [u8], scene: fn()) {
  scenarios.run(main, autostart: false, files: [("board.irq", text)], scene)
}

// What the command does when it has these things to say about board.irq.
fn complaints(exit_code: u8, lines: [Str]) -> CommandResult {
  CommandResult { exit_code, stderr: lines.map(line => "board.irq: {line}\n").join("") }
}

fn rejected(lines: [Str]) -> CommandResult {
  complaints(1, lines + ["the table was rejected, and nothing was packed"])
}

test "a good table passes, even with a comment in Latin-1" with scenarios {
  with_table(concat([board_text, "# 5 ", [0xb5], "s"]), () => {
    expect run_command("board.irq") == success
  })
}

test "each bad route is reported with its row" with scenarios {
  rows = """
    0x21 0 1 level-low
    34 3 1 level-low
    35 0 8 level-low
    31 0 1 level-low
    36 one 1 level-low
    37 0 1 \u{1b}edge
    38 0 1
    """
  with_table(board_text + rows, () => {
    expect run_command("board.irq") == rejected([
      "row 7: line 33 is already listed in row 5",
      "row 8: core 3 is outside the declared range 0-2",
      "row 9: priority 8 is outside the declared range 1-7",
      "row 10: line 31 is outside the declared range 32-255",
      "row 11: core `one` isn't a number from 0 to 4294967295",
      "row 12: trigger `\\x1bedge` isn't one of edge-rising, edge-falling, level-high, level-low",
      "row 13: expected `LINE CORE PRIORITY TRIGGER`, "
        + "or `lines`, `cores` or `priorities` and `LOW-HIGH`, "
        + "or `reserved LINE`, or `default CORE PRIORITY TRIGGER`",
    ])
    expect Firmware.feed never called
  })
}

test "each bad declaration is reported" with scenarios {
  with_table("lines 0-9\nlines 0-9\ncores 3-0\npriorities 0-1\n#\r#", () => {
    expect run_command("board.irq") == rejected([
      "row 2: the range of lines is already declared in row 1",
      "row 3: cores `3-0` isn't LOW-HIGH, with numbers from 0 to 4294967295 and the lower first",
      "row 5: a carriage return isn't followed by a line feed",
      "a row `cores LOW-HIGH` has to declare the cores",
    ])
  })
}

test "a route after a comment and a Unicode line separator isn't dropped" with scenarios {
  with_table(board_text + "34 0 1 level-low  # SPI\u{2028}35 0 1 level-low\n", () => {
    expect run_command("board.irq --out board.bin")
      == rejected(["row 7: the comment holds U+2028, which some editors show as a line break"])
    expect read_file_bytes("board.bin") is none
  })
}

test "a damaged table either passes or is rejected" (position: u16, byte: u8?) with scenarios {
  var text = copy board_text.bytes
  index = Int(position) % text.size
  if byte is some(new_byte) { text[index] = new_byte } else { text.truncate(index) }
  with_table(text, () => {
    outcome = run_command("board.irq")
    expect outcome.exit_code == if outcome.stderr.starts_with("ok: ") { 0 } else { 1 }
  })
}

test "a missing file or argument exits with 2" with scenarios {
  with_table(board_text, () => {
    expect run_command("x")
      == CommandResult { exit_code: 2, stderr: "irqpack: \"x\": no such file or folder\n" }
    expect run_command("").exit_code == 2
  })
}

test "each way in which a faulty decoder differs is reported" with scenarios {
  Firmware.feed.answer_next(4)
  Firmware.route.answer_next(route(32, 1, 7))
  Firmware.route.answer_next(route(33, 1, 3, :edge_rising))
  Firmware.route.answer_next(route(33, 1, 3, :edge_rising))
  Firmware.route.answer_next(route(127, 2, 1, :level_low))
  with_table(board_text, () => {
    expect run_command("board.irq") == complaints(3, [
      "row 4: wrote `32 0 7 level-high`, but the decoder returned `32 1 7 level-high`",
      "row 5: wrote `33 1 3 edge-rising`, but the decoder returned that line again, "
        + "as `33 1 3 edge-rising`",
      "the decoder returned `127 2 1 level-low`, but no row has that line",
      "row 6: wrote `255 2 1 level-low`, but the decoder returned no valid route for that line",
      "the decoded routes don't match the table",
    ])
  })
}

test "a decoder that refuses the blob, or can't count, is reported" with scenarios {
  Firmware.feed.answer_next(glue.LibraryError { message: "too old" })
  Firmware.feed.answer_next(1000)
  with_table(board_text, () => {
    expect run_command("board.irq") == complaints(3, ["the decoder refused the blob: too old"])
    expect run_command("board.irq")
      == complaints(3, ["the decoder counted 1000 routes, more than the blob can hold"])
  })
}

test "a route that's out of range fails the check, and its row is named" {
  // The blob has core 3, which fits in the field but which the board doesn't have.
  source = loading.load(board_text).routed
  blob = packing.pack(loading.load(board_text.replace("0-2", "0-3").replace("33 1", "33 3")).routed)

  sim.allow_panics(1)
  verify(source, blob) catch Mismatched(found) {
    expect found.mismatches.map(messages.describe_mismatch) == [
      "the decoder's route 2 is outside the declared ranges, or the decoder panicked on it",
      "row 5: wrote `33 1 3 edge-rising`, but the decoder returned no valid route for that line",
    ]
    return
  }

  panic("the check passed")
}

test "a blob with any one bit flipped fails the check" {
  source = loading.load(board_text).routed
  var blob = packing.pack(source)
  bit = each(0..8 * 21)
  blob[bit / 8] ^= u8(1) << (bit % 8)

  sim.allow_panics(3)  // The guard may stop any of the routes.
  expect verify(source, blob) fails _
}

test "--out saves the blob" with scenarios {
  with_table(board_text, () => {
    expect run_command("board.irq --out board.bin") == success
    expect read_file_bytes("board.bin") == packing.pack(loading.load(board_text).routed)
  })
}

test "standard output gets the blob as it is, even a line feed" with scenarios {
  with_table("lines 0-255\ncores 0-3\npriorities 0-7\n10 0 7 level-high\n", () => {
    expect run_command("board.irq --out /dev/stdout") == CommandResult {
      stdout: "IRT1\u{8}\u{2}\u{3}\u{1}" + "\u{0}".repeat(7) + "\n\\",
      stderr: "ok: 1 route packed into 17 bytes and decoded exactly\n",
    }
  })
}

test "a rejected table or a mismatch leaves the old blob alone" with scenarios {
  Firmware.feed.answer_next(0)  // The decoder finds no routes.
  with_table(board_text, () => {
    write_file("board.bin", "old")
    write_file("twice.irq", board_text + "32 0 7 level-high")
    expect run_command("twice.irq --out board.bin").exit_code == 1
    expect run_command("board.irq --out board.bin").exit_code == 3
    expect read_file("board.bin") == "old"
  })
}

test "the blob can't replace the table" with scenarios {
  with_table(board_text, () => {
    expect run_command("board.irq -o ./board.irq")
      == CommandResult { exit_code: 2, stderr: "irqpack: --out would overwrite the table\n" }
    expect read_file("board.irq") == board_text
  })
}

test "a second --out is refused before the table is read" with scenarios {
  first = each("-o a.bin", "--out a.bin")
  second = each("-o ", "-o", "--out ", "--out=") + each("c.bin", "a.bin")
  with_table(board_text, () => {
    write_file("a.bin", "old")
    for table_file in ["board.irq", "missing.irq"] {
      outcome = run_command("{table_file} --list {first} {second}")
      expect outcome.exit_code == 2 and outcome.stdout == ""
      expect outcome.stderr.contains("given twice")
    }

    expect read_file("a.bin") == "old"
    expect read_file_bytes("c.bin") is none
  })
}

test "a blob that can't be saved isn't a success" with scenarios {
  with_table(board_text, () => {
    outcome = run_command("board.irq --out nowhere/board.bin")
    expect outcome.exit_code == 2 and outcome.stdout == "" and not outcome.stderr.contains("ok: ")
  })
}

test "whatever fails, the file has the old blob or the new one" with scenarios {
  with_table(board_text, () => {
    write_file("board.bin", "old")
    check_all_or_nothing("board.irq --out board.bin")
  })
}

test "--list prints the declarations and the routes in decimal" with scenarios {
  with_table("0xff\t2  01 level-low # power\npriorities 1-7\ncores 0-2\nlines 0x20-0xff", () => {
    expect run_command("board.irq --list") == CommandResult {
      stdout: "lines 32-255\ncores 0-2\npriorities 1-7\n255 2 1 level-low # row 1\n",
      stderr: "ok: 1 route packed into 17 bytes and decoded exactly\n",
    }
  })
}

test "nothing is listed after a rejection, a mismatch or a failed save" with scenarios {
  Firmware.feed.answer_next(0)  // The decoder finds no routes.
  with_table(board_text, () => {
    write_file("twice.irq", board_text + "32 0 7 level-high")
    for (arguments, exit_code) in [("twice.irq", 1), ("board.irq", 3), ("board.irq -o no/b", 2)] {
      outcome = run_command("{arguments} --list")
      expect outcome.exit_code == exit_code and outcome.stdout == ""
    }
  })
}

test "the blob and the list can't share standard output" with scenarios {
  out = each("/dev/stdout", "/dev/fd/1")
  with_table(declarations + "40-47 1 3 edge-rising\n", () => {
    expect run_command("board.irq --list --out {out}") == CommandResult {
      exit_code: 2,
      stderr: "irqpack: --list and --out can't both use standard output\n",
    }
  })
}

test "the list of any table packs to the same blob" (drawn: AnyTable) with scenarios {
  source = drawn.build()
  var text = ""
  for one in source.routes() { text.add("{one.spelled()}\n") }
  for field in Field.all {
    text.add("{field.plural} 0-0x{source.ranges.range(field).high.hex(1)}\n")
  }

  with_table(text, () => {
    write_file("listed.irq", run_command("board.irq --list --out board.bin").stdout)
    expect run_command("listed.irq --out listed.bin").exit_code == 0
    expect read_file_bytes("board.bin") == packing.pack(source)
    expect read_file_bytes("listed.bin") == packing.pack(source)
  })
}

test "a span that starts in hexadecimal has to end in it" with scenarios {
  (rows, message) = each(
    ("reserved 0x20-40\ndefault 0 7 level-high\n", "row 4: lines `0x20-40`"),
    ("32 0 7 level-high\n0x40-4f 1 3 edge-rising\n", "row 5: lines `0x40-4f`"),
  )
  with_table(declarations + rows, () => {
    expect run_command("board.irq --list") == rejected(["{message} needs 0x at both ends"])
  })
}

test "a declared range that starts in hexadecimal has to end in it" with scenarios {
  with_table("lines 32-255\ncores 0x0-3\npriorities 1-7\n32 0 7 level-high\n", () => {
    expect run_command("board.irq --list") == rejected([
      "row 2: cores `0x0-3` needs 0x at both ends",
      "a row `cores LOW-HIGH` has to declare the cores",
    ])
  })
}

test "a span or a range that starts in decimal may end in hexadecimal" with scenarios {
  text = """
    lines 32-0x24
    cores 0x0-0x3
    priorities 1-7
    reserved 0x20-0x21
    34-0x23 1 3 edge-rising
    default 0 7 level-high
    """
  listed = """
    lines 32-36
    cores 0-3
    priorities 1-7
    34 1 3 edge-rising # row 5
    35 1 3 edge-rising # row 5
    36 0 7 level-high # row 6

    """
  with_table(text, () => {
    expect run_command("board.irq --list") == CommandResult {
      stdout: listed,
      stderr: "ok: 3 routes packed into 20 bytes and decoded exactly\n",
    }
  })
}

test "a span is refused for its lowest listed line, even if a bad row lists it" with scenarios {
  rows = "46 0 1 level-low\n44-45 9 1 level-low\n44 0 1 level-low\n40-47 1 3 edge-rising\n"
  with_table(declarations + rows, () => {
    expect run_command("board.irq") == rejected([
      "row 5: core 9 is outside the declared range 0-3",
      "row 6: line 44 is already listed in row 5",
      "row 7: line 44 is already listed in row 5",
    ])
  })
}

test "a span's lines are checked before its core" with scenarios {
  with_table(declarations + "250-4294967295 9 3 edge-rising\n", () => {
    expect run_command("board.irq")
      == rejected(["row 4: line 256 is outside the declared range 32-255"])
  })
}

test "a reserved line is blamed on the row that routes it, before a repeated one" with scenarios {
  rows = "50 0 1 level-low\n44-60 1 3 edge-rising\nreserved 55-70\nreserved 52-56\nreserved 52\n"
  with_table(declarations + rows, () => {
    expect run_command("board.irq --list") == rejected(["row 5: line 52 is reserved in row 7"])
  })
}

test "spans come in written order, and then the default's routes" with scenarios {
  text = """
    default 0 7 level-high
    priorities 1-7
    cores 0-3
    lines 0x20-0x29
    0x26-0x28 1 3 edge-rising # DMA
    reserved 35-36
    33-33 2 1 level-low
    reserved 36

    """
  listed = """
    lines 32-41
    cores 0-3
    priorities 1-7
    38 1 3 edge-rising # row 5
    39 1 3 edge-rising # row 5
    40 1 3 edge-rising # row 5
    33 2 1 level-low # row 7
    32 0 7 level-high # row 1
    34 0 7 level-high # row 1
    37 0 7 level-high # row 1
    41 0 7 level-high # row 1

    """
  with_table(text, () => {
    expect run_command("board.irq --list --out board.bin") == CommandResult {
      stdout: listed,
      stderr: "ok: 8 routes packed into 28 bytes and decoded exactly\n",
    }

    expect read_file_bytes("board.bin") == packing.pack(loading.load(listed).routed)
  })
}

test "the default steps over billions of reserved lines" with scenarios {
  text = """
    lines 0-0xffffffff
    cores 0-1
    priorities 0-1
    reserved 2-4294967292
    0xfffffffe-0xffffffff 1 1 edge-falling
    default 0 0 level-low

    """
  listed = """
    lines 0-4294967295
    cores 0-1
    priorities 0-1
    4294967294 1 1 edge-falling # row 5
    4294967295 1 1 edge-falling # row 5
    0 0 0 level-low # row 6
    1 0 0 level-low # row 6
    4294967293 0 0 level-low # row 6

    """
  with_table(text, () => {
    expect run_command("board.irq --list") == CommandResult {
      stdout: listed,
      stderr: "ok: 5 routes packed into 38 bytes and decoded exactly\n",
    }
  })
}

test "a default is checked even if no line is left, and there's only one" with scenarios {
  rows =
    "32-255 1 3 edge-rising\ndefault 0 8 level-high\ndefault 9 1 level-low\ndefault 0 1 level-low"
  with_table(declarations + rows, () => {
    expect run_command("board.irq") == rejected([
      "row 5: priority 8 is outside the declared range 1-7",
      "row 6: the default is already given in row 5",
      "row 7: the default is already given in row 5",
    ])
  })
}

test "spans and the default share the limit" with scenarios {
  ranges = "lines 0-1000002\ncores 0-3\npriorities 1-7\n"
  rows = "0-9 1 3 edge-rising\n10 2 1 level-low\nreserved 11\ndefault 0 7 level-high\n"
  with_table(ranges + rows, () => {
    expect run_command("board.irq --list")
      == rejected(["too many routes: spans and the default may give 1,000,000 in all"])
  })
}

test "a mismatch names the span's or the default's row, and the one route" with scenarios {
  for answer in [route(33, 1, 3), route(34, 2, 3), route(32, 0, 7), route(35, 0, 6)] {
    Firmware.route.answer_next(answer)
  }

  rows = "default 0 7 level-high\n33-34 1 3 level-high\nreserved 36-255"
  with_table(declarations + rows, () => {
    expect run_command("board.irq") == complaints(3, [
      "row 5: wrote `34 1 3 level-high`, but the decoder returned `34 2 3 level-high`",
      "row 4: wrote `35 0 7 level-high`, but the decoder returned `35 0 6 level-high`",
      "the decoded routes don't match the table",
    ])
  })
}

test "--route takes the place of a span's route, and leaves the table alone" with scenarios {
  text = declarations + "43-45 1 3 edge-rising # DMA\n32 0 7 level-high\n"
  rows = """
    43 1 3 edge-rising # row 4
    44 2 1 level-low # --route
    45 1 3 edge-rising # row 4
    32 0 7 level-high # row 5

    """
  with_table(text, () => {
    expect run_command("board.irq --list --out board.bin --route '44 2 1 level-low'")
      == CommandResult {
        stdout: declarations + rows,
        stderr: "ok: 4 routes packed into 23 bytes and decoded exactly\n",
      }

    expect read_file("board.irq") == text
    write_file("listed.irq", declarations + rows)
    expect run_command("listed.irq --out listed.bin").exit_code == 0
    expect read_file_bytes("board.bin") == read_file_bytes("listed.bin")
  })
}

test "--route takes the place of a row's route, or of the default's" with scenarios {
  ranges = "lines 32-35\ncores 0-3\npriorities 1-7\n"
  rows = """
    35 0 1 level-low # --route
    32 0 7 level-high # row 4
    33 3 2 edge-falling # --route
    34 0 7 level-high # row 4

    """
  with_table(ranges + "default 0 7 level-high\n35 1 3 edge-rising\n", () => {
    expect run_command(
      "--route '0x21 3 2 edge-falling' board.irq --list --route '35  0\t1 level-low'"
    )
      == CommandResult {
        stdout: ranges + rows,
        stderr: "ok: 4 routes packed into 22 bytes and decoded exactly\n",
      }
  })
}

test "lines that had no route come last, in the order given" with scenarios {
  routes = "--route '255 3 7 level-high' --route '40 1 3 edge-rising' --route '32 0 1 edge-falling'"
  rows = """
    40 1 3 edge-rising # --route
    41 1 3 edge-rising # row 4
    255 3 7 level-high # --route
    32 0 1 edge-falling # --route

    """
  with_table(declarations + "40-41 1 3 edge-rising\n", () => {
    expect run_command("board.irq --list {routes}") == CommandResult {
      stdout: declarations + rows,
      stderr: "ok: 4 routes packed into 23 bytes and decoded exactly\n",
    }
  })
}

// The run says just this, and packs, saves and lists nothing.
fn expect_unusable(table_file: Str, routes: Str, message: Str) {
  expect run_command("{table_file} --list --out board.bin {routes}")
    == CommandResult { exit_code: 2, stderr: "irqpack: {message}\n" }
  expect read_file_bytes("board.bin") is none
  expect Firmware.feed never called
}

test "a --route that's out of range or reserved is refused" with scenarios {
  (value, reason) = each(
    ("44 4 1 level-low", "core 4 is outside the declared range 0-3"),
    ("48 0 0 level-low", "priority 0 is outside the declared range 1-7"),
    ("256 4 0 level-low", "line 256 is outside the declared range 32-255"),
    ("55 2 1 level-low", "line 55 is reserved in row 5"),
    ("50 2 1 level-low", "line 50 is reserved in row 6"),
    ("50 4 1 level-low", "core 4 is outside the declared range 0-3"),
  )
  rows = "40-47 1 3 edge-rising\nreserved 55\nreserved 50-59\n" + each("", "default 0 7 level-high")
  with_table(declarations + rows, () => {
    routes = "--route '60 0 1 level-low' --route '{value}' --route '31 0 1 level-low'"
    expect_unusable("board.irq", routes, "--route `{value}`: {reason}")
  })
}

test "a --route that isn't one route, or repeats a line, is refused before the table is read"
    with scenarios {
  expected =
    "expected one route, as `LINE CORE PRIORITY TRIGGER`, with no span, comment or line break"
  (routes, message) = each(
    ("--route '44 2 1 level-low' --route '0x2c 2 1 level-low'", "--route: line 44 is given twice"),
    ("--route '44-44 2 1 level-low'", "--route `44-44 2 1 level-low`: {expected}"),
    ("--route '44 2 1 level-low # UART'", "--route `44 2 1 level-low # UART`: {expected}"),
    ("--route '44 2\n1 level-low'", "--route `44 2\\x0a1 level-low`: {expected}"),
    ("--route ''", "--route ``: {expected}"),
    (
      "--route '-1 2 1 level-low'",
      "--route `-1 2 1 level-low`: line `-1` isn't a number from 0 to 4294967295",
    ),
  )
  with_table(declarations + "40-47 1 3 edge-rising\n", () => {
    write_file("bad.irq", declarations + "40-47 9 3 edge-rising\n")
    for table_file in ["board.irq", "bad.irq", "missing.irq"] {
      expect_unusable(table_file, routes, message)
    }
  })
}

test "a --route without its quotes is told to add them" with scenarios {
  arguments =
    each("board.irq --list --route 45 0 1 level-high", "--route 45 0 1 level-high board.irq")
  with_table(declarations + "40-47 1 3 edge-rising\n", () => {
    expect run_command(arguments) == CommandResult {
      exit_code: 2,
      stderr: "irqpack: too many arguments for TABLE: expected 1 (see --help)\n"
        + "irqpack: quote each route, as in --route \"44 2 1 level-low\"\n",
    }

    expect not run_command("board.irq --route").stderr.contains("quote")
  })
}

test "a bad table is rejected as it's written, whatever a --route would do" with scenarios {
  value = each("44 2 1 level-low", "44 4 1 level-low")
  with_table(declarations + "44 9 3 edge-rising\n", () => {
    expect run_command("board.irq --list --route '{value}'")
      == rejected(["row 4: core 9 is outside the declared range 0-3"])
  })
}

test "a mismatch names --route in place of a row" with scenarios {
  for answer in [route(33, 1, 3), route(34, 1, 3), route(34, 2, 1)] {
    Firmware.route.answer_next(answer)
  }

  with_table(declarations + "33-34 1 3 level-high", () => {
    expect run_command("board.irq --route '34 2 1 level-high' --route '35 0 7 level-low'")
      == complaints(3, [
        "--route: wrote `34 2 1 level-high`, but the decoder returned `34 1 3 level-high`",
        "--route: wrote `34 2 1 level-high`, but the decoder returned that line again, "
          + "as `34 2 1 level-high`",
        "--route: wrote `35 0 7 level-low`, but the decoder returned no valid route for that line",
        "the decoded routes don't match the table",
      ])
  })
}
