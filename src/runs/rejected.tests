// Runs on bad tables, and what's said about them.
import server/scenarios { read_file_bytes, run_command }
import /src/decoder { Firmware }
import /src/main { rejected, with_table }
import /src/samples { board_text, declarations }

test "each bad route is reported with its row" with scenarios {
  rows = """
    0x21 0 1 level-low
    34 3 1 level-low
    35 0 8 level-low
    31 0 1 level-low
    36 one 1 level-low
    37 0 1 \u{1b}edge
    38 0 1
    """
  with_table(board_text + rows, () => {
    expect run_command("board.irq") == rejected([
      "row 7: line 33 is already listed in row 5",
      "row 8: core 3 is outside the declared range 0-2",
      "row 9: priority 8 is outside the declared range 1-7",
      "row 10: line 31 is outside the declared range 32-255",
      "row 11: core `one` isn't a number from 0 to 4294967295",
      "row 12: trigger `\\x1bedge` isn't one of edge-rising, edge-falling, level-high, level-low",
      "row 13: expected `LINE CORE PRIORITY TRIGGER`, "
        + "or `lines`, `cores` or `priorities` and `LOW-HIGH`, "
        + "or `reserved LINE`, or `default CORE PRIORITY TRIGGER`",
    ])
    expect Firmware.feed never called
  })
}

test "each bad declaration is reported" with scenarios {
  with_table("lines 0-9\nlines 0-9\ncores 3-0\npriorities 0-1\n#\r#", () => {
    expect run_command("board.irq") == rejected([
      "row 2: the range of lines is already declared in row 1",
      "row 3: cores `3-0` isn't LOW-HIGH, with numbers from 0 to 4294967295 and the lower first",
      "row 5: a carriage return isn't followed by a line feed",
      "a row `cores LOW-HIGH` has to declare the cores",
    ])
  })
}

test "a damaged table either passes or is rejected" (position: u16, byte: u8?) with scenarios {
  var text = copy board_text.bytes
  index = Int(position) % text.size
  if byte is some(new_byte) { text[index] = new_byte } else { text.truncate(index) }
  with_table(text, () => {
    outcome = run_command("board.irq")
    expect outcome.exit_code == if outcome.stderr.starts_with("ok: ") { 0 } else { 1 }
  })
}

// Rows that can't be read

test "a route after a comment and a Unicode line separator isn't dropped" with scenarios {
  with_table(board_text + "34 0 1 level-low  # SPI\u{2028}35 0 1 level-low\n", () => {
    expect run_command("board.irq --out board.bin")
      == rejected(["row 7: the comment holds U+2028, which some editors show as a line break"])
    expect read_file_bytes("board.bin") is none
  })
}

test "nothing is listed or saved if a comment may hide a route" with scenarios {
  with_table(declarations + "34 0 1 level-low # SPI\u{2028}35 0 1 level-low\n", () => {
    expect run_command("board.irq --list --out board.bin")
      == rejected(["row 4: the comment holds U+2028, which some editors show as a line break"])
    expect read_file_bytes("board.bin") is none
  })
}

test "a span that starts in hexadecimal has to end in it" with scenarios {
  (rows, message) = each(
    ("reserved 0x20-40\ndefault 0 7 level-high\n", "row 4: lines `0x20-40`"),
    ("32 0 7 level-high\n0x40-4f 1 3 edge-rising\n", "row 5: lines `0x40-4f`"),
  )
  with_table(declarations + rows, () => {
    expect run_command("board.irq --list") == rejected(["{message} needs 0x at both ends"])
  })
}

test "a declared range that starts in hexadecimal has to end in it" with scenarios {
  with_table("lines 32-255\ncores 0x0-3\npriorities 1-7\n32 0 7 level-high\n", () => {
    expect run_command("board.irq --list") == rejected([
      "row 2: cores `0x0-3` needs 0x at both ends",
      "a row `cores LOW-HIGH` has to declare the cores",
    ])
  })
}

// Spans, reserved rows and the default

test "a span's lines are checked before its core" with scenarios {
  with_table(declarations + "250-4294967295 9 3 edge-rising\n", () => {
    expect run_command("board.irq")
      == rejected(["row 4: line 256 is outside the declared range 32-255"])
  })
}

test "a span is refused for its lowest listed line, even if a bad row lists it" with scenarios {
  rows = "46 0 1 level-low\n44-45 9 1 level-low\n44 0 1 level-low\n40-47 1 3 edge-rising\n"
  with_table(declarations + rows, () => {
    expect run_command("board.irq") == rejected([
      "row 5: core 9 is outside the declared range 0-3",
      "row 6: line 44 is already listed in row 5",
      "row 7: line 44 is already listed in row 5",
    ])
  })
}

test "a reserved line is blamed on the row that routes it, before a repeated one" with scenarios {
  rows = "50 0 1 level-low\n44-60 1 3 edge-rising\nreserved 55-70\nreserved 52-56\nreserved 52\n"
  with_table(declarations + rows, () => {
    expect run_command("board.irq --list") == rejected(["row 5: line 52 is reserved in row 7"])
  })
}

test "a default is checked even if no line is left, and there's only one" with scenarios {
  rows =
    "32-255 1 3 edge-rising\ndefault 0 8 level-high\ndefault 9 1 level-low\ndefault 0 1 level-low"
  with_table(declarations + rows, () => {
    expect run_command("board.irq") == rejected([
      "row 5: priority 8 is outside the declared range 1-7",
      "row 6: the default is already given in row 5",
      "row 7: the default is already given in row 5",
    ])
  })
}

test "a second default is blamed for that, even if it's out of range" with scenarios {
  with_table(declarations + "default 0 7 level-high\ndefault 9 9 level-low\n", () => {
    expect run_command("board.irq --list")
      == rejected(["row 5: the default is already given in row 4"])
  })
}

test "spans and the default share the limit" with scenarios {
  ranges = "lines 0-1000002\ncores 0-3\npriorities 1-7\n"
  rows = "0-9 1 3 edge-rising\n10 2 1 level-low\nreserved 11\ndefault 0 7 level-high\n"
  with_table(ranges + rows, () => {
    expect run_command("board.irq --list")
      == rejected(["too many routes: spans and the default may give 1,000,000 in all"])
  })
}
