// Runs with --route.
import server/scenarios { CommandResult, read_file, read_file_bytes, run_command, write_file }
import /src/decoder { Firmware }
import /src/main { rejected, with_table }
import /src/samples { declarations }

// Where the route goes

test "--route takes the place of a span's route, and leaves the table alone" with scenarios {
  text = declarations + "43-45 1 3 edge-rising # DMA\n32 0 7 level-high\n"
  rows = """
    43 1 3 edge-rising # row 4
    44 2 1 level-low # --route
    45 1 3 edge-rising # row 4
    32 0 7 level-high # row 5

    """
  with_table(text, () => {
    expect run_command("board.irq --list --out board.bin --route '44 2 1 level-low'")
      == CommandResult {
        stdout: declarations + rows,
        stderr: "ok: 4 routes packed into 23 bytes and decoded exactly\n",
      }

    expect read_file("board.irq") == text
    write_file("listed.irq", declarations + rows)
    expect run_command("listed.irq --out listed.bin").exit_code == 0
    expect read_file_bytes("board.bin") == read_file_bytes("listed.bin")
  })
}

test "--route takes the place of a row's route, or of the default's" with scenarios {
  ranges = "lines 32-35\ncores 0-3\npriorities 1-7\n"
  rows = """
    35 0 1 level-low # --route
    32 0 7 level-high # row 4
    33 3 2 edge-falling # --route
    34 0 7 level-high # row 4

    """
  with_table(ranges + "default 0 7 level-high\n35 1 3 edge-rising\n", () => {
    expect run_command(
      "--route '0x21 3 2 edge-falling' board.irq --list --route '35  0\t1 level-low'"
    )
      == CommandResult {
        stdout: ranges + rows,
        stderr: "ok: 4 routes packed into 22 bytes and decoded exactly\n",
      }
  })
}

test "lines that had no route come last, in the order given" with scenarios {
  routes = "--route '255 3 7 level-high' --route '40 1 3 edge-rising' --route '32 0 1 edge-falling'"
  rows = """
    40 1 3 edge-rising # --route
    41 1 3 edge-rising # row 4
    255 3 7 level-high # --route
    32 0 1 edge-falling # --route

    """
  with_table(declarations + "40-41 1 3 edge-rising\n", () => {
    expect run_command("board.irq --list {routes}") == CommandResult {
      stdout: declarations + rows,
      stderr: "ok: 4 routes packed into 23 bytes and decoded exactly\n",
    }
  })
}

// Runs that are refused

// The run says just this, and packs, saves and lists nothing.
fn expect_unusable(table_file: Str, routes: Str, message: Str) {
  expect run_command("{table_file} --list --out board.bin {routes}")
    == CommandResult { exit_code: 2, stderr: "irqpack: {message}\n" }
  expect read_file_bytes("board.bin") is none
  expect Firmware.feed never called
}

test "a --route that's out of range or reserved is refused" with scenarios {
  (value, reason) = each(
    ("44 4 1 level-low", "core 4 is outside the declared range 0-3"),
    ("48 0 0 level-low", "priority 0 is outside the declared range 1-7"),
    ("256 4 0 level-low", "line 256 is outside the declared range 32-255"),
    ("55 2 1 level-low", "line 55 is reserved in row 5"),
    ("50 2 1 level-low", "line 50 is reserved in row 6"),
    ("50 4 1 level-low", "core 4 is outside the declared range 0-3"),
  )
  rows = "40-47 1 3 edge-rising\nreserved 55\nreserved 50-59\n" + each("", "default 0 7 level-high")
  with_table(declarations + rows, () => {
    routes = "--route '60 0 1 level-low' --route '{value}' --route '31 0 1 level-low'"
    expect_unusable("board.irq", routes, "--route `{value}`: {reason}")
  })
}

test "a refused --route is spelled in decimal, with the first row that reserves it" with scenarios {
  with_table(declarations + "reserved 55\nreserved 50-59\ndefault 0 7 level-high\n", () => {
    message = "--route `55 2 1 level-low`: line 55 is reserved in row 4"
    expect_unusable("board.irq", "--route '0x37 2 1 level-low'", message)
  })
}

test "a --route's priority is checked before whether its line is reserved" with scenarios {
  with_table(declarations + "reserved 50-59\n", () => {
    message = "--route `50 3 0 level-low`: priority 0 is outside the declared range 1-7"
    expect_unusable("board.irq", "--route '50 3 0 level-low'", message)
  })
}

test "a --route that isn't one route, or repeats a line, is refused before the table is read"
    with scenarios {
  expected =
    "expected one route, as `LINE CORE PRIORITY TRIGGER`, with no span, comment or line break"
  (routes, message) = each(
    ("--route '44 2 1 level-low' --route '0x2c 2 1 level-low'", "--route: line 44 is given twice"),
    ("--route '44-44 2 1 level-low'", "--route `44-44 2 1 level-low`: {expected}"),
    ("--route '44 2 1 level-low # UART'", "--route `44 2 1 level-low # UART`: {expected}"),
    ("--route '44 2\n1 level-low'", "--route `44 2\\x0a1 level-low`: {expected}"),
    ("--route ''", "--route ``: {expected}"),
    (
      "--route '-1 2 1 level-low'",
      "--route `-1 2 1 level-low`: line `-1` isn't a number from 0 to 4294967295",
    ),
  )
  with_table(declarations + "40-47 1 3 edge-rising\n", () => {
    write_file("bad.irq", declarations + "40-47 9 3 edge-rising\n")
    for table_file in ["board.irq", "bad.irq", "missing.irq"] {
      expect_unusable(table_file, routes, message)
    }
  })
}

test "a --route without its quotes is told to add them" with scenarios {
  arguments =
    each("board.irq --list --route 45 0 1 level-high", "--route 45 0 1 level-high board.irq")
  with_table(declarations + "40-47 1 3 edge-rising\n", () => {
    expect run_command(arguments) == CommandResult {
      exit_code: 2,
      stderr: "irqpack: too many arguments for TABLE: expected 1 (see --help)\n"
        + "irqpack: quote each route, as in --route \"44 2 1 level-low\"\n",
    }

    expect not run_command("board.irq --route").stderr.contains("quote")
  })
}

test "a bad table is rejected as it's written, whatever a --route would do" with scenarios {
  value = each("44 2 1 level-low", "44 4 1 level-low")
  with_table(declarations + "44 9 3 edge-rising\n", () => {
    expect run_command("board.irq --list --route '{value}'")
      == rejected(["row 4: core 9 is outside the declared range 0-3"])
  })
}
