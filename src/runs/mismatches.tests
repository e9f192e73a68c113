// Runs in which the decoder disagrees with the table.
import glue
import server/scenarios { run_command }
import /src/decoder { Firmware }
import /src/main { complaints, with_table }
import /src/samples { board_text, declarations, route }

test "each way in which a faulty decoder differs is reported" with scenarios {
  Firmware.feed.answer_next(4)
  Firmware.route.answer_next(route(32, 1, 7))
  Firmware.route.answer_next(route(33, 1, 3, :edge_rising))
  Firmware.route.answer_next(route(33, 1, 3, :edge_rising))
  Firmware.route.answer_next(route(127, 2, 1, :level_low))
  with_table(board_text, () => {
    expect run_command("board.irq") == complaints(3, [
      "row 4: wrote `32 0 7 level-high`, but the decoder returned `32 1 7 level-high`",
      "row 5: wrote `33 1 3 edge-rising`, but the decoder returned that line again, "
        + "as `33 1 3 edge-rising`",
      "the decoder returned `127 2 1 level-low`, but no row has that line",
      "row 6: wrote `255 2 1 level-low`, but the decoder returned no valid route for that line",
      "the decoded routes don't match the table",
    ])
  })
}

test "a decoder that refuses the blob, or can't count, is reported" with scenarios {
  Firmware.feed.answer_next(glue.LibraryError { message: "too old" })
  Firmware.feed.answer_next(1000)
  with_table(board_text, () => {
    expect run_command("board.irq") == complaints(3, ["the decoder refused the blob: too old"])
    expect run_command("board.irq")
      == complaints(3, ["the decoder counted 1000 routes, more than the blob can hold"])
  })
}

test "a mismatch names the span's or the default's row, and the one route" with scenarios {
  for answer in [route(33, 1, 3), route(34, 2, 3), route(32, 0, 7), route(35, 0, 6)] {
    Firmware.route.answer_next(answer)
  }

  rows = "default 0 7 level-high\n33-34 1 3 level-high\nreserved 36-255"
  with_table(declarations + rows, () => {
    expect run_command("board.irq") == complaints(3, [
      "row 5: wrote `34 1 3 level-high`, but the decoder returned `34 2 3 level-high`",
      "row 4: wrote `35 0 7 level-high`, but the decoder returned `35 0 6 level-high`",
      "the decoded routes don't match the table",
    ])
  })
}

test "a mismatch names --route in place of a row" with scenarios {
  for answer in [route(33, 1, 3), route(34, 1, 3), route(34, 2, 1)] {
    Firmware.route.answer_next(answer)
  }

  with_table(declarations + "33-34 1 3 level-high", () => {
    expect run_command("board.irq --route '34 2 1 level-high' --route '35 0 7 level-low'")
      == complaints(3, [
        "--route: wrote `34 2 1 level-high`, but the decoder returned `34 1 3 level-high`",
        "--route: wrote `34 2 1 level-high`, but the decoder returned that line again, "
          + "as `34 2 1 level-high`",
        "--route: wrote `35 0 7 level-low`, but the decoder returned no valid route for that line",
        "the decoded routes don't match the table",
      ])
  })
}
