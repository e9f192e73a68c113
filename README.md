# irqpack
Packs a table of interrupt routes into a compact bitfield blob, feeds the blob to the firmware's Rust decoder, and
succeeds only if exactly the same routes come back. FORMAT.md describes the blob. The decoder is the crate in decoder/.

Build it with `stet build`, which needs cargo. Keep the folder tmp/main.foreign beside the program.

    $ tmp/main examples/board.irq --out tmp/board.bin
    ok: 3 routes packed into 21 bytes and decoded exactly

Without `--out`, it only checks. `--out` may be a file, a pipe, /dev/stdout or /dev/null. If it leads to a terminal or
any other character device, which could change the blob, it's refused before the table is read. So is a second `--out`.

All messages go to standard error. If the blob goes to that same file or pipe, as with `--out /dev/stdout > x.bin 2>&1`,
the "ok" line is left out.

`--list` prints the three declarations and then every route in the blob's order, as `33 1 3 edge-rising # row 7`, once
the check and any save have succeeded. That's itself a table, which packs to the same blob. It goes to standard output,
so `--out` can't go there too.

**The list has no `reserved` rows.** If you keep it as your table, those lines are no longer protected from a new row, a
default or a `--route`, so copy the `reserved` rows into it.

`--route "44 2 1 level-low"` routes a line for one run, without editing the table. Its value is spelled as a single row,
with no comment, and it may be given once for each line. The route takes the place in the blob of any that the table
gives that line. The others go at the end, in the order given. The list and a mismatch have `--route` in place of its
row. The table has to be good as it's written, and the route has to be within its ranges and not for a reserved line.

## The table
    lines      32-255
    cores      0-2
    priorities 1-7

    # line  core  priority  trigger
    32      0     7         level-high    # timer
    33      1     3         edge-rising   # UART
    0xff    2     1         level-low     # power button

Declare each of the three ranges once. Both ends are included. Numbers are decimal, or hexadecimal after `0x`, and fit
in 32 bits. A trigger is `edge-rising`, `edge-falling`, `level-high` or `level-low`. A *row* is a line of the file.
Rows end with LF or CR LF, though the last needs no ending. A comment can't hold any other kind of line break.

A range or a span that starts in hexadecimal needs `0x` at both ends, since `0x20-40` could end at 40 or at 0x40. So
`0x0-3`, `0x20-255` and `0x20-4f` are rows that can't be read. One that starts in decimal, as `0-0xff` does, is good.

| Row | What it does |
|-|-|
| `40-47 1 3 edge-rising` | A *span* routes each of its lines. It's spelled like a declared range, so `40-40` is allowed and `47-40` isn't |
| `reserved 50` or `reserved 50-59` | Names lines that must have no route. Such rows may overlap each other |
| `default 0 7 level-high` | Routes every declared line that no row lists or reserves. Without it, those lines stay unrouted |

The blob has the rows in written order, with each span ascending, and then the default's routes, ascending. Spans and
the default may give 1,000,000 routes in all. Single rows are unlimited.

| Exit code | Meaning | For example |
|-|-|-|
| 0 | Every route came back exactly | |
| 1 | The table was rejected | `board.irq: row 9: line 33 is already listed in row 7` |
| 2 | A wrong argument or `--route`, a file that can't be read or saved, or a list that can't be written | `irqpack: "x": no such file or folder` |
| 3 | The decoder disagrees, refuses the blob or panics on a route | ``board.irq: row 6: wrote `32 0 7 level-high`, but the decoder returned `32 1 7 level-high` `` |
| 101 | The decoder crashed: it panicked anywhere else, aborted or exited | |

## How sure it is
**Proved,** for any table and whatever the decoder answers:
- Without `--route`, the table that's checked is the one in the file. It has the declared ranges, and just the routes
  that the rows, spans and default give, in the order above. Each route keeps its row's number.
- Each `--route` replaces its line's route in the same place. If the line had none, it goes at the end, in the order
  given. Every other line keeps its route and its place.
- A `--route` is refused before the table is read if it isn't one route, or if another has the same line. Once the
  table is accepted, it's refused if it's out of range or its line is reserved. The exit code is then 2, and nothing is
  packed, saved or listed.
- A reserved line never has a route in the blob, even by `--route`, and with a default every other declared line has
  exactly one.
- No table is packed that has a line twice, or a line, core or priority outside its ranges. Nor is one with a second
  default, or whose spans and default give over 1,000,000 routes.
- No table is accepted with a span, a reserved span or a declared range that starts with `0x` and ends without it.
- Each problem that's found in a table is printed, and the exit code is 1.
- The blob follows FORMAT.md in every bit. That's proved against src/format.stet, which shares no code with the packer
  or the decoder.
- A run succeeds only if the decoder, fed this blob, returned each of the table's routes once and nothing else.
- When the routes are compared, each one that didn't come back exactly once is reported, with its row's number or
  `--route`. Anything else that the decoder returned is reported too. Every mismatch that's found really happened.
- The only file that's written is the table's blob, at `--out`, after it has passed that check and the decoder has
  closed. With `--out`, a run only prints "ok" or succeeds once it's saved. For an ordinary file, the bytes that
  are handed to Stet's library are that very blob.
- The blob is saved at most once. With `--out`, a run that succeeds only prints a message once it has found that
  standard error goes elsewhere. It's only silent if it has found that the two are the same.
- The table isn't read, and nothing is saved, until `--out` has passed the test for a character device.
- `--list` only prints after the check and any save. Read as a table, what it prints is the same three ranges, and then
  the blob's routes in order.

**Where the proofs stop:**
- A good table or `--route` should never be refused, and a good row should never be blamed. That's proved of the
  functions that judge them. That the command gives those functions the right input, and refuses nothing good itself,
  is only tested.
- The proofs use this page and FORMAT.md restated as code, and only a reader can tell that the two agree. "The table" is
  restated by src/written.stet and by `meaning` in src/syntax.stet, `--route` by `route_meant` and `is_overridden`, and
  FORMAT.md by src/format.stet.
- "Printed" and "reported" mean that a message is handed to the log. One about a bad row or a route that didn't come
  back is proved to name that row or `--route`. The rest of its wording isn't proved.
- Nothing is proved about the Rust code, so a correct blob isn't proved to pass. Nor is a run proved to end, or not to
  panic, and a crash may come before the report.
- If `--out` is a pipe, a device or a symbolic link, the proofs follow the blob as far as `save_blob`. That it hands
  those same bytes to Stet's library is only tested, and so is telling such an output from an ordinary file.
- The proofs don't cover what other code prints on standard error, which would join a blob that goes there. The decoder
  in decoder/ prints nothing. But a build made with `stet build --dev` logs a note on a very large table.
- The proofs rely on Stet's library for reading and saving files, for splitting text and for reading digits.

**Checked on every run:** each route is within the declared ranges as it comes back from the decoder, and the blob
decodes to the table.

**Only tested:**
- A rejection lists every bad row, in order, as long as all three ranges are declared. A range that's declared twice
  alike is rejected.
- Which message a row with several faults gets, and that it has the lowest line and the first row. That's compared with
  a slow model on generated tables.
- The message for a refused `--route` names the right one, and the right reason.
- A run on what `--list` printed saves the very same blob. The list's spacing and its comments are right.
- An `--out` that's standard output, standard error or a character device is recognized, by any name.
- Wide spans and reserved rows are answered quickly.
- An answer is only called invalid if it's out of range, or the decoder panicked or crashed on it.
- The decoder in decoder/ reads FORMAT.md, at every width, and refuses a blob of the wrong shape.
- A panic, an abort or an exit in the Rust code gives the exit code above, and saves no blob. test/faults.sh builds the
  program with a faulty decoder to try that.
- A save that's cut short leaves the old blob or the new one, and `--out` can't reach the table through a link.
- The command line, including the refusal of a second `--out`, and the wording of the messages.
