# irqpack
irqpack is for an engineer who is bringing up a board. You keep a text table that says which core handles each interrupt
line, with what priority and trigger. The firmware needs that table as a compact blob.

irqpack packs the blob, and feeds it to the Rust decoder that the firmware uses. It succeeds only if exactly the routes
that you wrote come back. [FORMAT.md](FORMAT.md) describes the blob, and the decoder is the crate in decoder/.

## Packing a table
This table is in examples/board.irq. It declares the board's ranges, and then routes three lines.

    lines      32-255
    cores      0-2
    priorities 1-7

    # line  core  priority  trigger
    32      0     7         level-high    # timer
    33      1     3         edge-rising   # UART
    0xff    2     1         level-low     # power button

Run `stet build` in this folder, which needs cargo and writes the program to tmp/main. Then pack the table:

    $ tmp/main examples/board.irq --out tmp/board.bin
    ok: 3 routes packed into 21 bytes and decoded exactly

Without `--out`, the program only checks the table. If the table is wrong, it names each bad row and packs nothing.

The program needs the folder tmp/main.foreign beside it, so move the two together. If you rename the program to irqpack,
rename that folder to irqpack.foreign.

## Writing a table
A *row* is a line of the file, and a *line* always means an interrupt line below.

| Row | What it does |
|-|-|
| `lines 32-255`, `cores 0-2`, `priorities 1-7` | Each declares a range, with both ends included. Declare each of the three once. |
| `33 1 3 edge-rising` | This routes one line, with its core, its priority and its trigger. |
| `40-47 1 3 edge-rising` | A *span* routes each of its lines. It's spelled like a declared range, so `40-40` is allowed and `47-40` isn't. |
| `reserved 50` or `reserved 50-59` | This names lines that must have no route. Such rows may overlap each other. |
| `default 0 7 level-high` | The *default* routes every declared line that no row lists or reserves. Without it, those lines stay unrouted. |

A trigger is `edge-rising`, `edge-falling`, `level-high` or `level-low`. Numbers are decimal, or hexadecimal after `0x`,
and fit in 32 bits. A comment starts at `#`. Rows end with LF or CR LF, though the last needs no ending. A comment can't
hold any other kind of line break.

A range or a span that starts in hexadecimal needs `0x` at both ends, since `0x20-40` could end at 40 or at 0x40. So
`0x0-3`, `0x20-255` and `0x20-4f` are rejected. One that starts in decimal, as `0-0xff` does, is good.

The blob has the rows' routes in written order, with each span ascending, and then the default's routes, ascending.
Spans and the default may give 1,000,000 routes in all. Single rows are unlimited.

## Options

### `--list` prints every route
Once the check and any save have succeeded, it prints the three declarations, and then the routes in the blob's order.

    $ tmp/main examples/board.irq --list
    lines 32-255
    cores 0-2
    priorities 1-7
    32 0 7 level-high # row 6
    33 1 3 edge-rising # row 7
    255 2 1 level-low # row 8
    ok: 3 routes packed into 21 bytes and decoded exactly

The list is itself a table, which packs to the same blob. It goes to standard output, so `--out` can't go there too.
"ok" and all other messages go to standard error.

**The list has no `reserved` rows.** If you keep it as your table, those lines are no longer protected from a new row, a
default or a `--route`, so copy the `reserved` rows into it.

### `--route` tries a route for one run
`--route "44 2 1 level-low"` routes a line without editing the table. Its value is spelled as a single row, with no
comment, and you may give one for each line. The table has to be good as it's written, and the route has to be within
its ranges and not for a reserved line.

The route takes the place in the blob of any that the table gives that line. The others go at the end, in the order
given. The list and a mismatch have `--route` in place of a row.

### `--out` saves the blob
`--out` may be a file, a pipe, /dev/stdout or /dev/null, but not the table's own file. If it leads to a terminal or any
other character device, which could change the blob, it's refused before the table is read. So is a second `--out`.

A rejected table, a mismatch or a crash leaves an earlier blob at `--out` as it was. If the blob goes to the same file
or pipe as standard error, as with `--out /dev/stdout > x.bin 2>&1`, "ok" is left out.

## Exit codes
| Code | Meaning | For example |
|-|-|-|
| 0 | Every route came back exactly. | |
| 1 | The table was rejected. | `board.irq: row 9: line 33 is already listed in row 7` |
| 2 | An argument or a `--route` is wrong, a file can't be read or saved, or the list can't be written. | `irqpack: "x": no such file or folder` |
| 3 | The decoder disagrees, refuses the blob or panics on a route. | ``board.irq: row 6: wrote `32 0 7 level-high`, but the decoder returned `32 1 7 level-high` `` |
| 101 | The decoder crashed: it panicked anywhere else, aborted or exited. | |

## What is proved, and what is only tested
In short, it's proved that a run only succeeds if the blob has exactly your routes, and the decoder returned them all.
That a good table does succeed is only tested.

### Proved, for any table and whatever the decoder answers
- **The table that's checked is yours.** It has the file's ranges and, but for `--route`, just its routes, in the order
  above and with their rows' numbers. Each `--route` goes where this page says, and no other route changes or moves.
- **A bad table is never packed.** That's one with a line twice, a number out of range, a second default, too many
  routes, or `0x` at only the start of a span or range. Each problem that's found is printed, and the exit code is 1.
- **A bad `--route` exits with 2,** and nothing is packed, saved or listed. If it isn't one route or repeats a line,
  that's before the table is read. If it's out of range or reserved, that's once the table is accepted.
- **The blob follows FORMAT.md in every bit.** A reserved line has no route in it, even by `--route`, and with a default
  every other declared line has exactly one.
- **Success means that the decoder, fed this blob, returned each route once and nothing else.** When they're compared,
  anything that's missing, changed or extra is reported, and every mismatch that's found really happened.
- **Only that blob is saved,** at `--out` and at most once, after the check has passed and the decoder has closed. With
  `--out`, "ok" and success wait for the save, and the table isn't read until `--out` has passed the test for a
  character device.
- **"ok" stays out of the blob.** With `--out`, a run that succeeds only prints a message if it found that standard
  error goes elsewhere, and is only silent if it found that the two are the same.
- **The list reads back** as the same ranges, and the blob's routes in order. It comes after the check and any save.

### Checked on every run
Each route is within the declared ranges as it comes back from the decoder, and the blob decodes to the table.

### Only tested
- **Nothing good is refused or blamed.** That's proved of the functions that judge a table or a `--route`, but not that
  the command gives them the right input, or refuses nothing good itself. Wide spans and reserved rows are quick.
- **A rejection is complete.** Once all three ranges are declared, it lists every bad row in order, with the right
  fault, the lowest line and the first row. A range that's declared twice alike is rejected.
- **The decoder reads FORMAT.md** at every width, and refuses a blob of the wrong shape. An answer is only called
  invalid if it's out of range, or the decoder panicked or crashed on it. A panic, an abort or an exit in the Rust code
  gives the exit code above, and saves no blob.
- **`--out` is recognized for what it is.** Standard output, standard error and a character device are known by any
  name, and no link can lead it to the table. A pipe, a device or a symbolic link is told apart from an ordinary file.
- **A save is whole.** One that's cut short leaves the old blob or the new one. A pipe, a device or a symbolic link is
  given the blob's very bytes, which is only proved for an ordinary file.
- **A run on the list saves the very same blob,** and the list's spacing and comments are right.
- **The command line and the wording are right.** That includes the refusal of a second `--out`, and which `--route` is
  blamed and why. All that's proved of the wording is that a message about a bad row, or about a route that didn't come
  back, names that row or `--route`.

### Limits of the proofs
- They use this page and FORMAT.md restated as code, and only a reader can tell that the two agree. A table is restated
  by src/written.stet and by `meaning` in src/syntax.stet, and `--route` by `route_meant` and `is_overridden`. FORMAT.md
  is restated by src/format.stet, which shares no code with the packer or the decoder.
- They rely on Stet's library for reading and saving files, for splitting text and for reading digits. "Saved" means
  that the bytes are handed to that library, and "printed" and "reported" mean that a message is handed to the log.
- Nothing is proved about the Rust code, so a correct blob isn't proved to pass. Nor is a run proved to end, or not to
  panic, and a crash may come before the report.
- They don't cover what other code prints on standard error, which would join a blob that goes there. The decoder in
  decoder/ prints nothing. But a build made with `stet build --dev` logs a note on a very large table.

## Working on it
To run the proofs, use `stet prove`, and for the tests, `stet test --scripts`. The tests of whole runs are in src/runs/,
and src/model.tests is the slow model that generated tables are compared with. The scripts in test/ try the built
program, and test/faults.sh builds it with a faulty decoder.
