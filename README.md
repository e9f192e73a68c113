# irqpack
Packs a table of interrupt routes into a compact bitfield blob, feeds the blob to the firmware's Rust decoder, and
succeeds only if exactly the same routes come back. FORMAT.md describes the blob. The decoder is the crate in decoder/,
which stands in for the team's own (see NOTES.md). To use another, name it in Cargo.toml and call it from src/decoder.rs.

Build it with `stet build`, which needs cargo. Keep the folder tmp/main.foreign beside the program.

    $ tmp/main examples/board.irq --out tmp/board.bin
    ok: 3 routes packed into 21 bytes and decoded exactly

Without `--out`, it only checks. All messages go to standard error.

## The table
    lines      32-255
    cores      0-2
    priorities 1-7

    # line  core  priority  trigger
    32      0     7         level-high    # timer
    33      1     3         edge-rising   # UART
    0xff    2     1         level-low     # power button

Declare each of the three ranges once. Both ends are included. Numbers are decimal, or hexadecimal after `0x`, and fit
in 32 bits. A trigger is `edge-rising`, `edge-falling`, `level-high` or `level-low`. A *row* is a line of the file.

| Exit code | Meaning | For example |
|-|-|-|
| 0 | Every route came back exactly | |
| 1 | The table was rejected | `board.irq: row 9: line 33 is already listed in row 7` |
| 2 | A wrong argument, or a file that can't be read or saved | `irqpack: "x": no such file or folder` |
| 3 | The decoder disagrees | ``board.irq: row 6: wrote `32 0 7 level-high`, but the decoder returned `32 1 7 level-high` `` |
| 101 | The decoder crashed | |

## How sure it is
**Proved,** for the routes and ranges as they were parsed:
- No table is packed that has a line twice, or a line, core or priority outside its ranges. No row that was refused is
  skipped, and every route that was parsed is in the table.
- A run succeeds only if the decoder, fed this blob, returned each of the table's routes once and nothing else.
- When the routes are compared, each row that didn't come back exactly once is among the mismatches.
- The only file that's written is a blob that passed that check.

**Checked on every run:** each route is within the declared ranges as it comes back from the decoder, and the blob
decodes to the table. Nothing is proved about the packer or the Rust code.

**Only tested:** reading the text into routes, ranges and row numbers; that a good table is accepted; that the blob
follows FORMAT.md; and the wording and printing of the messages.
