# Reviews

## 2027-01-07, after `--route`
One small bug, and no wrong blob.

### What I tried, on the built program
- 6,000 generated tables with up to four `--route`s, against a model written from README.md, FORMAT.md and NOTES.md. They
  had spans, reserved rows, defaults, bad rows, CR LF, a byte order mark and numbers up to 2^32 - 1. Every exit code,
  refusal, list and blob agreed, and each list packed to the same blob through a pipe.
- Odd `--route` values: empty, signed, over 64 bits, with control characters, and other kinds of row.
- Tables that are cut short, doubled, in UTF-16, behind a link or a pipe, or replaced during the run.
- `--out` as the table by several names, links, descriptors, a full device, a file size limit, closed streams, and eight
  runs at once.
- 1,000,000 routes with 45,000 `--route`s (3 s), 3,000,000 single rows (7 s) and 1,000,000 bad rows (1 s).
- A decoder that changes a route, strays out of range, panics or aborts, on a `--route` or in a table of 20,000 routes.

### Bugs
1. **Small: `--list` isn't refused when `--out` names its terminal as /dev/tty.**
   - Input: at a terminal, with nothing redirected, `tmp/main TABLE --list --out /dev/tty`, for any good table.
   - Right answer: exit code 2, and nothing written. NOTES.md refuses `--list` if `--out` is the same "device as standard
     output, by any name".
   - It did: wrote the blob and then the list to that terminal, as `IRT1…lines 32-255`, said "ok" and exited with 0.
     Nothing is lost.

### For the owner to decide
None of these breaks a written rule.
- **The list has no `reserved` rows, so a table made from it no longer protects those lines.** With `reserved 50-59` in
  b.irq, `--route "50 0 1 level-low"` is refused. But `tmp/main b.irq --list > tried.irq`, and then that `--route` on
  tried.irq, routes line 50 and says "ok". That matters if you keep a list as your table once a `--route` has worked.
- **A `--route` for a reserved line is refused with 2,** which is NOTES.md's open question. I'd keep that.
- **A failed run leaves the earlier blob at `--out`.** So after a build with `--route`, a failed build without it leaves
  the trial route in the blob. Only the exit code and the message tell you.
- **"ok" joins the blob if standard error goes to the same place,** as with `--out /dev/stdout > x.bin 2>&1` or
  `--out /dev/stderr 2> x.bin`. A blob of 23 bytes became a file of 77, and the exit code was 0.
- **The table is only protected from `--out` when the program opens it.** `cat b.irq | tmp/main /dev/stdin --out b.irq`
  replaces it with the blob, and `tmp/main b.irq --list >> b.irq` appends the list to it. Both exit with 0.
- **Forgetting the quotes,** as in `--route 44 2 1 level-low`, exits with 2 but says `too many arguments for TABLE`, and
  doesn't mention `--route`.

## 2027-01-07, a second look
No new bug. The code hasn't changed since the review above, and its `--list --out /dev/tty` bug is still there.

### What I tried, on the built program
- Earlier versions: 3,000 generated tables, most with damaged text. Exit codes, messages, lists and blobs were the same as
  just before `--route`, and the 503 that were accepted before spans gave the same blobs. 1,000,000 single rows, in order,
  spaced by 4,096 or shuffled, take about 5 s at best in all three versions.
- Text that resembles a row: Unicode dashes, spaces and digits, merge markers, zero bytes, comments in older encodings,
  numbers that would wrap, and a word of 3 MB.
- Odd, long and non-UTF-8 file names, misspelled options, and `--out` as the table through `..`, a trailing slash or a
  linked folder. None of them changed the table.
- Sockets, terminals, slow non-blocking pipes, and named pipes whose other end is late or leaves early.
- Signals to the program and to the decoder, a pause of 15 s, a run through a link on the PATH, and a deleted working
  folder. A killed run kept the old blob.
- 1,000,000 routes on one core (10 s), on a busy machine (27 s), and in 16 runs at once (78 s for all). With a scratch
  decoder that returned each of them out of range, the report had 1,000,000 rows and took 13 s.

### For the owner to decide
None of these breaks a written rule. The first two can put a route that you didn't mean in a blob, and say "ok".
- **Each end of a span has its own base, so `0x20-40` is lines 32 to 40.** If you meant `0x20-0x40`, then
  `reserved 0x20-40` leaves 41 to 64 unprotected, and a default routes them. Refusing a span that starts in hexadecimal
  and ends in decimal would catch that, but would also reject some tables that are accepted today.
- **A last row with no line ending is accepted, which can hide a damaged table.** If a table ends in `# UART` with no LF,
  `echo '34 2 1 level-low' >> b.irq` joins that comment. With a default, line 34 keeps the default's route, and the
  summary is the same as if the row had counted. Likewise, a last row `reserved 50-59` that's cut to `reserved 50` lets
  the default route 51 to 59.
- **A terminal device at `--out` can change the blob,** which matters if you send it to a board's serial port. On a
  pseudo-terminal in its usual mode, each byte 0x0a arrived as 0x0d 0x0a. A blob of 35 bytes became 37, and the exit code
  was 0. `cat` would do the same.
- **Only the last `--out` counts.** `--out a.bin --out c.bin` says "ok" and leaves an old a.bin as it was, with no warning.
- **If you rename the program to `irqpack`, its folder has to become irqpack.foreign.** README.md only says to keep
  main.foreign beside it. The run exits with 2, and its message does name the folder that it needs.
