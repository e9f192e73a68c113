# Notes

## Open questions
- **Where is the team's decoder?** SPEC.md speaks of an existing Rust decoder, but none was given, and the format is
  invented. The crate in decoder/ was written here, from the format. A success says something about real firmware only
  if that firmware uses this crate, or once the team's own has taken its place.
- **Who declares the ranges?** SPEC.md doesn't say. They differ from board to board, so each table declares its own.
- **Does the order of the routes matter?** We take it that it doesn't, since each line has one route. The decoder may
  return them in any order.
- **Should rows be named if the decoder never gets through the blob?** Read strictly, rule 5 asks for that. But if it
  refuses the blob, counts more routes than could fit or crashes before its last route, nothing is compared.
  The run then fails and saves nothing, but names no row, not even one that came back wrong before a crash. The
  alternative is to list every row that wasn't confirmed, most of which may be fine.
- **Should a decoder that hangs be given up on?** SPEC.md sets no time limit, so the command waits for ever, and prints
  and saves nothing. A limit would free an unattended build, but could fail a slow machine's good run.
- **Should the report give the values of a route that's out of range?** The guard that SPEC.md suggests stops the route
  before they can be read, so the report has a stack trace and the route's position. A plain test could show them.

## Rules that must always hold
1. A table that lists a line twice is rejected before anything is packed.
2. A table with a line, core or priority outside its declared ranges is rejected before anything is packed.
3. A route from the decoder is never accepted unless its line, core and priority are within those ranges.
4. I'm told of success only when the decoder returned every route that I wrote, once each, and nothing else.
5. Every row that didn't come back exactly is named in the report.
6. The only blob that's ever saved is the one that passed the check, and none is saved if the decoder crashes.
7. The table that's checked is the one that I wrote, with its ranges and all its rows, and no other route.
8. A blob follows FORMAT.md, whatever the decoder would accept.

## Other rules
- Declarations may be anywhere in the file, and a table may have no routes.
- Every bad row is reported in one run. But routes are only checked against the ranges and each other once all three
  ranges are declared. A row that's out of range still counts as listing its line. A row with several faults is
  reported for just one.
- A number with a leading zero is decimal. Words are in lower case.
- Rows end with LF or CR LF. Any other line break could hide a route in a comment. So a lone CR is rejected anywhere,
  and so is a comment that holds a vertical tab, a form feed, or the UTF-8 for U+0085, U+2028 or U+2029. Otherwise a
  comment may be in any ASCII-based encoding.
- A decoded route that's out of range is reported by its position and not its values, after a stack trace of the guard
  that stopped it. The row that it should have matched is reported too, and the other routes are still checked.
- A decoder that crashes as it's closed ends the run with 101, even if every route had come back. Any mismatches, or its
  refusal of the blob, are printed first.
- A rejected table, a mismatch or a crash leaves an earlier blob at `--out` as it was. `--out` can't be the table itself.
- `--out /dev/fd/3` is refused if that's a file that isn't empty. To append a blob, use `--out /dev/stdout >> FILE`. If
  standard output is a pipe whose reader has gone, the run ends quietly with 141.
