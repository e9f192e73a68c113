# Notes

## Open questions
- **Where is the team's decoder?** SPEC.md speaks of an existing Rust decoder, but none was given, and the format is
  invented. The crate in decoder/ was written here, from the format. A success says something about real firmware only
  if that firmware uses this crate, or once the team's own has taken its place.
- **Who declares the ranges?** SPEC.md doesn't say. They differ from board to board, so each table declares its own.
- **Does the order of the routes matter?** We take it that it doesn't, since each line has one route. The decoder may
  return them in any order.

## Rules that must always hold
1. A table that lists a line twice is rejected before anything is packed.
2. A table with a line, core or priority outside its declared ranges is rejected before anything is packed.
3. A route from the decoder is never accepted unless its line, core and priority are within those ranges.
4. I'm told of success only when the decoder returned every route that I wrote, once each, and nothing else.
5. Every row that didn't come back exactly is named in the report.
6. The only blob that's ever saved is the one that passed the check.

## Other rules
- Declarations may be anywhere in the file, and a table may have no routes.
- Every bad row is reported in one run. But routes are only checked against the ranges and each other once all three
  ranges are declared.
- A number with a leading zero is decimal. Words are in lower case.
- Rows end with LF or CR LF. A lone CR is rejected, since it could hide a route in a comment. A comment may be in any
  ASCII-based encoding.
- A decoded route that's out of range is reported by its position and not its values, after a stack trace of the guard
  that stopped it. The row that it should have matched is reported too, and the other routes are still checked.
- There's no time limit on the decoder.
- A table that's rejected or doesn't match leaves an earlier blob at `--out` as it was. `--out` can't be the table itself.
