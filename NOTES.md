# Notes

## Open questions
None.

## Rules that must always hold
1. A table that lists a line twice, or has a line, core or priority outside its declared ranges, is rejected before
   anything is packed.
2. No table is accepted with a span or range that starts in hexadecimal and ends in decimal.
3. The table that's checked is the one that I wrote, with its ranges and all its rows, and no other route. A `--route`
   takes the place of any route for its line, and changes no other line's route, nor their order, nor the table's file.
4. A reserved line never has a route in a blob, even by `--route`, and with a default every other declared line has
   exactly one.
5. A blob follows FORMAT.md, whatever the decoder would accept. Neither the format nor the team's decoder, which is the
   crate in decoder/, may change.
6. A route from the decoder is never accepted unless its line, core and priority are within the declared ranges.
7. I'm told of success only when the decoder returned every route that I wrote, once each, and nothing else.
8. Every row that didn't come back exactly is named in the report, unless the decoder gives up. That gets one reason,
   and no rows.
9. Only a blob that passed the check is ever saved, and none is if the decoder crashes. A run that succeeds has given
   `--out` that blob, and nothing else.
10. What `--list` prints is itself a table, which packs to the very same blob with no `--route`.

## Other rules

### Reading a table
- Any kind of row may be anywhere in the file, and a table may have no routes.
- A number with a leading zero is decimal. Words are in lower case.
- A lone CR is rejected anywhere. The other line breaks that a comment can't hold are a vertical tab, a form feed, and
  the UTF-8 for U+0085, U+2028 or U+2029. Otherwise a comment may be in any ASCII-based encoding.
- The limit of 1,000,000 routes counts a span of one line, such as `40-40`. A `--route` neither counts toward it, nor
  makes room under it.
- A short table is answered in seconds, however wide its spans and reserved rows.

### Rejecting a table
- Rows are only checked against the ranges and for shared lines once all three ranges are declared.
- A bad row gets one message, for the first of these: it's a second default; a line, a core or a priority is out of
  range; it routes a reserved line, wherever that's reserved; it routes a line that an earlier row lists. The message
  has the lowest such line, and the first row that reserves or lists it.
- A rejected row still lists or reserves all its lines, and a default that's out of range is still the first. A row that
  can't be read counts for nothing. A default is checked even if no line is left for it.
- `needs 0x at both ends` is the message even if the end is also missing, too large or below the start.
- `too many routes` names no row, and is only reported if nothing else is wrong.

### The decoder
- It may return the routes in any order, and has no time limit.
- A decoded route that's out of range is reported by its position and not its values, after a stack trace of the guard
  that stopped it. The row that it should have matched is reported too, and the other routes are still checked.
- A decoder that crashes as it's closed ends the run with 101, even if every route had come back. Any mismatches, or its
  refusal of the blob, are printed first.

### `--route`
- A value can't hold a `#`, a CR or an LF, even at its end. Otherwise it may have any spacing that a row may.
- Only one `--route` that can't be used is reported. That's the first that isn't one route or repeats a line, or else,
  once the table is accepted, the first that's out of range or reserved. Its line, core and priority are checked in that
  order, and then whether it's reserved. The message has the first row that reserves the line.
- Whenever there are too many arguments, a second line says to quote each route.

### `--out` and `--list`
- Before the table is read, `--out` is refused for the first of these: it's the table; there's a `--list`, and it's the
  same file, pipe or device as standard output, by any name; it's a character device. /dev/tty counts as a device of its
  own, and not as standard output. A `--route` that isn't one route or repeats a line comes before them all.
- `--out /dev/fd/3` is refused if that's a file that isn't empty. To append a blob, use `--out /dev/stdout >> FILE`.
- To discard the blob, name /dev/null itself. Through a link or /dev/fd/3, the save fails with 2, after the check.
- If standard output is a pipe whose reader has gone, the run ends quietly with 141.
- The list comes before "ok". If it can't be written, the run fails but the blob stays saved.
