# The blob's format
A blob is a header of 15 bytes, and then its routes.

| Offset | Bytes | What it holds |
|-|-|-|
| 0 | 4 | `IRT1`, in ASCII |
| 4 | 1 | The width of a line in bits, from 0 to 32 |
| 5 | 1 | The width of a core |
| 6 | 1 | The width of a priority |
| 7 | 8 | The number of routes, little-endian |

Each width is the fewest bits that hold the top of the declared range. So `cores 0-3` gives 2, and `cores 0-0` gives 0.

The routes of the table's single rows and spans come first, in written order, with each span ascending. The default's
routes follow, ascending. A `--route` takes the place of its line's route, or if there's none, goes at the end, in the
order given.

The routes are one stream of bits with no gaps. The stream fills each byte from its lowest bit, and each field has its
lowest bit first. Zeros fill the last byte, and nothing follows it.

A route is its line, its core, its priority and then two bits for its trigger:

| Code | Trigger |
|-|-|
| 0 | `edge-rising` |
| 1 | `edge-falling` |
| 2 | `level-high` |
| 3 | `level-low` |
