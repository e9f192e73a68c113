// Finds where ranges of lines overlap, and what they leave out. It sweeps over them from the lowest
// line up, so the time depends on how many there are, and not on how wide they are.
import ./routes { Range }

// The lowest line that a range shares, and the index of the first range that it shares it with.
pub data Overlap { line: u32, first: Int }

data Entry { index: Int, range: Range }

// Entries that start at the same line stay in order.
fn by_start(ranges: [Range]) -> List<Entry> {
  var entries = List.filled_by(ranges.size, index => Entry { index, range: ranges[index] })
  entries.sort_by_int(entry => Int(entry.range.low))
  entries
}

// The entries that the sweep has reached. Those that have ended are dropped as they come first.
type Reached { entries: Heap<Entry> = Heap() }

fn is_earlier(one: Entry, other: Entry) -> Bool { one.index < other.index }

fn Reached.add(edit self, entry: Entry) { @entries.push(entry, is_earlier) }

// Returns the first entry that goes as far as this line. Later calls can't ask about a lower one.
fn Reached.first_at(edit self, line: u32) -> Entry? {
  while @entries.peek() is some(first) {
    if first.range.high >= line { return first }
    @entries.pop(is_earlier)
  }

  none
}

// Has an overlap under the index of each range that shares a line with one before it.
pub fn with_earlier(ranges: [Range]) -> Map<Int, Overlap> {
  var found = Map<Int, Overlap>(), reached = Reached {}
  for entry in by_start(ranges) {
    line = entry.range.low

    // Of the ranges that hold this line, all but the first have their overlap already.
    if reached.first_at(line) is some(other) {
      later = max(entry.index, other.index)
      if not found.has(later) {
        found[later] = Overlap { line, first: min(entry.index, other.index) }
      }
    }

    reached.add(entry)
  }

  found
}

// Has an overlap under the index of each range that shares a line with any of the others.
pub fn with_others(ranges: [Range], others: [Range]) -> Map<Int, Overlap> {
  var found = Map<Int, Overlap>(), reached = Reached {}, next = 0
  if others.is_empty() { return found }

  ahead = by_start(others)
  for entry in by_start(ranges) {
    Range { low, high } = entry.range
    while next < ahead.size and ahead[next].range.low <= low {
      reached.add(ahead[next])
      next += 1
    }

    if reached.first_at(low) is some(other) {
      found[entry.index] = Overlap { line: low, first: other.index }
    } else if ahead.get(next) is some(other) and other.range.low <= high {
      found[entry.index] = Overlap { line: other.range.low, first: other.index }
    }
  }

  found
}

// Returns the parts of `whole` that none of the ranges has, in ascending order.
pub fn gaps(whole: Range, ranges: [Range]) -> List<Range> {
  var found = List<Range>(), next = Int(whole.low)
  for entry in by_start(ranges) {
    last = min(Int(entry.range.low) - 1, Int(whole.high))
    if next <= last { found.push(Range { low: u32(next), high: u32(last) }) }
    next = max(next, Int(entry.range.high) + 1)
  }

  if next <= whole.high { found.push(Range { low: u32(next), high: whole.high }) }
  found
}
