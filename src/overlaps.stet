// Finds where ranges of lines overlap, and what they leave out. It sweeps over them from the lowest
// line up, so the time depends on how many there are, and not on how wide they are.
import ./routes { Range }

// The lowest line that a range shares, and the index of the first range that it shares it with.
pub data Overlap { line: u32, first: Int }

// A range, with its place in the list that it came from.
data Item { index: Int, range: Range }

spec fn Item.is_from(self, ranges: [Range]) -> Bool {
  0 <= @index < ranges.size and ranges[@index] == @range
}

pub spec fn is_free(ranges: [Range], line: Int) -> Bool {
  every range in ranges { not (range.low <= line <= range.high) }
}

pub spec fn are_apart(one: Range, other: Range) -> Bool {
  one.high < other.low or other.high < one.low
}

pub spec fn are_all_apart(ranges: [Range]) -> Bool {
  every later in 0..ranges.size {
    every earlier in 0..later { are_apart(ranges[earlier], ranges[later]) }
  }
}

// The range at `index` and the one that the overlap names both have its line.
pub spec fn Overlap.is_real(self, index: Int, ranges: [Range], others: [Range]) -> Bool {
  0 <= index < ranges.size
    and 0 <= @first < others.size
    and ranges[index].has(@line)
    and others[@first].has(@line)
}

// Items that start at the same line stay in order.
fn by_start(ranges: [Range]) -> List<Item> {
  claim every item in result { item.is_from(ranges) }
  claim every index, range in ranges { result.has(Item { index, range }) }
  claim every later in 0..result.size {
    every earlier in 0..later {
      result[earlier].range.low <= result[later].range.low
        and result[earlier].index != result[later].index
    }
  }

  var items = List.filled_by(ranges.size, index => Item { index, range: ranges[index] })
  items.sort_by_int(item => Int(item.range.low))
  items
}

// The items that the sweep has reached. Those that have ended are dropped as they come first.
type Reached { heap: Heap<Item> = Heap() }

fn is_earlier(one: Item, other: Item) -> Bool { one.index < other.index }

spec fn Reached.has(self, item: Item) -> Bool { @heap.items().has(item) }

fn Reached.add(edit self, item: Item) {
  claim every other: Item { @has(other) == (other == item or (old self).has(other)) }

  @heap.push(item, is_earlier)
}

// Returns the first item that goes as far as this line. Later calls can't ask about a lower one.
fn Reached.first_at(edit self, line: u32) -> Item? {
  claim every item: Item {
    if @has(item) { (old self).has(item) }
  }

  claim every item: Item {
    if (old self).has(item) { @has(item) or item.range.high < line }
  }

  claim if result is some(first) {
    @has(first) and first.range.high >= line
  } else {
    @heap.is_empty()
  }

  while @heap.peek() is some(first) {
    if first.range.high >= line { return first }
    @heap.pop(is_earlier)
  }

  none
}

// Has an overlap under the index of each range that shares a line with one before it.
pub fn with_earlier(ranges: [Range]) -> Map<Int, Overlap> {
  claim every index, overlap in result {
    overlap.first < index and overlap.is_real(index, ranges, ranges)
  }

  claim if result.is_empty() { are_all_apart(ranges) }

  var found = Map<Int, Overlap>(), reached = Reached {}
  items = by_start(ranges)
  for at, item in items {
    invariant every other: Item {
      if reached.has(other) { items[..at].has(other) }
    }

    invariant at == items.size or every passed in items[..at] {
      reached.has(passed) or passed.range.high < items[at].range.low
    }

    invariant if found.is_empty() {
      every later in 0..at {
        every earlier in 0..later { items[earlier].range.high < items[later].range.low }
      }
    }

    line = item.range.low

    // Of the ranges that hold this line, all but the first have their overlap already.
    if reached.first_at(line) is some(other) {
      later = max(item.index, other.index)
      if not found.has(later) {
        found[later] = Overlap { line, first: min(item.index, other.index) }
      }
    }

    reached.add(item)
  }

  found
}

// It holds all the passed items that go as far as this line, and none that starts after it.
spec fn Reached.is_sweep_of(self, passed: [Item], line: Int, ranges: [Range]) -> Bool {
  (every item in passed { @has(item) or item.range.high < line }) and every item: Item {
    if @has(item) { item.is_from(ranges) and item.range.low <= line }
  }
}

// Has an overlap under the index of each range that shares a line with any of the others.
pub fn with_others(ranges: [Range], others: [Range]) -> Map<Int, Overlap> {
  claim every index, overlap in result { overlap.is_real(index, ranges, others) }
  claim every index, range in ranges {
    result.has(index) or every other in others { are_apart(range, other) }
  }

  var found = Map<Int, Overlap>(), reached = Reached {}, next = 0
  if ranges.is_empty() or others.is_empty() { return found }

  ahead = by_start(others)
  items = by_start(ranges)
  spec var swept = 0
  for at, item in items {
    invariant every done in items[..at] {
      found.has(done.index) or every other in ahead { are_apart(done.range, other.range) }
    }

    invariant at == items.size or swept <= items[at].range.low

    // Whichever of the others holds the line that the sweep is at is still in `reached`.
    invariant 0 <= next <= ahead.size and reached.is_sweep_of(ahead[..next], swept, others)

    Range { low, high } = item.range
    spec swept = Int(low)
    while next < ahead.size and ahead[next].range.low <= low {
      invariant 0 <= next <= ahead.size and reached.is_sweep_of(ahead[..next], swept, others)

      reached.add(ahead[next])
      next += 1
    }

    if reached.first_at(low) is some(other) {
      found[item.index] = Overlap { line: low, first: other.index }
    } else if ahead.get(next) is some(other) and other.range.low <= high {
      found[item.index] = Overlap { line: other.range.low, first: other.index }
    }
  }

  found
}

pub spec fn is_ascending(ranges: [Range]) -> Bool {
  every later in 0..ranges.size {
    every earlier in 0..later { ranges[earlier].high < ranges[later].low }
  }
}

pub spec fn count_free(ranges: [Range], from: Int, to: Int) -> Int {
  range_list(from, to).count(line => is_free(ranges, line))
}

proof fn count_over_free(ranges: [Range], start: Int, from: Int, to: Int) {
  require start <= from <= to, every line in from..to { is_free(ranges, line) }
  claim count_free(ranges, start, to) == count_free(ranges, start, from) + to - from
}

proof fn count_over_taken(ranges: [Range], start: Int, from: Int, to: Int) {
  require start <= from <= to, every line in from..to { not is_free(ranges, line) }
  claim count_free(ranges, start, to) == count_free(ranges, start, from)
}

// Returns the parts of `whole` that none of the ranges has, in ascending order.
pub fn gaps(whole: Range, ranges: [Range]) -> List<Range> {
  claim every line: u32 {
    is_free(result, line) != (whole.has(line) and is_free(ranges, line))
  }

  claim is_ascending(result)
  claim result.sum(gap => gap.size()) == count_free(ranges, whole.low, whole.high + 1)

  var found = List<Range>(), next = Int(whole.low)
  items = by_start(ranges)
  for at, item in items {
    invariant every passed in items[..at] { passed.range.high < next }
    invariant every gap in found { gap.high < next }
    invariant every line: u32 {
      is_free(found, line) != (whole.has(line) and line < next and is_free(ranges, line))
    }

    invariant found.sum(gap => gap.size())
      == count_free(ranges, whole.low, min(next, whole.high + 1))

    spec start = min(next, whole.high + 1)
    spec middle = max(start, min(item.range.low, whole.high + 1))
    proof count_over_free(ranges, whole.low, start, middle)
    proof count_over_taken(
      ranges,
      whole.low,
      middle,
      min(max(next, item.range.high + 1), whole.high + 1),
    )
    last = min(Int(item.range.low) - 1, Int(whole.high))
    if next <= last { found.push(Range { low: u32(next), high: u32(last) }) }
    next = max(next, Int(item.range.high) + 1)
  }

  proof count_over_free(ranges, whole.low, min(next, whole.high + 1), whole.high + 1)
  if next <= whole.high { found.push(Range { low: u32(next), high: whole.high }) }
  found
}
