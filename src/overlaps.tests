// There are few lines, so that ranges often overlap, touch and start together.
type Few = u32 where it <= 11

fn ranges_of(ends: [(Few, Few)]) -> List<Range> {
  ends.map(((one, other)) => Range { low: min(one, other), high: max(one, other) })
}

fn lines_of(range: Range) -> List<u32> { List.filled_by(range.size(), at => range.low + u32(at)) }

// Tries each line in turn.
fn model_overlap(range: Range, others: [Range]) -> Overlap? {
  for line in range.low..=range.high {
    if others.find_where(other => other.has(line)) is some(first) { return Overlap { line, first } }
  }

  none
}

test "a range's overlap is its lowest line that an earlier one has" (ends: List<(Few, Few)>) {
  ranges = ranges_of(ends)
  found = with_earlier(ranges)
  for index, range in ranges {
    expect found.get(index) == model_overlap(range, ranges[..index])
  }
}

test "the widest ranges can overlap at the last line" {
  top = u32.max_value()
  expect with_earlier([Range { low: top, high: top }, Range { low: 0, high: top }])
    == Map.of_pairs([(1, Overlap { line: top, first: 0 })])
}

test "a range's overlap is its lowest line that any of the others has" (
  ends: List<(Few, Few)>,
  other_ends: List<(Few, Few)>,
) {
  ranges = ranges_of(ends)
  others = ranges_of(other_ends)
  found = with_others(ranges, others)
  for index, range in ranges { expect found.get(index) == model_overlap(range, others) }
}

test "the gaps have each line that's left, in order" (
  whole_ends: (Few, Few),
  ends: List<(Few, Few)>,
) {
  whole = ranges_of([whole_ends])[0]
  ranges = ranges_of(ends)
  expect gaps(whole, ranges).flat_map(lines_of)
    == lines_of(whole).filter(line => not ranges.any(range => range.has(line)))
}
