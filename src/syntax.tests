import ./samples { route }

test "spaces and comments are ignored" {
  expect parse_row(each("", " \t", "# 32 0 1 level-high")) == :blank
  expect parse_row("\t32  0\t1 level-high# UART") == :route(route(32, 0, 1))
}

test "each trigger has its word" {
  expect parse_row("1 2 3 edge-rising") == :route(route(1, 2, 3, :edge_rising))
  expect parse_row("1 2 3 edge-falling") == :route(route(1, 2, 3, :edge_falling))
  expect parse_row("1 2 3 level-high") == :route(route(1, 2, 3, :level_high))
  expect parse_row("1 2 3 level-low") == :route(route(1, 2, 3, :level_low))
  expect parse_row("1 2 3 edge") fails Mistake.bad_trigger("edge")
}

test "a number is decimal, even after a zero, or else hexadecimal" {
  expect parse_row("010 0xfF 4294967295 level-high") == :route(route(10, 255, 0xffff_ffff))
}

test "a number that has a sign or doesn't fit in 32 bits is refused" {
  word = each("-1", "+1", "1.0", "0x", "0x-1", "ff", "4294967296", "0x10000000000000020")
  expect parse_row("{word} 0 0 level-low") fails Mistake.bad_number(:line, word)
  expect parse_row("0 {word} 0 level-low") fails Mistake.bad_number(:core, word)
  expect parse_row("0 0 {word} level-low") fails Mistake.bad_number(:priority, word)
}

test "a declaration gives a range from low to high" {
  expect parse_row("lines 0x20-0xff") == :declaration(:line, Range { low: 32, high: 255 })
  expect parse_row("cores 0-0") == :declaration(:core, Range { low: 0, high: 0 })
  expect parse_row("priorities 1-7") == :declaration(:priority, Range { low: 1, high: 7 })

  word = each("4", "3-2", "-3", "0-", "0-1-2", "0..3", "0-4294967296")
  expect parse_row("cores {word}") fails Mistake.bad_range(:core, word)
}

test "a row with the wrong words is refused" {
  row = each("cores", "cpus 0-3", "cores 0 - 3 x", "32 0", "32 0 1", "32 0 1 level-high UART")
  expect parse_row(row) fails Mistake.bad_shape
}

test "a comment can't hide a route behind a carriage return" {
  expect parse_row("# UART\r32 0 1 level-high") fails Mistake.stray_carriage_return
}

test "a line break in a comment is named, since it can't be seen" {
  c = each('\u{b}', '\u{c}', '\u{85}', '\u{2028}', '\u{2029}')
  expect line_break_in("UART{c}")?.code_point == "U+{Int(c).hex(4).upper_ascii()}"
}

test "a form feed outside a comment is just a space" {
  expect parse_row(each("\u{c}", "\u{c}# page 2")) == :blank
}

test "any route reads back as it was written" (written: Route) {
  text = "{written.line} 0x{written.core.hex(1)} {written.priority} {written.trigger.word}"
  expect parse_row(text) == :route(written)
}

test "a span is spelled like a declared range" {
  settings = route(0, 1, 3).settings()
  expect parse_row("40-0x2f 1 3 level-high") == :span(Range { low: 40, high: 47 }, settings)
  expect parse_row("40-40 1 3 level-high") == :span(Range { low: 40, high: 40 }, settings)

  word = each("47-40", "40-", "40-41-42", "40-4294967296")
  expect parse_row("{word} 1 3 level-high") fails Mistake.bad_range(:line, word)
}

test "only a decimal start may have an end without 0x" (one: u32, other: u32) {
  (low, high) = (min(one, other), max(one, other))
  settings = route(0, 1, 3).settings()
  (shape, field, statement) = each(
    ("lines ENDS", Field.line, Statement.declaration(:line, Range { low, high })),
    ("cores ENDS", Field.core, Statement.declaration(:core, Range { low, high })),
    ("priorities ENDS", Field.priority, Statement.declaration(:priority, Range { low, high })),
    ("reserved ENDS", Field.line, Statement.reserved(Range { low, high })),
    ("ENDS 1 3 level-high", Field.line, Statement.span(Range { low, high }, settings)),
  )
  for word in ["{low}-{high}", "{low}-0x{high.hex(1)}", "0x{low.hex(1)}-0x{high.hex(1)}"] {
    expect parse_row(shape.replace("ENDS", word)) == statement
  }

  for end in ["{other}", other.hex(1)] {
    word = "0x{one.hex(1)}-{end}"
    expect parse_row(shape.replace("ENDS", word)) fails Mistake.mixed_bases(field, word)
  }
}

test "a range that's wrong in another way isn't said to need 0x" {
  word = each("0x3", "0x3-0x2", "0x0-0x", "0xg-3", "0x100000000-3", "0-f")
  expect parse_row("cores {word}") fails Mistake.bad_range(:core, word)
}

test "a line or a span can be reserved" {
  expect parse_row("reserved 0x32") == :reserved(Range { low: 50, high: 50 })
  expect parse_row("reserved 50-59") == :reserved(Range { low: 50, high: 59 })
  expect parse_row("reserved 59-50") fails Mistake.bad_range(:line, "59-50")
  expect parse_row("reserved all") fails Mistake.bad_number(:line, "all")
  expect parse_row(each("reserved", "reserved 50 51")) fails Mistake.bad_shape
}

test "a default is a route without a line" {
  expect parse_row("default 0 7 level-high") == :default(route(0, 0, 7).settings())
  expect parse_row("default x 7 level-high") fails Mistake.bad_number(:core, "x")
  expect parse_row(each("default", "default 0", "default 0 7")) fails Mistake.bad_shape
}

test "a route by itself is spelled as in a single row" {
  value = each("44 2 1 level-low", " 0x2c  02\t1 level-low ")
  expect parse_route(value) == route(44, 2, 1, :level_low)
  expect parse_route("-1 2 1 level-low") fails Mistake.bad_number(:line, "-1")
  expect parse_route("44 x 1 level-low") fails Mistake.bad_number(:core, "x")
  expect parse_route("44 2 1 low") fails Mistake.bad_trigger("low")
}

test "no other kind of row is a route by itself" {
  value = each(
    "",
    "44 2 1",
    "44-44 2 1 level-low",
    "0x2c-44 2 1 level-low",
    "default 2 1 level-low",
    "reserved 44",
    "cores 0-3",
  )
  expect parse_route(value) fails Mistake.not_one_route
}

test "a route by itself has no comment and no line break" {
  mark = each("#", " # UART", "\n", "\r", "\r\n")
  value = each("44 2 1 level-low{mark}", "44 2{mark} 1 level-low", "{mark}44 2 1 level-low")
  expect parse_route(value) fails Mistake.not_one_route
}
