// Reads one row of a table's text. A row is blank, or one of these:
//
//   cores 0-3             # a declaration
//   0x20 1 5 level-high   # line, core, priority, trigger
//   40-47 1 3 level-low   # a span, which routes each of its lines
//   reserved 50-59        # a line or a span that must have no route
//   default 0 7 level-low # the route of every line that no row lists or reserves
import ./routes { Field, Range, Route, Settings, Trigger }

pub type Statement =
  | blank
  | declaration(Field, Range)
  | route(Route)
  | span(Range, Settings)
  | reserved(Range)
  | default(Settings)

// Some editors start a new line at one of these, so a comment could swallow the route after it.
pub table LineBreak   | text: Str  | code_point: Str {
  vertical_tab        | "\u{b}"    | "U+000B"
  form_feed           | "\u{c}"    | "U+000C"
  next_line           | "\u{85}"   | "U+0085"
  line_separator      | "\u{2028}" | "U+2028"
  paragraph_separator | "\u{2029}" | "U+2029"
}

pub type Mistake =
  | stray_carriage_return
  | break_in_comment(LineBreak)
  | bad_shape
  | not_one_route
  | bad_number(Field, word: Text)
  | bad_range(Field, word: Text)
  | mixed_bases(Field, word: Text)
  | bad_trigger(word: Text)

// What a row says according to README.md, or none if it isn't a valid row. This and the spec
// functions below share no code with the parser, so that one slip can't change both.
pub spec fn meaning(text: [u8]) -> Statement? {
  opaque

  if text.has('\r') { return none }
  if text.cut('#').1 is some(comment) and looks_broken(comment) { return none }
  words = text.cut('#').0.word_list()
  if words.size == 0 { return :blank }
  if words.size == 2 and words[0] == "reserved" {
    if number_meant(words[1]) is some(line) { return :reserved(Range { low: line, high: line }) }
    return :reserved(try range_meant(words[1]))
  }

  if words.size == 2 {
    return :declaration(try field_meant(words[0]), try range_meant(words[1]))
  }

  if words.size != 4 { return none }
  core = try number_meant(words[1])
  priority = try number_meant(words[2])
  trigger = try trigger_meant(words[3])
  if words[0] == "default" { return :default(Settings { core, priority, trigger }) }
  if number_meant(words[0]) is some(line) { return :route(Route { line, core, priority, trigger }) }
  :span(try range_meant(words[0]), Settings { core, priority, trigger })
}

// What a value of --route says, or none if it isn't a single row's route with no comment.
pub spec fn route_meant(value: [u8]) -> Route? {
  if value.has('#') or value.has('\n') { return none }
  if meaning(value) is some(:route(route)) { route } else { none }
}

// These are Unicode's mandatory line breaks, apart from LF and CR.
pub spec fn looks_broken(comment: [u8]) -> Bool {
  comment.contains("\u{b}")
    or comment.contains("\u{c}")
    or comment.contains("\u{85}")
    or comment.contains("\u{2028}")
    or comment.contains("\u{2029}")
}

spec fn field_meant(word: [u8]) -> Field? {
  if word == "lines" { return :line }
  if word == "cores" { return :core }
  if word == "priorities" { return :priority }
  none
}

pub spec fn trigger_meant(word: [u8]) -> Trigger? {
  if word == "edge-rising" { return :edge_rising }
  if word == "edge-falling" { return :edge_falling }
  if word == "level-high" { return :level_high }
  if word == "level-low" { return :level_low }
  none
}

pub spec fn range_meant(word: [u8]) -> Range? {
  dash = try word.find('-')
  if word.starts_with("0x") and not word[dash + 1..].starts_with("0x") { return none }
  low = try number_meant(word[..dash])
  high = try number_meant(word[dash + 1..])
  if low > high { none } else { Range { low, high } }
}

pub spec fn number_meant(word: [u8]) -> u32? {
  number = try if word.starts_with("0x") {
    word[2..].parse_digits(16)
  } else {
    word.parse_digits(10)
  }

  if 0 <= number < 1 << 32 { u32(number) } else { none }
}

pub fn parse_row(text: Str) -> Statement fails Mistake {
  claim if succeeds { meaning(text) == result } else { meaning(text) is none }

  // Some editors show a lone CR as a line break, so a comment could swallow the route after it.
  if text.has('\r') { fail Mistake.stray_carriage_return }

  (content, comment) = text.cut('#')
  if comment is some(remark) and line_break_in(remark) is some(found) {
    fail Mistake.break_in_comment(found)
  }

  match content.words().list() {
    [] => :blank
    ["reserved", lines] => :reserved(
      if parse_number(lines) is some(line) { Range.single(line) } else { parse_span(lines) }
    )
    [plural, word] => {
      field = Field.all.first_where(known => known.plural == plural) else fail Mistake.bad_shape
      :declaration(field, parse_range(field, word))
    }
    ["default", core, priority, trigger] => :default(parse_settings(core, priority, trigger))
    [lines, core, priority, trigger] => if parse_number(lines) is some(line) {
      :route(parse_settings(core, priority, trigger).route(line))
    } else {
      :span(parse_span(lines), parse_settings(core, priority, trigger))
    }
    else => fail Mistake.bad_shape
  }
}

pub fn parse_route(value: Str) -> Route fails Mistake {
  claim if succeeds { route_meant(value) == result } else { route_meant(value) is none }

  if value.has('#') or value.has('\r') or value.has('\n') { fail Mistake.not_one_route }
  [first, core, priority, trigger] = value.words().list() else fail Mistake.not_one_route
  line = parse_number(first) else {
    // This only asks whether a span was meant. parse_range would fail with a span's own mistakes,
    // and so ask for 0x at both ends of one that a --route can't have anyway.
    if first == "default" or parse_ends(first) is not none { fail Mistake.not_one_route }
    fail Mistake.bad_number(:line, first)
  }

  parse_settings(core, priority, trigger).route(line)
}

fn line_break_in(comment: Str) -> LineBreak? {
  claim (result is not none) == looks_broken(comment)

  LineBreak.all.first_where(line_break => comment.contains(line_break.text))
}

// A word such as `-1` was meant as a number, and one such as `47-40` as a span.
fn parse_span(word: Str) -> Range {
  claim if succeeds { range_meant(word) == result } else { range_meant(word) is none }

  if parse_number(word.cut('-').0) is none { fail Mistake.bad_number(:line, word) }
  parse_range(:line, word)
}

fn parse_settings(core: Str, priority: Str, trigger: Str) -> Settings {
  Settings {
    core: parse_field(:core, core),
    priority: parse_field(:priority, priority),
    trigger: parse_trigger(trigger),
  }
}

fn parse_field(field: Field, word: Str) -> u32 {
  parse_number(word) else fail Mistake.bad_number(field, word)
}

fn parse_trigger(word: Str) -> Trigger {
  claim if succeeds { trigger_meant(word) == result } else { trigger_meant(word) is none }

  Trigger.all.first_where(trigger => trigger.word == word) else fail Mistake.bad_trigger(word)
}

fn parse_range(field: Field, word: Str) -> Range {
  claim if succeeds { range_meant(word) == result } else { range_meant(word) is none }

  if mixes_bases(word) { fail Mistake.mixed_bases(field, word) }
  parse_ends(word) else fail Mistake.bad_range(field, word)
}

// A datasheet writes 0x20 to 0x40 as `0x20-40`, so nobody can tell which base such an end is in.
fn mixes_bases(word: Str) -> Bool {
  (first, some(last)) = word.cut('-') else return false
  first.starts_with("0x") and parse_number(first) is not none and not last.starts_with("0x")
}

fn parse_ends(word: Str) -> Range? {
  (first, last) = word.cut('-')
  low = try parse_number(first)
  high = try parse_number(try last)
  if low <= high { Range { low, high } } else { none }
}

fn parse_number(word: Str) -> u32? {
  claim result == number_meant(word)

  number = if word.strip_prefix("0x") is some(digits) {
    digits.parse_digits(16)
  } else {
    word.parse_digits(10)
  }

  u32.of(try number)
}
