// Reads one row of a table's text. A row is blank, a declaration or a route:
//
//   cores 0-3             # a declaration
//   0x20 1 5 level-high   # line, core, priority, trigger
import ./routes { Field, Range, Route, Trigger }

pub type Statement = blank | declaration(Field, Range) | route(Route)

pub type Mistake =
  | stray_carriage_return
  | bad_shape
  | bad_number(Field, word: Text)
  | bad_range(Field, word: Text)
  | bad_trigger(word: Text)

pub fn parse_row(text: Str) -> Statement fails Mistake {
  // Some editors show a lone CR as a line break, so a comment could swallow the route after it.
  if text.has('\r') { fail Mistake.stray_carriage_return }

  (content, _) = text.cut('#')
  match content.words().list() {
    [] => :blank
    [plural, word] => {
      field = Field.all.first_where(known => known.plural == plural) else fail Mistake.bad_shape
      :declaration(field, parse_range(word) else fail Mistake.bad_range(field, word))
    }
    [line, core, priority, trigger] => :route(Route {
      line: parse_field(:line, line),
      core: parse_field(:core, core),
      priority: parse_field(:priority, priority),
      trigger: parse_trigger(trigger),
    })
    else => fail Mistake.bad_shape
  }
}

fn parse_field(field: Field, word: Str) -> u32 {
  parse_number(word) else fail Mistake.bad_number(field, word)
}

fn parse_trigger(word: Str) -> Trigger {
  Trigger.all.first_where(trigger => trigger.word == word) else fail Mistake.bad_trigger(word)
}

fn parse_range(word: Str) -> Range? {
  (first, last) = word.cut('-')
  low = try parse_number(first)
  high = try parse_number(try last)
  if low <= high { Range { low, high } } else { none }
}

fn parse_number(word: Str) -> u32? {
  number = if word.strip_prefix("0x") is some(digits) {
    digits.parse_digits(16)
  } else {
    word.parse_digits(10)
  }

  u32.of(try number)
}
