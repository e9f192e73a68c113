// Why the list reads back as the table that it was made from.
part of listing

spec fn declaration_text(field: Field, range: Range) -> [u8] {
  field.plural.bytes + " " + range_text(range)
}

spec fn range_text(range: Range) -> [u8] {
  signed_decimal(range.low) + "-" + signed_decimal(range.high)
}

spec fn route_text(entry: Entry) -> [u8] {
  signed_decimal(entry.route.line) + " " + (
    signed_decimal(entry.route.core) + " "
      + (signed_decimal(entry.route.priority) + " " + (entry.route.trigger.word.bytes + " "))
  )
}

spec fn comment_text(origin: Origin) -> [u8] {
  match origin {
    :row(number) => " row " + signed_decimal(number)
    :command_line => " --route"
  }
}

spec fn row_text(entry: Entry) -> [u8] { route_text(entry) + "#" + comment_text(entry.origin) }

spec fn rows_text(entries: [Entry]) -> [u8] { entries.flat_map(entry => row_text(entry) + "\n") }

spec fn text_of(table: Table) -> [u8] {
  declaration_text(:line, table.ranges.lines) + "\n" + (
    declaration_text(:core, table.ranges.cores) + "\n" + (
      declaration_text(:priority, table.ranges.priorities) + "\n"
        + rows_text(table.entries.values())
    )
  )
}

spec fn is_word(text: [u8]) -> Bool {
  text.size > 0 and every c in text { '#' < c <= 'z' }
}

spec fn is_plain(text: [u8]) -> Bool {
  every c in text { ' ' <= c <= 'z' }
}

proof fn word_splits_off(word: [u8], rest: [u8]) {
  require is_word(word)
  claim (word + " " + rest).word_list() == [word] + rest.word_list()
  claim word.word_list() == [word]
}

proof fn row_splits_off(text: [u8], rest: [u8]) {
  require is_plain(text)
  claim (text + "\n" + rest).line_list() == [text] + rest.line_list()
}

proof fn digits_read_back(number: u32) {
  claim is_word(signed_decimal(number)) and every c in signed_decimal(number) { '0' <= c <= '9' }
  claim number_meant(signed_decimal(number)) == number
}

proof fn declaration_reads_back(field: Field, range: Range) {
  claim is_plain(declaration_text(field, range))
  claim meaning(declaration_text(field, range)) == some(:declaration(field, range))

  digits_read_back(range.high)
  prove range_meant(range_text(range)) == range
  word_splits_off(field.plural, range_text(range))
  word_splits_off(range_text(range), [])
  text = declaration_text(field, range)
  prove not text.has('\r') and not text.has('#')
  prove text.word_list() == [field.plural.bytes, range_text(range)]
}

proof fn row_reads_back(entry: Entry) {
  claim is_plain(row_text(entry)) and meaning(row_text(entry)) == some(:route(entry.route))

  digits_read_back(entry.route.line)
  digits_read_back(entry.route.core)
  digits_read_back(entry.route.priority)
  line = signed_decimal(entry.route.line)
  core = signed_decimal(entry.route.core)
  priority = signed_decimal(entry.route.priority)
  trigger = entry.route.trigger.word.bytes
  prove is_word(trigger) and trigger_meant(trigger) == entry.route.trigger

  word_splits_off(trigger, [])
  word_splits_off(priority, trigger + " ")
  word_splits_off(core, priority + " " + (trigger + " "))
  word_splits_off(line, core + " " + (priority + " " + (trigger + " ")))
  prove route_text(entry).word_list() == [line, core, priority, trigger]

  comment = comment_text(entry.origin)
  prove is_plain(comment)
  prove not looks_broken(comment)
  prove is_plain(row_text(entry))
  prove row_text(entry).cut('#') == (route_text(entry), some(comment))
  prove line != "default"
}

proof fn rows_split(entries: [Entry]) {
  claim rows_text(entries).line_list() == entries.map(entry => row_text(entry))

  if entries.size > 0 {
    rows_split(entries[1..])
    row_reads_back(entries[0])
    prove rows_text(entries) == row_text(entries[0]) + "\n" + rows_text(entries[1..])
    row_splits_off(row_text(entries[0]), rows_text(entries[1..]))
  }
}

proof fn list_reads_back(table: Table) {
  claim is_list_of(text_of(table), table)

  declaration_reads_back(:line, table.ranges.lines)
  declaration_reads_back(:core, table.ranges.cores)
  declaration_reads_back(:priority, table.ranges.priorities)
  lines = declaration_text(:line, table.ranges.lines)
  cores = declaration_text(:core, table.ranges.cores)
  priorities = declaration_text(:priority, table.ranges.priorities)
  entries = table.entries.values()
  rows_split(entries)
  row_splits_off(lines, cores + "\n" + (priorities + "\n" + rows_text(entries)))
  prove text_of(table).line_list()
    == [lines, cores, priorities] + entries.map(entry => row_text(entry))
  prove every entry in entries { meaning(row_text(entry)) == some(:route(entry.route)) } by {
    row_reads_back(entry)
  }
}
