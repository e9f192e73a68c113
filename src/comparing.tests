import ./samples { route, table_of }

const timer = route(32, 0, 7)
const uart = route(33, 1, 3)
const timer_entry = Entry { origin: :row(1), route: timer }
const uart_entry = Entry { origin: :row(2), route: uart }

fn mismatches_in(answers: [Route?]) -> List<Mismatch> { compare(table_of([timer, uart]), answers) }

test "the table's routes match in any order" {
  expect mismatches_in([timer, uart]) == []
  expect mismatches_in([uart, timer]) == []
  expect compare(table_of([]), []) == []
}

test "a change to a core, a priority or a trigger names the entry" {
  wrong = each(route(33, 2, 3), route(33, 1, 4), route(33, 1, 3, :level_low))
  expect mismatches_in([timer, wrong]) == [:changed(uart_entry, wrong)]
}

test "a dropped route doesn't put the blame on the entries after it" {
  expect mismatches_in([uart]) == [:missing(timer_entry)]
}

test "a repeated route can't stand in for a dropped one" {
  expect mismatches_in([timer, timer]) == [:repeated(timer_entry, timer), :missing(uart_entry)]
}

test "an extra answer is a mismatch, even when every entry came back" {
  extra = route(34, 0, 1)
  expect mismatches_in([timer, uart, extra]) == [:unlisted(extra)]
  expect mismatches_in([timer, uart, uart]) == [:repeated(uart_entry, uart)]
  expect mismatches_in([timer, none, uart]) == [:invalid(2)]
}
