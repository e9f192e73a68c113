// Why a line can't have a route, whether a row or a --route asks for it.
import ./routes { Field, Range, Ranges, Settings }

pub type Refusal =
  | out_of_range(Field, number: u32, allowed: Range)
  | reserved(line: u32, reserving_row: Int)

// Checks the lines, then the core and then the priority.
pub fn of_routes(lines: Range, settings: Settings, ranges: Ranges) -> Refusal? {
  claim (result is none)
    == (ranges.allow(settings.route(lines.low)) and ranges.lines.has(lines.high))
  claim if result is some(refusal) {
    refusal is :out_of_range(field, number, allowed)
      and allowed == ranges.range(field)
      and not allowed.has(number)
      and if field is :line {
        lines.has(number)
      } else {
        number == settings.route(lines.low).number(field)
      }
  }

  of_lines(lines, ranges) else of_settings(settings, ranges)
}

// The refusal has the lowest line that's out of range.
pub fn of_lines(lines: Range, ranges: Ranges) -> Refusal? {
  :out_of_range(:line, try lines.lowest_outside(ranges.lines), ranges.lines)
}

pub fn of_settings(settings: Settings, ranges: Ranges) -> Refusal? {
  Settings { core, priority, .. } = settings
  if not ranges.cores.has(core) { return :out_of_range(:core, core, ranges.cores) }
  if ranges.priorities.has(priority) {
    none
  } else {
    :out_of_range(:priority, priority, ranges.priorities)
  }
}
