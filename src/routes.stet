// What a route is, and the ranges that a board allows for its numbers.

// `word` is how a table spells the mode, and `code` is how a blob stores it.
pub table Trigger | word: Str      | code: u32 {
  edge_rising     | "edge-rising"  | 0
  edge_falling    | "edge-falling" | 1
  level_high      | "level-high"   | 2
  level_low       | "level-low"    | 3
}

pub data Route { line: u32, core: u32, priority: u32, trigger: Trigger }

// A route without its line.
pub data Settings { core: u32, priority: u32, trigger: Trigger }

// Both ends are included.
pub data Range { low: u32, high: u32 } where low <= high

pub data Ranges { lines: Range, cores: Range, priorities: Range }

// The numbers of a route. `plural` is the word that declares the range of each.
pub table Field | plural: Str {
  line          | "lines"
  core          | "cores"
  priority      | "priorities"
}

pub fn Route.number(self, field: Field) -> u32 {
  claim result == [@line, @core, @priority][Int(field)]

  match field {
    :line => @line
    :core => @core
    :priority => @priority
  }
}

pub fn Route.settings(self) -> Settings {
  Settings { core: @core, priority: @priority, trigger: @trigger }
}

pub fn Settings.route(self, line: u32) -> Route {
  claim result == Route { line, core: @core, priority: @priority, trigger: @trigger }

  Route { line, core: @core, priority: @priority, trigger: @trigger }
}

// Spells a route as a table does.
pub fn Route.spelled(self) -> Text { "{@line} {@core} {@priority} {@trigger.word}" }

pub fn Ranges.range(self, field: Field) -> Range {
  claim result == [@lines, @cores, @priorities][Int(field)]

  match field {
    :line => @lines
    :core => @cores
    :priority => @priorities
  }
}

pub fn Range.single(number: u32) -> Range { Range { low: number, high: number } }

pub fn Range.has(self, number: u32) -> Bool { @low <= number <= @high }

pub fn Range.size(self) -> Int { Int(@high) - Int(@low) + 1 }

pub fn Range.lowest_outside(self, allowed: Range) -> u32? {
  if not allowed.has(@low) { return @low }
  if @high > allowed.high { allowed.high + 1 } else { none }
}

pub fn Ranges.allow(self, route: Route) -> Bool {
  claim result
    == (@lines.low <= route.line <= @lines.high
      and @cores.low <= route.core <= @cores.high
      and @priorities.low <= route.priority <= @priorities.high)

  @lines.has(route.line) and @cores.has(route.core) and @priorities.has(route.priority)
}
