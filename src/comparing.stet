// Compares what the decoder returned with the table. Order doesn't matter.
import ./routes { Route }
import ./routing { Entry, Table }

pub type Mismatch =
  | changed(Entry, decoded: Route)   // The entry's line came back with other settings.
  | repeated(Entry, decoded: Route)  // The entry's line came back again.
  | missing(Entry)
  | unlisted(decoded: Route)
  | invalid(position: Int)  // This answer, counting from 1, wasn't a valid route.

pub fn Mismatch.entry(self) -> Entry? {
  match self {
    :changed(entry, _) | :repeated(entry, _) | :missing(entry) => entry
    :unlisted(_) | :invalid(_) => none
  }
}

spec fn is_listed(table: Table, answer: Route?) -> Bool {
  answer is some(route) and table.entries.get(route.line) is some(entry) and entry.route == route
}

spec fn times_decoded(answers: [Route?], route: Route) -> Int {
  answers.count(answer => answer == some(route))
}

pub spec fn names(mismatches: [Mismatch], entry: Entry) -> Bool {
  mismatches.any(mismatch => mismatch.entry() == entry)
}

// The decoder returned each of the table's routes once, and nothing else.
pub spec fn is_exact(table: Table, answers: [Route?]) -> Bool {
  (every answer in answers { is_listed(table, answer) })
    and (every _, entry in table.entries { times_decoded(answers, entry.route) == 1 })
}

// The mismatch really happened, and any entry that it names is the table's.
spec fn has_happened(table: Table, answers: [Route?], mismatch: Mismatch) -> Bool {
  match mismatch {
    :changed(entry, decoded) => answers.has(some(decoded))
      and table.entries.get(decoded.line) == entry
      and decoded != entry.route
    :repeated(entry, decoded) => answers.has(some(decoded))
      and table.entries.get(decoded.line) == entry
      and answers_for_line(answers, decoded.line) > 1
    :missing(entry) => table.entries.get(entry.route.line) == entry
      and answers_for_line(answers, entry.route.line) == 0
    :unlisted(decoded) => answers.has(some(decoded)) and not table.entries.has(decoded.line)
    :invalid(position) => 1 <= position <= answers.size and answers[position - 1] is none
  }
}

spec fn answers_for_line(answers: [Route?], line: u32) -> Int {
  answers.count(answer => answer is some(route) and route.line == line)
}

// The answer at this position is one of the table's routes, or else it's among the mismatches.
spec fn is_accounted_for(
  table: Table,
  position: Int,
  answer: Route?,
  mismatches: [Mismatch],
) -> Bool {
  route = answer
    else return any mismatch in mismatches { mismatch is :invalid(at) and at == position }
  entry = table.entries.get(route.line) else return mismatches.has(:unlisted(route))
  entry.route == route
    or mismatches.has(:changed(entry, route))
    or mismatches.has(:repeated(entry, route))
}

// The mismatches have every entry and every answer that's wrong, and nothing that didn't happen.
pub spec fn is_full_report(table: Table, answers: [Route?], mismatches: [Mismatch]) -> Bool {
  (every _, entry in table.entries {
    times_decoded(answers, entry.route) == 1 or names(mismatches, entry)
  })
    and (every index, answer in answers { is_accounted_for(table, index + 1, answer, mismatches) })
    and (every mismatch in mismatches { has_happened(table, answers, mismatch) })
}

// An answer of none stands for a route that wasn't valid.
pub fn compare(table: Table, answers: [Route?]) -> List<Mismatch> {
  claim result.is_empty() == is_exact(table, answers)
  claim is_full_report(table, answers, result)

  var mismatches = List<Mismatch>(), seen = Set<u32>()
  for index, answer in answers {
    invariant every mismatch in mismatches { has_happened(table, answers, mismatch) }
    invariant every at in 0..index { is_accounted_for(table, at + 1, answers[at], mismatches) }
    invariant every line, _ in table.entries {
      seen.has(line) == (answers_for_line(answers[..index], line) > 0)
    }

    invariant every line, entry in table.entries {
      if seen.has(line) {
        times_decoded(answers[..index], entry.route) == 1 or names(mismatches, entry)
      } else {
        times_decoded(answers[..index], entry.route) == 0
      }
    }

    invariant if mismatches.is_empty() {
      every earlier in answers[..index] { is_listed(table, earlier) }
    } else {
      not is_exact(table, answers)
    }

    decoded = answer else {
      mismatches.push(:invalid(index + 1))
      continue
    }

    entry = table.entries.get(decoded.line) else {
      mismatches.push(:unlisted(decoded))
      continue
    }

    if seen.has(decoded.line) {
      mismatches.push(:repeated(entry, decoded))
    } else if decoded != entry.route {
      mismatches.push(:changed(entry, decoded))
    }

    seen.add(decoded.line)
  }

  for line, entry in table.entries {
    invariant every mismatch in mismatches { has_happened(table, answers, mismatch) }
    invariant every at, answer in answers { is_accounted_for(table, at + 1, answer, mismatches) }
    invariant every key, other in table.entries {
      if seen.has(key) or not _rest.has(key) {
        times_decoded(answers, other.route) == 1 or names(mismatches, other)
      }
    }

    invariant if mismatches.is_empty() {
      every answer in answers { is_listed(table, answer) }
    } else {
      not is_exact(table, answers)
    }

    if not seen.has(line) { mismatches.push(:missing(entry)) }
  }

  mismatches
}
