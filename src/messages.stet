// The words in which the command reports what's wrong.
import ./comparing { Mismatch }
import ./decoder { Undecoded }
import ./loading { Problem, max_bulk_routes }
import ./output { Unsuitable }
import ./overriding { Unusable }
import ./refusals { Refusal }
import ./routes { Range, Route, Trigger }
import ./routing { Origin, Entry }
import ./syntax { Mistake }

pub spec fn names_row(message: [u8], number: Int) -> Bool { message.starts_with("row {number}: ") }

pub spec fn names_origin(message: [u8], origin: Origin) -> Bool {
  match origin {
    :row(number) => names_row(message, number)
    :command_line => message.starts_with("--route: ")
  }
}

pub fn describe_problem(problem: Problem) -> Text {
  claim if problem.row() is some(row) { names_row(result, row) }

  match problem {
    :unreadable(row, mistake) => "row {row}: {describe_mistake(mistake)}"
    :refused(row, refusal) => "row {row}: {describe_refusal(refusal)}"
    :listed_twice(row, line, first_row) =>
      "row {row}: line {line} is already listed in row {first_row}"
    :declared_twice(row, field, first_row) =>
      "row {row}: the range of {field.plural} is already declared in row {first_row}"
    :second_default(row, first_row) => "row {row}: the default is already given in row {first_row}"
    :undeclared(field) => "a row `{field.plural} LOW-HIGH` has to declare the {field.plural}"
    :too_many_routes =>
      "too many routes: spans and the default may give {max_bulk_routes.with_commas()} in all"
  }
}

pub fn describe_unusable(unusable: Unusable) -> Text {
  match unusable {
    :unreadable(value, mistake) => "--route `{value}`: {describe_mistake(mistake)}"
    :given_twice(line) => "--route: line {line} is given twice"
    :refused(route, refusal) => "--route {spelled(route)}: {describe_refusal(refusal)}"
  }
}

pub table describe_unsuitable(unsuitable: Unsuitable) -> Str {
  :is_the_table     => "--out would overwrite the table"
  :shared_with_list => "--list and --out can't both use standard output"
  :character_device => "--out is a terminal or another character device"
}

const numbers = "from 0 to {u32.max_value()}"

fn describe_mistake(mistake: Mistake) -> Text {
  match mistake {
    :stray_carriage_return => "a carriage return isn't followed by a line feed"
    :break_in_comment(found) =>
      "the comment holds {found.code_point}, which some editors show as a line break"
    :bad_shape =>
      "expected `LINE CORE PRIORITY TRIGGER`, or `lines`, `cores` or `priorities` and `LOW-HIGH`"
        + ", or `reserved LINE`, or `default CORE PRIORITY TRIGGER`"
    :not_one_route =>
      "expected one route, as `LINE CORE PRIORITY TRIGGER`, with no span, comment or line break"
    :bad_number(field, word) => "{field.name} `{word}` isn't a number {numbers}"
    :bad_range(field, word) =>
      "{field.plural} `{word}` isn't LOW-HIGH, with numbers {numbers} and the lower first"
    :mixed_bases(field, word) => "{field.plural} `{word}` needs 0x at both ends"
    :bad_trigger(word) => {
      choices = Trigger.all.map(trigger => trigger.word).join(", ")
      "trigger `{word}` isn't one of {choices}"
    }
  }
}

fn describe_refusal(refusal: Refusal) -> Text {
  match refusal {
    :out_of_range(field, number, Range { low, high }) =>
      "{field.name} {number} is outside the declared range {low}-{high}"
    :reserved(line, reserving_row) => "line {line} is reserved in row {reserving_row}"
  }
}

pub fn describe_undecoded(undecoded: Undecoded) -> Text {
  match undecoded {
    :refused(reason) => "the decoder refused the blob: {reason}"
    :impossible_count(count) => "the decoder counted {count} routes, more than the blob can hold"
  }
}

pub fn describe_mismatch(mismatch: Mismatch) -> Text {
  claim if mismatch is :changed(entry, _) | :repeated(entry, _) | :missing(entry) {
    names_origin(result, entry.origin)
  }

  match mismatch {
    :changed(entry, decoded) => "{written(entry)}, but the decoder returned {spelled(decoded)}"
    :repeated(entry, decoded) =>
      "{written(entry)}, but the decoder returned that line again, as {spelled(decoded)}"
    :missing(entry) => "{written(entry)}, but the decoder returned no valid route for that line"
    :unlisted(decoded) => "the decoder returned {spelled(decoded)}, but no row has that line"
    :invalid(position) =>
      "the decoder's route {position} is outside the declared ranges, or the decoder panicked on it"
  }
}

fn written(entry: Entry) -> Text { "{entry.origin.spelled()}: wrote {spelled(entry.route)}" }

fn spelled(route: Route) -> Text { "`{route.spelled()}`" }
