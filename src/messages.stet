// The words in which the command reports what's wrong.
import ./loading { Problem }
import ./routes { Range, Trigger }
import ./routing { Refusal }
import ./syntax { Mistake }

pub fn describe_problem(problem: Problem) -> Text {
  match problem {
    :unreadable(row, mistake) => "row {row}: {describe_mistake(mistake)}"
    :refused(row, refusal) => "row {row}: {describe_refusal(refusal)}"
    :declared_twice(row, field, first_row) =>
      "row {row}: the range of {field.plural} is already declared in row {first_row}"
    :undeclared(field) => "a row `{field.plural} LOW-HIGH` has to declare the {field.plural}"
  }
}

const numbers = "from 0 to {u32.max_value()}"

fn describe_mistake(mistake: Mistake) -> Text {
  match mistake {
    :stray_carriage_return => "a carriage return isn't followed by a line feed"
    :bad_shape =>
      "expected `LINE CORE PRIORITY TRIGGER`, or `lines`, `cores` or `priorities` and `LOW-HIGH`"
    :bad_number(field, word) => "{field.name} `{word}` isn't a number {numbers}"
    :bad_range(field, word) =>
      "{field.plural} `{word}` isn't LOW-HIGH, with numbers {numbers} and the lower first"
    :bad_trigger(word) => {
      choices = Trigger.all.map(trigger => trigger.word).join(", ")
      "trigger `{word}` isn't one of {choices}"
    }
  }
}

fn describe_refusal(refusal: Refusal) -> Text {
  match refusal {
    :out_of_range(field, number, Range { low, high }) =>
      "{field.name} {number} is outside the declared range {low}-{high}"
    :listed_twice(first) => "line {first.route.line} is already listed in row {first.number}"
  }
}
