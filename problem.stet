// What can be wrong with the values for a register.

import ./field { Field }

pub type Problem =
  | out_of_range(field: Text, value: i128, low: i128, high: i128)
  // The value is in range, but another rule of the field's type forbids it.
  | forbidden(field: Text, value: i128)
  // Each field is fine by itself, but the record breaks the rule with this source, and none before
  // it. `values` has every field's name and number, in declared order.
  | broken_rule(rule: Text, values: List<(Text, i128)>)
  // These three are about the names of values that weren't given as a record.
  | missing_field(Text)
  | repeated_field(Text)
  | unknown_field(Text)
  // These are `out_of_range` and `forbidden`, for a number that a change keeps from its reply.
  | reply_out_of_range(field: Text, value: i128, low: i128, high: i128)
  | reply_forbidden(field: Text, value: i128)
  // A change's reply isn't as long as its frame. These are numbers of bytes.
  | wrong_reply_size(expected: Int, actual: Int)
  // A change keeps this field, and its reply differs from what the write at this index leaves
  // there.
  | reply_disagrees(field: Text, in_reply: i128, write: Int, left: i128)
  // A change keeps some field, and the write at this index may be to the same register. It has the
  // change's address, but only one of its record type and its command.
  | other_record_type(write: Int)
  | other_command(write: Int)

Problem is Shown {
  fn text(self) -> Text {
    match self {
      :out_of_range(field, value, low, high) => outside(field, value, low, high)
      :forbidden(field, value) => forbidden(field, value)
      :broken_rule(rule, values) => {
        listed = values.map(((field, value)) => "{field} = {value}").join(", ")
        "the fields break the rule `{rule}` ({listed})"
      }
      :missing_field(field) => "{field} has no value"
      :repeated_field(field) => "{field} has more than one value"
      :unknown_field(field) => "there's no field named {field}"
      :reply_out_of_range(field, value, low, high) =>
        "in the reply, {outside(field, value, low, high)}"
      :reply_forbidden(field, value) => "in the reply, {forbidden(field, value)}"
      :wrong_reply_size(expected, actual) =>
        "the reply has {actual.with_noun("byte", "bytes")}, not {expected}"
      :reply_disagrees(field, in_reply, write, left) =>
        "{field} = {in_reply} in the reply, but write {write} leaves {left}"
      :other_record_type(write) =>
        "write {write} may be to the same register, but has another record type"
      :other_command(write) => "write {write} may be to the same register, but has another command"
    }
  }
}

fn outside(field: Str, value: i128, low: i128, high: i128) -> Text {
  "{field} = {value} is outside {low}..={high}"
}

fn forbidden(field: Str, value: i128) -> Text { "{field} = {value} is forbidden by its type" }

// Whether this names a field whose value is outside its range, with that value and range.
pub spec fn is_offense(problem: Problem, fields: [Field], values: [i128]) -> Bool {
  values.size == fields.size and any i, field in fields {
    not (field.low <= values[i] <= field.high)
      and problem == :out_of_range(field.name, values[i], field.low, field.high)
  }
}

// Names each field whose value is outside its range, in order.
pub fn range_problems(fields: [Field], values: [i128]) -> List<Problem> {
  require values.size == fields.size

  claim result.is_empty() == every i, field in fields { field.low <= values[i] <= field.high }
  claim every i, field in fields {
    field.low <= values[i] <= field.high
      or result.has(:out_of_range(field.name, values[i], field.low, field.high))
  }

  claim every problem in result { is_offense(problem, fields, values) }

  var problems = List<Problem>()
  for i, field in fields {
    if not field.allows(values[i]) {
      problems.push(:out_of_range(field.name, values[i], field.low, field.high))
    }
  }

  problems
}

// Adds a problem for each forbidden value, in order. `is_forbidden` gets an index and its value.
pub fn add_forbidden(
  edit problems: List<Problem>,
  fields: [Field],
  values: [i128],
  is_forbidden: fn(Int, i128) -> Bool,
) {
  require values.size == fields.size

  claim problems.is_empty()
    == ((old problems).is_empty() and every i, value in values { not is_forbidden(i, value) })
  claim every problem in problems { (old problems).has(problem) or problem is :forbidden(_, _) }

  for i, field in fields {
    if is_forbidden(i, values[i]) { problems.push(:forbidden(field.name, values[i])) }
  }
}
