// Matches names and numbers to a record's fields, and finds what's wrong with them.

import ./field { Field }
import ./problem { Problem, range_problems }

// The numbers for a write, which may be out of range. If there's a flaw, a field may be missing or
// repeated.
pub data Numbers {
  fields: List<Field>,
  values: List<i128>,

  // These are its problems other than ranges, which took the record's type to find.
  flaws: List<Problem>,
} where values.size == fields.size

pub fn Numbers.problems(self) -> List<Problem> { range_problems(@fields, @values) + @flaws }

// What a write comes to: a value for each field of its frame, or else its problems. A change
// that's refused may have none, if it keeps fields from a write that has.
pub type Outcome = sends(List<i128>) | refused(List<Problem>)

pub fn Numbers.outcome(self) -> Outcome {
  problems = @problems()
  if problems.is_empty() { :sends(@values) } else { :refused(problems) }
}

pub spec fn is_in_range(numbers: Numbers, i: Int) -> Bool {
  require 0 <= i < numbers.fields.size

  numbers.fields[i].low <= numbers.values[i] <= numbers.fields[i].high
}

pub spec fn is_sound(numbers: Numbers) -> Bool {
  numbers.flaws.is_empty() and every i in 0..numbers.fields.size { is_in_range(numbers, i) }
}

// Whether the two lists have this field and this value at the same index.
pub spec fn is_paired(fields: [Field], values: [i128], field: Field, value: i128) -> Bool {
  any i in 0..min(fields.size, values.size) { fields[i] == field and values[i] == value }
}

// Puts the numbers in the order of the declared fields. The two functions answer for the record's
// type, as those of the same names in record.stet do.
pub fn match_names(
  declared: [Field],
  named: [(Str, i128)],
  is_forbidden: fn(Int, i128) -> Bool,
  broken_rule: fn([i128]) -> Problem?,
) -> Numbers {
  var fields = List<Field>(), values = List<i128>(), flaws = List<Problem>()
  for index, field in declared {
    // What `write_values` claims holds of the fields so far.
    invariant values.size == fields.size
    invariant every i, each in fields { named.has((each.name, values[i])) }
    invariant every each in declared[..index] {
      every (name, value) in named { name != each.name or is_paired(fields, values, each, value) }
    }

    invariant if flaws.is_empty() { fields == declared[..index] }
    invariant if flaws.is_empty() {
      every i, value in values { not is_forbidden(i, value) }
    }

    given = named.filter(((name, _)) => name == field.name)
    if given.is_empty() { flaws.push(:missing_field(field.name)) }
    if given.size > 1 { flaws.push(:repeated_field(field.name)) }
    spec was_flawless = flaws.is_empty()
    spec before = fields
    for at, (_, value) in given {
      // This only adds flaws, and a copy of the field for each of its numbers.
      invariant if flaws.is_empty() { was_flawless }
      invariant fields.size == before.size + at and fields[..before.size] == before
      invariant every i in before.size..fields.size { fields[i] == field }
      invariant if flaws.is_empty() {
        every i, each in values { not is_forbidden(i, each) }
      }

      if is_forbidden(index, value) { flaws.push(:forbidden(field.name, value)) }
      fields.push(field)
      values.push(value)
    }
  }

  if flaws.is_empty() and broken_rule(values) is some(broken) { flaws.push(broken) }

  for (name, _) in named {
    if not declared.any(field => field.name == name) { flaws.push(:unknown_field(name)) }
  }

  Numbers { fields, values, flaws }
}
