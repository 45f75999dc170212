// Matches names and numbers to a record's fields, and finds what's wrong with them.

import ./field { Field }
import ./problem { Problem, is_offense, range_problems }

// The numbers for a write, which may be out of range. If there's a flaw, a field may be missing or
// repeated.
pub data Numbers {
  fields: List<Field>,
  values: List<i128>,

  // These are its problems other than ranges, which took the record's type to find.
  flaws: List<Problem>,
} where values.size == fields.size

pub fn Numbers.problems(self) -> List<Problem> { range_problems(@fields, @values) + @flaws }

// What a write comes to: a value for each field of its frame, or else its problems. The list of
// problems is only empty for a change that would keep fields from a refused write, since the batch
// already reports what's wrong with that write.
pub type Outcome = sends(List<i128>) | refused(List<Problem>)

pub fn Numbers.outcome(self) -> Outcome {
  claim is_outcome_of(result, self)

  problems = @problems()
  if problems.is_empty() { :sends(@values) } else { :refused(problems) }
}

pub spec fn is_in_range(numbers: Numbers, i: Int) -> Bool {
  require 0 <= i < numbers.fields.size

  numbers.fields[i].low <= numbers.values[i] <= numbers.fields[i].high
}

pub spec fn is_sound(numbers: Numbers) -> Bool {
  numbers.flaws.is_empty() and every i in 0..numbers.fields.size { is_in_range(numbers, i) }
}

// Whether sound numbers are sent as they are, and others are refused for each value that's out of
// range and each flaw, and for nothing else.
pub spec fn is_outcome_of(outcome: Outcome, numbers: Numbers) -> Bool {
  match outcome {
    :sends(values) => is_sound(numbers) and values == numbers.values
    :refused(problems) => not is_sound(numbers)
      and not problems.is_empty()
      and every i, field in numbers.fields {
        is_in_range(numbers, i)
          or problems.has(:out_of_range(field.name, numbers.values[i], field.low, field.high))
      }
      and every flaw in numbers.flaws { problems.has(flaw) }
      and (problems == numbers.flaws
        or any i in 0..numbers.fields.size { not is_in_range(numbers, i) })
      and every problem in problems {
        numbers.flaws.has(problem) or is_offense(problem, numbers.fields, numbers.values)
      }
  }
}

// Whether the two lists have this field and this value at the same index.
pub spec fn is_paired(fields: [Field], values: [i128], field: Field, value: i128) -> Bool {
  any i in 0..min(fields.size, values.size) { fields[i] == field and values[i] == value }
}

// Whether each number that's given for one of these fields is that field's value.
pub spec fn agrees_with(named: [(Str, i128)], fields: [Field], values: [i128]) -> Bool {
  values.size == fields.size and every i, field in fields {
    every (name, value) in named { name != field.name or values[i] == value }
  }
}

// Whether no number is given for this field, and the value is its default.
pub spec fn is_defaulted(
  declared: [Field],
  named: [(Str, i128)],
  default_number: fn(Int) -> i128?,
  field: Field,
  value: i128,
) -> Bool {
  every (name, _) in named { name != field.name }
    and any i, each in declared { each == field and default_number(i) == value }
}

// Puts the numbers in the order of the declared fields, and gives a field that has none its
// default. The three functions answer for the record's type, as those of the same names in
// record.stet do.
pub fn match_names(
  declared: [Field],
  named: [(Str, i128)],
  default_number: fn(Int) -> i128?,
  is_forbidden: fn(Int, i128) -> Bool,
  broken_rule: fn([i128]) -> Problem?,
) -> Numbers {
  // A field gets each number that was given by its exact name. Its only other number is its
  // default, and that only if none was given.
  claim every i, field in result.fields {
    named.has((field.name, result.values[i]))
      or is_defaulted(declared, named, default_number, field, result.values[i])
  }

  claim every field in declared {
    every (name, value) in named {
      name != field.name or is_paired(result.fields, result.values, field, value)
    }
  }

  // With no flaw, each field has just one number, no name is left over, and no rule is broken.
  claim if result.flaws.is_empty() {
    result.fields == declared
      and agrees_with(named, declared, result.values)
      and every (name, _) in named { declared.any(field => field.name == name) }
  }

  claim if result.flaws.is_empty() {
    every i, value in result.values { not is_forbidden(i, value) }
      and broken_rule(result.values) is none
  }

  // With the right names, the only flaws are forbidden values, or else a broken rule.
  spec has_one_number_each = every i, field in declared {
    named.count(((name, _)) => name == field.name) == 1
      or default_number(i) is not none and every (name, _) in named { name != field.name }
  }

  claim if has_one_number_each
      and every (name, _) in named { declared.any(field => field.name == name) } {
    result.fields == declared
      and agrees_with(named, declared, result.values)
      and if every i, value in result.values { not is_forbidden(i, value) } {
        if broken_rule(result.values) is some(broken) {
          result.flaws == [broken]
        } else {
          result.flaws.is_empty()
        }
      } else {
        not result.flaws.is_empty() and every flaw in result.flaws { flaw is :forbidden(_, _) }
      }
  }

  var fields = List<Field>(), values = List<i128>(), flaws = List<Problem>()
  for index, field in declared {
    // The claims above hold of the fields so far.
    invariant values.size == fields.size
    invariant every each in declared[..index] {
      every (name, value) in named { name != each.name or is_paired(fields, values, each, value) }
    }

    invariant if flaws.is_empty() or has_one_number_each {
      fields == declared[..index] and agrees_with(named, fields, values)
    }

    invariant if flaws.is_empty() {
      every i in 0..values.size { not is_forbidden(i, values[i]) }
    }

    var given = named.filter(((name, _)) => name == field.name)
    if given.is_empty() and default_number(index) is some(value) { given.push((field.name, value)) }
    if given.is_empty() { flaws.push(:missing_field(field.name)) }
    if given.size > 1 { flaws.push(:repeated_field(field.name)) }
    spec was_flawless = flaws.is_empty()
    spec before = fields
    spec values_before = values
    for at, (_, value) in given {
      // This only adds flaws, and a copy of the field for each of its numbers.
      invariant if flaws.is_empty() { was_flawless }
      invariant fields.size == before.size + at and fields[..before.size] == before
      invariant values.size == fields.size and values[..before.size] == values_before
      invariant every i in before.size..fields.size {
        fields[i] == field and values[i] == given[i - before.size].1
      }

      invariant if has_one_number_each {
        every flaw in flaws { flaw is :forbidden(_, _) }
          and (flaws.is_empty() or any i in 0..values.size { is_forbidden(i, values[i]) })
      }

      if is_forbidden(index, value) { flaws.push(:forbidden(field.name, value)) }
      fields.push(field)
      values.push(value)
    }
  }

  if flaws.is_empty() and broken_rule(values) is some(broken) { flaws.push(broken) }

  spec known_flaws = flaws
  for (name, _) in named {
    invariant flaws == known_flaws
      or any (each, _) in named { not declared.any(field => field.name == each) }

    if not declared.any(field => field.name == name) { flaws.push(:unknown_field(name)) }
  }

  Numbers { fields, values, flaws }
}
