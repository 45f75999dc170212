// The numbers for a write, and whether they're sent or refused.

import ./field { Field }
import ./problem { Problem, is_offense, range_problems }

// The numbers for a write, which may be out of range. If there's a flaw, a field may be missing or
// repeated.
pub data Numbers {
  fields: List<Field>,
  values: List<i128>,

  // These are its problems other than ranges, which took the record's type to find.
  flaws: List<Problem>,
} where values.size == fields.size

pub fn Numbers.problems(self) -> List<Problem> { range_problems(@fields, @values) + @flaws }

// What a write comes to: a value for each field of its frame, or else its problems. The list of
// problems is only empty for a change that would keep fields from a refused write, since the batch
// already reports what's wrong with that write.
pub type Outcome = sends(List<i128>) | refused(List<Problem>)

pub fn Numbers.outcome(self) -> Outcome {
  claim is_outcome_of(result, self)

  problems = @problems()
  if problems.is_empty() { :sends(@values) } else { :refused(problems) }
}

pub spec fn is_in_range(numbers: Numbers, i: Int) -> Bool {
  require 0 <= i < numbers.fields.size

  numbers.fields[i].low <= numbers.values[i] <= numbers.fields[i].high
}

pub spec fn is_sound(numbers: Numbers) -> Bool {
  numbers.flaws.is_empty() and every i in 0..numbers.fields.size { is_in_range(numbers, i) }
}

// Whether sound numbers are sent as they are, and others are refused for each value that's out of
// range and each flaw, and for nothing else.
pub spec fn is_outcome_of(outcome: Outcome, numbers: Numbers) -> Bool {
  match outcome {
    :sends(values) => is_sound(numbers) and values == numbers.values
    :refused(problems) => not is_sound(numbers)
      and not problems.is_empty()
      and every i, field in numbers.fields {
        is_in_range(numbers, i)
          or problems.has(:out_of_range(field.name, numbers.values[i], field.low, field.high))
      }
      and every flaw in numbers.flaws { problems.has(flaw) }
      and (problems == numbers.flaws
        or any i in 0..numbers.fields.size { not is_in_range(numbers, i) })
      and every problem in problems {
        numbers.flaws.has(problem) or is_offense(problem, numbers.fields, numbers.values)
      }
  }
}
