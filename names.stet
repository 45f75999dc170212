// Turns numbers that are given by name into a write's numbers. `match_names` sorts them by field,
// `fill_in` can then supply those that are left out, and a check finds what's wrong with them.

import ./field { Field }
import ./numbers { Numbers }
import ./problem { Problem, add_forbidden }

pub type Matched {
  pub readonly declared: [Field],
  pub readonly by_field: List<Given>,

  // These names match no field.
  pub readonly unknown: List<Str>,
} where by_field.size == declared.size

// A field's numbers. A good write has one for each field, so that case is spared an allocation.
pub type Given = nothing | one([i128; 1]) | several(List<i128>)

pub fn Given.numbers(self) -> [i128] {
  match self {
    :nothing => []
    :one(numbers) => numbers
    :several(numbers) => numbers
  }
}

// This and two of Draft's steps are inline, since the calls would slow a write to a small register.
pub inline fn match_names(declared: [Field], named: [(Str, i128)]) -> Matched {
  claim result.declared == declared
  claim every i, field in declared { are_given(result.by_field[i].numbers(), named, field.name) }
  claim result.unknown.is_empty()
    == every (name, _) in named { declared.any(field => field.name == name) }

  var unknown = List<Str>()
  for (name, _) in named {
    if not declared.any(field => field.name == name) { unknown.push(name) }
  }

  Matched { declared, by_field: declared.map(field => given_for(named, field.name)), unknown }
}

// Whether these are just the numbers that are given by this exact name.
pub spec fn are_given(numbers: [i128], named: [(Str, i128)], field: Str) -> Bool {
  numbers.size == named.count(((name, _)) => name == field)
    and every number in numbers { named.has((field, number)) }
    and every (name, value) in named { name != field or numbers.has(value) }
}

fn given_for(named: [(Str, i128)], field: Str) -> Given {
  claim are_given(result.numbers(), named, field)

  var given = Given.nothing
  for (name, value) in named {
    if name != field { continue }
    match edit given {
      :nothing => given = :one([value])
      :one(first) => given = :several([first[0], value])
      :several(numbers) => numbers.push(value)
    }
  }

  given
}

// Gives each field that has no number the one for its index, such as its default, if there is one.
// `number_for` isn't called for any other field.
pub fn Matched.fill_in(edit self, number_for: fn(Int) -> i128?) {
  claim @declared == old @declared and @unknown == old @unknown
  claim every i, given in old @by_field {
    if given.numbers().is_empty() and number_for(i) is some(number) {
      @by_field[i].numbers() == [number]
    } else {
      @by_field[i].numbers() == given.numbers()
    }
  }

  for i in 0..@by_field.size {
    if @by_field[i].numbers().is_empty() and number_for(i) is some(number) {
      @by_field[i] = :one([number])
    }
  }
}

// Checks the numbers as a whole record, which needs one for each field. The two functions answer
// for the record's type, as those of the same names in record.stet do.
pub fn Matched.check_record(
  self,
  is_forbidden: fn(Int, i128) -> Bool,
  broken_rule: fn([i128]) -> Problem?,
) -> Numbers {
  // Each field has all of its numbers, and no others.
  claim every at, field in result.fields { @has(field, result.values[at]) }
  claim @is_listed_in(result.fields, result.values, @declared.size)

  // With no flaw, each field has just one number, no name is left over, and no rule is broken.
  claim if result.flaws.is_empty() {
    @is_record(result.fields, result.values, @declared.size)
      and @unknown.is_empty()
      and every i, value in result.values { not is_forbidden(i, value) }
      and broken_rule(result.values) is none
  }

  // With the right names, the only flaws are forbidden values, or else a broken rule.
  spec has_one_number_each = every given in @by_field { given.numbers().size == 1 }

  claim if has_one_number_each and @unknown.is_empty() {
    @is_record(result.fields, result.values, @declared.size)
      and if every i, value in result.values { not is_forbidden(i, value) } {
        if broken_rule(result.values) is some(broken) {
          result.flaws == [broken]
        } else {
          result.flaws.is_empty()
        }
      } else {
        not result.flaws.is_empty() and every flaw in result.flaws { flaw is :forbidden(_, _) }
      }
  }

  var draft = Draft.new(@by_field)
  for index, field in @declared {
    // The claims above hold of the fields so far.
    invariant draft.values.size == draft.fields.size
    invariant every at, each in draft.fields { @has(each, draft.values[at]) }
    invariant @is_listed_in(draft.fields, draft.values, index)
    invariant if draft.flaws.is_empty() or has_one_number_each {
      @is_record(draft.fields, draft.values, index)
        and draft.flaws.is_empty() == every i, value in draft.values { not is_forbidden(i, value) }
        and every flaw in draft.flaws { flaw is :forbidden(_, _) }
    }

    given = @by_field[index].numbers()
    if given.is_empty() { draft.flaws.push(:missing_field(field.name)) }
    draft.add_field(field, given, value => is_forbidden(index, value))
  }

  if draft.flaws.is_empty() and broken_rule(draft.values) is some(broken) {
    draft.flaws.push(broken)
  }

  draft.finish(@unknown)
}

// Checks just the names and numbers that are there. A field may be left out, so the record's own
// rules aren't tried.
pub fn Matched.check_given(self, is_forbidden: fn(Int, i128) -> Bool) -> Numbers {
  claim @is_listed_in(result.fields, result.values, @declared.size)

  var draft = Draft.new(@by_field)
  for index, field in @declared {
    invariant draft.values.size == draft.fields.size

    draft.add_field(field, @by_field[index].numbers(), value => is_forbidden(index, value))
  }

  draft.finish(@unknown)
}

// Numbers that are still being built. Their own type can't have a field added without its value.
type Draft { fields: List<Field> = [], values: List<i128> = [], flaws: List<Problem> = [] }

// Makes room for each field that has a number, which is quicker than growing the lists.
inline fn Draft.new(by_field: [Given]) -> Draft {
  claim result.fields.is_empty() and result.values.is_empty() and result.flaws.is_empty()

  count = by_field.count(given => given is not :nothing)
  var draft = Draft {}
  draft.fields.reserve_exact(count)
  draft.values.reserve_exact(count)
  draft
}

// Adds a copy of the field for each of its numbers, and a flaw if they're repeated or forbidden.
fn Draft.add_field(edit self, field: Field, given: [i128], is_forbidden: fn(i128) -> Bool) {
  spec start = old @fields.size

  // This is kept short so that it proves the `require` of `finish` without the longer claims. If
  // a guard needs those, `stet add` refuses the package.
  claim @fields.size == old @fields.size + given.size
    and @values.size == old @values.size + given.size

  claim @values == old @values + given
  claim @fields[..start] == old @fields and every i in start..@fields.size { @fields[i] == field }
  claim @flaws.is_empty()
    == ((old @flaws).is_empty()
      and given.size <= 1
      and every value in given { not is_forbidden(value) })
  claim if given.size <= 1 {
    every flaw in @flaws { (old @flaws).has(flaw) or flaw is :forbidden(_, _) }
  }

  for value in given {
    @fields.push(field)
    @values.push(value)
  }

  if given.size > 1 { @flaws.push(:repeated_field(field.name)) }
  copies = @fields.last_items(given.size)
  add_forbidden(edit @flaws, copies, given, (_, value) => is_forbidden(value))
}

// The names that match no field are the last flaws.
inline fn Draft.finish(take self, unknown: [Str]) -> Numbers {
  require @values.size == @fields.size

  claim result.fields == old @fields and result.values == old @values
  claim if unknown.is_empty() { result.flaws == old @flaws } else { not result.flaws.is_empty() }

  var flaws = take @flaws
  for name in unknown { flaws.push(:unknown_field(name)) }
  Numbers { fields: take @fields, values: take @values, flaws }
}

// Whether the value is one of this field's numbers.
pub spec fn Matched.has(self, field: Field, value: i128) -> Bool {
  any i, each in @declared { each == field and @by_field[i].numbers().has(value) }
}

// Whether each number of the first `count` fields is listed with its field.
pub spec fn Matched.is_listed_in(self, fields: [Field], values: [i128], count: Int) -> Bool {
  require 0 <= count <= @declared.size

  every i in 0..count {
    every value in @by_field[i].numbers() { is_paired(fields, values, @declared[i], value) }
  }
}

// Whether these are just the first `count` fields, in order, each with its only number.
pub spec fn Matched.is_record(self, fields: [Field], values: [i128], count: Int) -> Bool {
  require 0 <= count <= @declared.size

  fields == @declared[..count]
    and values.size == count
    and every i, value in values { @by_field[i].numbers() == [value] }
}

// Whether the two lists have this field and this value at the same index.
pub spec fn is_paired(fields: [Field], values: [i128], field: Field, value: i128) -> Bool {
  any i in 0..min(fields.size, values.size) { fields[i] == field and values[i] == value }
}

// Whether no number is given for this field, and the value is its default.
pub spec fn is_defaulted(
  declared: [Field],
  named: [(Str, i128)],
  default_number: fn(Int) -> i128?,
  field: Field,
  value: i128,
) -> Bool {
  every (name, _) in named { name != field.name }
    and any i, each in declared { each == field and default_number(i) == value }
}
