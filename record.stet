// Reads the fields of any record type, and their values, in declared order.

import type_parts { Refused }
import ./field { Field }
import ./limits { NoWidth }
import ./problem { Problem }
import ./scalar { Scalar }

// A record whose fields can be packed into a frame.
pub trait Record: Owned reads, builds {
  else "A register has to be a record whose fields are Bools, or integers with ranges. Its fields also have to be public, as with `data`, or else lent, as in `Control is register_frames.Record \{ may read, build }`."

  internal type_name() -> Text uses nothing
  internal full_name() -> Text uses nothing
  internal read_fields() -> List<Field> fails Refused uses nothing
  internal to_numbers(self) -> List<i128> uses nothing

  // The default of the field at this index, if it has one. It may break the record's rules.
  internal default_number(index: Int) -> i128? uses nothing

  // Whether the type of the field at this index has this value.
  internal accepts(index: Int, number: i128) -> Bool uses nothing

  // Each number has to be one that its field accepts.
  internal from_numbers(numbers: [i128]) -> Self fails Problem uses nothing
}

every record of Scalar is Record {
  fn type_name() -> Text {
    if Self.facts.is_tuple { "tuple" } else { Self.facts.name }
  }

  fn full_name() -> Text { Self.facts.full_name }

  fn read_fields() -> List<Field> fails Refused {
    // A skipped field would need no width, and would be lost between a frame and its record.
    if Self.facts.skipped.first() is some(name) {
      fail Refused {
        message: "{Self.facts.name}.{name} can't be skipped, since a frame has every field.",
      }
    }

    var fields = List<Field>()
    for part<F> in Self {
      name: Text = if Self.facts.is_tuple { "{part.index}" } else { part.name }
      (low, high) = F.limits().with_rules(Self.facts.rules, part.name).range() catch reason {
        message = explain(Self.type_name(), name, Self.facts.is_tuple, reason)
        fail Refused { message, at: part.place }
      }

      fields.push(Field.new(name, low, high))
    }

    fields
  }

  fn to_numbers(self) -> List<i128> {
    var numbers = List<i128>()
    for part in Self { numbers.push(self[part].to_number()) }
    numbers
  }

  fn default_number(index: Int) -> i128? {
    for part in Self {
      if part.index == index { return part.default().map(value => value.to_number()) }
    }

    panic("the index is a field's")
  }

  fn accepts(index: Int, number: i128) -> Bool {
    for part<F> in Self {
      if part.index == index { return F.from_number(number) is not none }
    }

    panic("the index is a field's")
  }

  fn from_numbers(numbers: [i128]) -> Self fails Problem {
    Self { for part<F> => accepted<F>(numbers, part.index) } catch unmet {
      rule = Self.facts.rules.get(unmet.rule) else panic("a rule that's unmet is listed")
      var values = List<(Text, i128)>()
      for index, field in fields_of<Self> { values.push((field.name, number_for(numbers, index))) }
      fail Problem.broken_rule(rule.source, values)
    }
  }
}

// This is worked out when a program is built, so a type that's refused stops the build.
pub const fields_of<R: Record>: [Field] = R.read_fields()

// Whether a value is in the range of the field at this index, and yet isn't one of its type's.
pub fn is_forbidden<R: Record>(index: Int, value: i128) -> Bool {
  fields_of<R>.get(index) is some(field) and field.allows(value) and not R.accepts(index, value)
}

// Returns the first of the record's own rules that these values break. Those rules relate fields,
// so they're only tried on a whole record of good values.
pub fn broken_rule<R: Record>(values: [i128]) -> Problem? {
  fields = fields_of<R>
  if values.size != fields.size { return none }
  for i, field in fields {
    if not (field.allows(values[i]) and R.accepts(i, values[i])) { return none }
  }

  _ = R.from_numbers(values) catch broken { return broken }
  none
}

fn accepted<F: Scalar>(numbers: [i128], index: Int) -> F {
  F.from_number(number_for(numbers, index)) else panic("the field accepts its number")
}

fn number_for(numbers: [i128], index: Int) -> i128 {
  numbers.get(index) else panic("there's a number for each field")
}

fn explain(record: Str, field: Str, is_tuple: Bool, reason: NoWidth) -> Text {
  // A tuple has no rules of its own, so the range has to go on the field's type.
  advice: Text = if is_tuple {
    "Give it a type whose range has both ends, in a condition of its own, as in `0 <= it <= 7`."
  } else {
    "Give it a range with both ends, in a condition of its own, as in `0 <= {field} <= 7`."
  }

  match reason {
    :unbounded => "{record}.{field} has no bit width. {advice}"
    :hidden_by(rule) =>
      "{record}.{field} has no bit width, since `{rule}` isn't a plain range. {advice}"
    :beyond_type => "{record}.{field} has no bit width, since its range has values that its type can't hold. Give it a type that holds them all, such as `Int`."
    :empty => "{record}.{field} has no bit width, since no value is in its range."
    :two_widths(low, high, width, looser_width) => {
      subject = if is_tuple { "it" } else { field }
      pattern: Text = if low == high { "{low}" } else { "{low}..={high}" }
      "{record}.{field} has no bit width, since its ranges give both {width} and {looser_width} bits. Keep the range that has the chip's width. To allow fewer values in the same bits, use a pattern in place of a tighter range, as in `{subject} is {pattern}`."
    }
  }
}
