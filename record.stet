// Reads the fields of any record type, and their values, in declared order.

import type_parts { Refused }
import ./field { Field }
import ./scalar { NoWidth, Scalar }

// A record whose fields can be packed into a frame.
pub trait Record: Owned reads, builds {
  else "A register has to be a record whose fields are Bools, or integers with ranges."

  internal read_fields() -> List<Field> fails Refused uses nothing
  internal to_numbers(self) -> List<i128> uses nothing
}

every record of Scalar is Record {
  fn read_fields() -> List<Field> fails Refused {
    var fields = List<Field>()
    for part<F> in Self {
      name: Text = if Self.facts.is_tuple { "{part.index}" } else { part.name }
      (low, high) = F.limits().with_rules(Self.facts.rules, part.name).range() catch reason {
        fail Refused { message: explain(Self.facts.name, name, reason), at: part.place }
      }

      fields.push(Field.new(name, low, high))
    }

    fields
  }

  fn to_numbers(self) -> List<i128> {
    var numbers = List<i128>()
    for part in Self { numbers.push(self[part].to_number()) }
    numbers
  }
}

// This is worked out when a program is built, so a type that's refused stops the build.
pub const fields_of<R: Record>: [Field] = R.read_fields()

fn explain(record: Str, field: Str, reason: NoWidth) -> Text {
  advice = "Give it a range with both ends, in a condition of its own, as in `0 <= {field} <= 7`."
  match reason {
    :unbounded => "{record}.{field} has no bit width. {advice}"
    :hidden_by(rule) =>
      "{record}.{field} has no bit width, since `{rule}` isn't a plain range. {advice}"
    :empty => "{record}.{field} has no bit width, since no value is in its range."
  }
}
