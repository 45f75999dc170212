// Laws about several calls. This module is only here for its proofs, and users can't import it.
//
// The laws in this file hold for any fields and rules. Generic code is only proved for the types
// that it's given, so the records in samples/ stand for a user's registers.

part samples/field_types, samples/rules, samples/defaults

import type_parts { Rule }
import ./field { Field, width_grows, width_of }
import ./framing
import ./limits { Limits, NoWidth }
import ./packing { bit_at, number_at }
import ./record { fields_of }
import ./register_frames { BadBatch, BadReply, Problem, Register, WriteProblem, build }

// For any fields, and any values in their ranges, unpacking undoes packing.
pub fn pack_then_unpack(fields: [Field], values: [i128]) -> List<i128> {
  require values.size == fields.size
  require every i, field in fields { field.low <= values[i] <= field.high }

  claim result == values

  packing.unpack(fields, packing.pack(fields, values))
}

// The same holds of a whole frame, whatever its command and address.
pub fn assemble_then_read(
  command: u8,
  address: [u8],
  fields: [Field],
  values: [i128],
) -> List<i128>? {
  require values.size == fields.size
  require every i, field in fields { field.low <= values[i] <= field.high }

  claim result is some(found) and found == values

  framing.values_in(framing.assemble(command, address, fields, values), address, fields)
}

// Once a field's rules state both of its limits, more rules may have it refused, but never give it
// another width, which would move the fields after it.
pub fn add_rules(limits: Limits, rules: [Rule], name: Str) -> (Field, Field) fails NoWidth {
  claim if succeeds and limits.states_both_ends() { result.0.width == result.1.width }

  before = limits.range()
  narrowed = limits.with_rules(rules, name)
  after = narrowed.range()

  // The range before lies between the range after and its loosest limits, which have one width.
  prove if limits.states_both_ends() {
    width_of(before.0, before.1) == width_of(after.0, after.1)
  } by {
    width_grows(after, before)
    width_grows(before, (narrowed.low?.loosest else after.0, narrowed.high?.loosest else after.1))
  }

  (Field.new(name, before.0, before.1), Field.new(name, after.0, after.1))
}
