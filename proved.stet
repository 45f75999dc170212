// Laws about several calls. This file is only here for its proofs, and users can't import it.

import ./field { Field }
import ./packing

// For any fields, and any values in their ranges, unpacking undoes packing.
pub fn pack_then_unpack(fields: [Field], values: [i128]) -> List<i128> {
  require values.size == fields.size
  require every i, field in fields { field.low <= values[i] <= field.high }

  claim result == values

  packing.unpack(fields, packing.pack(fields, values))
}
