// Laws about several calls. This file is only here for its proofs, and users can't import it.

import ./field { Field }
import ./framing
import ./packing { bit_at, number_at }
import ./register_frames { Register, build }

// For any fields, and any values in their ranges, unpacking undoes packing.
pub fn pack_then_unpack(fields: [Field], values: [i128]) -> List<i128> {
  require values.size == fields.size
  require every i, field in fields { field.low <= values[i] <= field.high }

  claim result == values

  packing.unpack(fields, packing.pack(fields, values))
}

// The same holds of a whole frame, whatever its command and address.
pub fn assemble_then_read(
  command: u8,
  address: [u8],
  fields: [Field],
  values: [i128],
) -> List<i128>? {
  require values.size == fields.size
  require every i, field in fields { field.low <= values[i] <= field.high }

  claim result is some(found) and found == values

  framing.values_in(framing.assemble(command, address, fields, values), address, fields)
}

// Generic code is proved for each type that it's given, so this stands for a user's register.
pub type Gain = Int where 0 <= it <= 31
pub data Control { mode: u8, gain: Gain, trim: Int, enable: Bool } where mode <= 7, -8 <= trim <= 7

pub fn frame_then_unpack(register: Register<Control>, command: u8, contents: Control) -> Control {
  claim succeeds and result == contents

  register.unpack(register.frame(command, contents))
}

// This gives the widths as numbers, so it doesn't depend on how they're read from the type.
pub fn frame_by_hand(register: Register<Control>, command: u8, contents: Control) -> List<u8> {
  spec body = result[1 + register.address.size..]

  claim result.size == 1 + register.address.size + 2
  claim number_at(body, 0, 3, false) == contents.mode
  claim number_at(body, 3, 5, false) == contents.gain
  claim number_at(body, 8, 4, true) == contents.trim
  claim bit_at(body, 12) == if contents.enable { 1 } else { 0 }
  claim every position in 13..16 { bit_at(body, position) == 0 }

  register.frame(command, contents)
}

// A batch never refuses a record, and its frame there unpacks to that record too.
pub fn write_then_build(register: Register<Control>, command: u8, contents: Control) -> Control {
  claim succeeds and result == contents

  register.unpack(build([register.write(command, contents)])[0])
}
