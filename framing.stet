// Lays out a whole frame: the command byte, the address, and then the packed fields.

import ./field { Field }
import ./packing { bit_at, bits_in, value_at }

// Whether the frame is this command and address, followed by these values and zeros to fill the
// last byte.
pub spec fn is_frame_of(
  frame: [u8],
  command: u8,
  address: [u8],
  fields: [Field],
  values: [i128],
) -> Bool {
  start = 1 + address.size
  if frame.size != start + (bits_in(fields) + 7) / 8 or values.size != fields.size { return false }
  body = frame[start..]
  frame[0] == command
    and frame[1..start] == address
    and every i in 0..fields.size { value_at(body, fields, i) == values[i] }
    and every position in bits_in(fields)..8 * body.size { bit_at(body, position) == 0 }
}

pub fn assemble(command: u8, address: [u8], fields: [Field], values: [i128]) -> List<u8> {
  require values.size == fields.size
  require every i, field in fields { field.allows(values[i]) }

  claim is_frame_of(result, command, address, fields, values)

  body = packing.pack(fields, values)
  var frame: List<u8> = [command]
  frame.extend(address)
  frame.extend(body)
  prove frame[1 + address.size..] == body
  frame
}
