// Lays out a whole frame: the command byte, the address, and then the packed fields.

import ./field { Field }
import ./packing { bit_at, bits_in, value_at }

// Whether the frame is this command and address, followed by these values and zeros to fill the
// last byte.
pub spec fn is_frame_of(
  frame: [u8],
  command: u8,
  address: [u8],
  fields: [Field],
  values: [i128],
) -> Bool {
  start = 1 + address.size
  if frame.size != start + (bits_in(fields) + 7) / 8 or values.size != fields.size { return false }
  body = frame[start..]
  frame[0] == command
    and frame[1..start] == address
    and every i in 0..fields.size { value_at(body, fields, i) == values[i] }
    and every position in bits_in(fields)..8 * body.size { bit_at(body, position) == 0 }
}

// The number in the bits of the field at this index, in a frame or a reply.
pub spec fn number_in(frame: [u8], address: [u8], fields: [Field], index: Int) -> Int {
  if not (0 <= index < fields.size and address.size < frame.size) { return 0 }
  value_at(frame[1 + address.size..], fields, index)
}

pub fn assemble(command: u8, address: [u8], fields: [Field], values: [i128]) -> List<u8> {
  require values.size == fields.size
  proved require every i, field in fields { field.allows(values[i]) }

  claim is_frame_of(result, command, address, fields, values)

  with_header(command, address, packing.pack(fields, values))
}

// A frame whose fields are all zero bits, whether or not their ranges have a 0.
pub fn blank(command: u8, address: [u8], fields: [Field]) -> List<u8> {
  with_header(command, address, List.filled(packing.packed_size(fields), u8(0)))
}

fn with_header(command: u8, address: [u8], body: [u8]) -> List<u8> {
  concat([[command], address, body])
}

pub fn frame_size(address: [u8], fields: [Field]) -> Int {
  claim result == 1 + address.size + (bits_in(fields) + 7) / 8

  1 + address.size + packing.packed_size(fields)
}

// Returns the values in a frame or a reply, or none if it isn't the size of one.
pub fn values_in(frame: [u8], address: [u8], fields: [Field]) -> List<i128>? {
  claim (result is none) == (frame.size != 1 + address.size + (bits_in(fields) + 7) / 8)
  claim if result is some(values) {
    values.size == fields.size
      and every i in 0..fields.size { values[i] == value_at(frame[1 + address.size..], fields, i) }
  }

  if frame.size != frame_size(address, fields) { return none }
  packing.unpack(fields, frame[1 + address.size..])
}
