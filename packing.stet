// Packs the values of fields into bytes, most significant bit first, and unpacks them again.

must only panic explicitly

import ./field { Field, fits }

// Where the next field would start, after these.
pub spec fn bits_in(fields: [Field]) -> Int { fields.sum(field => field.width) }

// Bits are counted from the most significant one of the first byte, as the bus sends them.
pub spec fn bit_at(bytes: [u8], position: Int) -> Int {
  claim 0 <= result <= 1

  if not (0 <= position < 8 * bytes.size) { return 0 }
  if (bytes[position / 8] >> (7 - position % 8)) & 1 == 1 { 1 } else { 0 }
}

// The number that some bits spell. If it's signed, its first bit counts as negative.
pub spec fn number_at(bytes: [u8], start: Int, width: Int, is_signed: Bool) -> Int {
  decreases width

  if width <= 1 {
    return if is_signed { -bit_at(bytes, start) } else { bit_at(bytes, start) }
  }

  2 * number_at(bytes, start, width - 1, is_signed) + bit_at(bytes, start + width - 1)
}

// The value in the bits of the field at this index, which follow those of the fields before it.
pub spec fn value_at(bytes: [u8], fields: [Field], index: Int) -> Int {
  require 0 <= index < fields.size

  number_at(bytes, bits_in(fields[..index]), fields[index].width, fields[index].is_signed())
}

pub fn packed_size(fields: [Field]) -> Size {
  claim result == (bits_in(fields) + 7) / 8

  (fields.sum(field => field.width) + 7) / 8
}

pub fn pack(fields: [Field], values: [i128]) -> List<u8> {
  require values.size == fields.size
  proved require every i, field in fields { field.allows(values[i]) }

  claim result.size == (bits_in(fields) + 7) / 8
  claim every i in 0..fields.size { value_at(result, fields, i) == values[i] }
  claim every position in bits_in(fields)..8 * result.size { bit_at(result, position) == 0 }

  var bytes = List.filled(packed_size(fields), u8(0)), start = 0
  for i, field in fields {
    invariant start == bits_in(fields[..i]) and bytes.size == (bits_in(fields) + 7) / 8
    invariant every j in 0..i { value_at(bytes, fields, j) == values[j] }

    // Nothing is written past the fields so far, which is why the padding is zero.
    invariant every position in start..8 * bytes.size { bit_at(bytes, position) == 0 }

    put_number(edit bytes, start, field, values[i])
    start += field.width
  }

  bytes
}

pub fn unpack(fields: [Field], bytes: [u8]) -> List<i128> {
  require bytes.size == packed_size(fields)

  claim result.size == fields.size
  claim every i in 0..fields.size { result[i] == value_at(bytes, fields, i) }

  var values = List<i128>(), start = 0
  for i, field in fields {
    invariant start == bits_in(fields[..i]) and values.size == i

    values.push(get_number(bytes, start, field))
    start += field.width
  }

  values
}

fn put_number(edit bytes: [u8], start: Size, field: Field, value: i128) {
  require start + field.width <= 8 * bytes.size, field.allows(value)

  claim number_at(bytes, start, field.width, field.is_signed()) == value
  claim every position in 0..8 * bytes.size {
    start <= position < start + field.width
      or bit_at(bytes, position) == bit_at(old bytes, position)
  }

  for k in 0..field.width {
    invariant k == 0 or number_at(bytes, start, k, field.is_signed()) == value >> (field.width - k)

    leading = value >> (field.width - 1 - k)
    put_bit(edit bytes, start + k, u8(leading & 1))
    proof shift_step(value, field.width - 1 - k)
  }
}

fn get_number(bytes: [u8], start: Size, field: Field) -> i128 {
  require start + field.width <= 8 * bytes.size

  claim result == number_at(bytes, start, field.width, field.is_signed())

  first = i128(get_bit(bytes, start))
  var number = if field.is_signed() { -first } else { first }
  for k in 1..field.width {
    // The number is what the first k bits spell, so it fits in k bits.
    invariant number == number_at(bytes, start, k, field.is_signed())
    invariant fits(number, k, field.is_signed())

    proof room_for_a_bit(number, k, field.is_signed())
    number = 2 * number + i128(get_bit(bytes, start + k))
  }

  number
}

fn put_bit(edit bytes: [u8], position: Size, bit: u8) {
  require position < 8 * bytes.size, bit <= 1

  claim bit_at(bytes, position) == bit
  claim every other in 0..8 * bytes.size {
    other == position or bit_at(bytes, other) == bit_at(old bytes, other)
  }

  bytes[position / 8] = with_bit(bytes[position / 8], 7 - position % 8, bit)
}

fn with_bit(byte: u8, shift: Int, bit: u8) -> u8 {
  require 0 <= shift < 8, bit <= 1

  claim every k in 0..8 {
    (result >> k) & 1 == if k == shift { bit } else { (byte >> k) & 1 }
  }

  (byte & ~(u8(1) << shift)) | (bit << shift)
}

fn get_bit(bytes: [u8], position: Size) -> u8 {
  require position < 8 * bytes.size

  claim result == bit_at(bytes, position)

  (bytes[position / 8] >> (7 - position % 8)) & 1
}

// Until a field's last bit is read, doubling the number can't overflow.
proof fn room_for_a_bit(number: i128, width: Int, is_signed: Bool) {
  require fits(number, width, is_signed), width < if is_signed { 128 } else { 127 }

  claim -(1 << 126) <= number < 1 << 126

  digits = if is_signed { width - 1 } else { width }
  shift_is_power(digits)
  power_grows_with_exponent(2, digits, 126)
}

// A number's leading bits are those before the last of them, doubled, plus that last one.
proof fn shift_step(value: i128, shift: Int) {
  require 0 <= shift < 128

  claim value >> shift == 2 * (value >> (shift + 1)) + ((value >> shift) & 1)
}
