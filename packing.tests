const control_fields = [
  Field.new("mode", 0, 7),
  Field.new("gain", 0, 31),
  Field.new("enable", 0, 1),
]

test "the layout, worked by hand" {
  expect pack(control_fields, [5, 17, 1]) == [0b101_10001, 0b1_0000000]
  expect unpack(control_fields, [0b101_10001, 0b1_0000000]) == [5, 17, 1]
  expect pack([], []) == []
}

test "a negative value is in two's complement" {
  fields = [Field.new("offset", -8, 7), Field.new("trim", -2048, 2047)]
  expect pack(fields, [-3, -2048]) == [0b1101_1000, 0]
  expect unpack(fields, [0b0111_1111, 0xff]) == [7, -1]
}

test "the ends of every width, at every position in a byte" {
  for width in 1..=128 {
    high = i128.max_value() >> (128 - width)
    for gap in 1..=8 {
      fields = [Field.new("gap", 0, (1 << gap) - 1), Field.new("value", -high - 1, high)]
      for value in [-high - 1, -1, 0, high] {
        bytes = pack(fields, [0, value])
        expect bytes.size == (gap + width).ceil_div(8)
        expect unpack(fields, bytes) == [0, value]
      }
    }
  }
}

// A round trip would still pass if pack and unpack shared a mistake, so this writes the binary
// digits as text.
test "pack matches a plain version" (triples: List<(i32, i32, i32)>) {
  var fields = List<Field>(), values = List<i128>(), digits = ""
  for (a, b, c) in triples {
    ordered = [a, b, c].sorted()
    field = Field.new("any", ordered[0], ordered[2])
    value = Int(ordered[1])
    digits.add(
      (if value < 0 { value + (1 << field.width) } else { value }).to_radix(2, field.width)
    )
    fields.push(field)
    values.push(value)
  }

  while digits.size % 8 != 0 { digits.add("0") }
  expect pack(fields, values).map(byte => Int(byte).to_radix(2, 8)).join("") == digits
}
