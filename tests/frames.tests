import register_frames { Register, build }
import ./board { Control, Sample, Trim, control, every_kind, trim, write }

test "a frame, worked by hand" {
  expect control.frame(write, Control { mode: 5, gain: 17, enable: true })
    == [0x02, 0x20, 0b101_10001, 0b1_0000000]
  expect trim.frame(0x82, Trim { offset: -3, rate: 1000 })
    == [0x82, 0x01, 0xa4, 0b1101_1111, 0b101000_00]
}

test "a record with no fields gives just a command and an address" {
  expect Register<()> { address: [0x7f] }.frame(0x06, ()) == [0x06, 0x7f]
}

// The number's lowest binary digits, in two's complement.
fn digits(number: i128, width: Int) -> Text {
  List.filled_by(width, i => "{(number >> (width - 1 - i)) & 1}").join("")
}

test "a frame matches a plain version" (command: u8, sample: Sample) {
  expected = [
    digits(command, 8),
    if sample.flag { "1" } else { "0" },
    digits(u8(sample.channel), 2),
    digits(sample.a, 8),
    digits(sample.b, 16),
    digits(sample.c, 32),
    digits(sample.d, 64),
    digits(sample.e, 8),
    digits(sample.f, 16),
    digits(sample.g, 32),
    digits(sample.wide, 72),
    digits(sample.count, 10),
    "000",
  ]

  expect every_kind.frame(command, sample).map(byte => digits(byte, 8)).join("")
    == expected.join("")
}

data Counter { count: u32, is_running: Bool }

test "every call sends the whole command and address" (command: u8, address: List<u8>) {
  counter = Register<Counter> { address }
  contents = Counter { count: 0x1234_5678, is_running: true }
  expected = concat([[command], address, [0x12, 0x34, 0x56, 0x78, 0x80]])

  expect counter.frame(command, contents) == expected
  expect build([counter.write(command, contents)]) == [expected]
  expect build([counter.write_values(command, [("count", 0x1234_5678), ("is_running", 1)])])
    == [expected]
  expect counter.read_request(command) == concat([[command], address, [0, 0, 0, 0, 0]])
  expect counter.unpack(expected) == contents
}
