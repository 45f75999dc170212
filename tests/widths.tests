// Registers whose rules allow fewer values than a field's bits can hold, and don't move any field.

import register_frames { Register, build }
import ./board { Gain, Mode, write }

data Quiet { reserved: Int = 0, cutoff: Int }
  where 0 <= reserved <= 7, 0 <= cutoff <= 31, reserved is 0

test "a pattern keeps reserved bits clear, and in their place" {
  quiet = Register<Quiet> { address: [0x20] }
  expect build([quiet.write_values(write, [("cutoff", 17)])]) == [[0x02, 0x20, 0x11]]
  expect build([quiet.write_values(write, [("cutoff", 17), ("reserved", 1)])]) fails bad
    and "{bad}"
      == "write 0 (Quiet): the fields break the rule `reserved is 0` (reserved = 1, cutoff = 17)"
}

type Bias = Int where -8 <= it <= 7

data Control { mode: Mode, gain: Gain, enable: Bool } where gain <= 20
data Offset { bias: Bias, enable: Bool } where bias >= -5

test "a tighter range of the same width is the field's range" {
  control = Register<Control> { address: [0x20] }
  expect control.frame(write, Control { mode: 5, gain: 9, enable: true })
    == [0x02, 0x20, 0xa9, 0x80]
  expect build([control.write_values(write, [("mode", 5), ("gain", 21), ("enable", 1)])]) fails bad
    and "{bad}" == "write 0 (Control): gain = 21 is outside 0..=20"

  offset = Register<Offset> { address: [0x20] }
  expect offset.frame(write, Offset { bias: -5, enable: true }) == [0x02, 0x20, 0xb8]
}

type Octet = Int where 0 <= it <= 255

data Joined { a: Octet, b: Octet } where a <= 7 and b <= 31
data Bytewise { a: u8, b: u8 } where a <= 7, b <= 31

test "neither a rule that isn't a plain range nor the size of a u8 is a second range" {
  expect Register<Joined> { address: [0x20] }.frame(write, Joined { a: 1, b: 1 })
    == [0x02, 0x20, 0x01, 0x01]
  expect Register<Bytewise> { address: [0x20] }.frame(write, Bytewise { a: 1, b: 1 })
    == [0x02, 0x20, 0x21]
}
