// Registers whose rules allow fewer values than a field's bits can hold, and don't move any field.

import register_frames { Register, build }
import ./board { Bias, Gain, Mode, Octet, write }
import ./refusals { complaint, problems_of }

data Quiet { reserved: Int = 0, cutoff: Int }
  where 0 <= reserved <= 7, 0 <= cutoff <= 31, reserved is 0

test "a pattern keeps reserved bits clear, and in their place" {
  quiet = Register<Quiet> { address: [0x20] }
  expect build([quiet.write_values(write, [("cutoff", 17)])]) == [[0x02, 0x20, 0x11]]
  expect build([quiet.write_values(write, [("cutoff", 17), ("reserved", 1)])]) fails bad
    and "{bad}"
      == "write 0 (Quiet): the fields break the rule `reserved is 0` (reserved = 1, cutoff = 17)"
}

// The data sheet gives it five bits, but allows fewer values than those can hold.
type Level = Int where 0 <= it <= 31, it is 0..=10

data Output { level: Level, reserved: Int = 0 } where 0 <= reserved <= 7

test "a rule that isn't a range limits a field without narrowing it" {
  output = Register<Output> { address: [] }
  expect build([output.write(write, Output { level: 10 })]) == [[write, 0b01010_000]]
  expect complaint([output.write_values(write, [("level", 11), ("reserved", 0)])])
    == "write 0 (Output): level = 11 is forbidden by its type"
}

data OnTypes { level: Level, gain: Level }

data OnRecord { level: Int, gain: Int }
  where 0 <= level <= 31, level is 0..=10, 0 <= gain <= 31, gain is 0..=10

test "a pattern on a field's type names each offender, and one on the record lists every field" {
  named = [("level", i128(11)), ("gain", 21)]
  expect problems_of([Register<OnTypes> { address: [] }.write_values(write, named)])
    == [:forbidden("level", 11), :forbidden("gain", 21)]
  expect problems_of([Register<OnRecord> { address: [] }.write_values(write, named)])
    == [:broken_rule("level is 0..=10", [("level", 11), ("gain", 21)])]
}

data LimitedControl { mode: Mode, gain: Gain, enable: Bool } where gain <= 20
data LimitedOffset { bias: Bias, enable: Bool } where bias >= -5

test "a tighter range of the same width is the field's range" {
  limited = Register<LimitedControl> { address: [0x20] }
  expect limited.frame(write, LimitedControl { mode: 5, gain: 9, enable: true })
    == [0x02, 0x20, 0xa9, 0x80]
  expect build([limited.write_values(write, [("mode", 5), ("gain", 21), ("enable", 1)])]) fails bad
    and "{bad}" == "write 0 (LimitedControl): gain = 21 is outside 0..=20"

  offset = Register<LimitedOffset> { address: [0x20] }
  expect offset.frame(write, LimitedOffset { bias: -5, enable: true }) == [0x02, 0x20, 0xb8]
}

type Safe = Gain where it <= 20
type Live = Safe where it >= 1

data Amp { gain: Live, enable: Bool }

test "a field's range comes from its type and each type beneath that" {
  amp = Register<Amp> { address: [0x20] }
  expect build([amp.write_values(write, [("gain", 9), ("enable", 1)])]) == [[0x02, 0x20, 0x4c]]
  expect complaint([amp.write_values(write, [("gain", 0), ("enable", 1)])])
    == "write 0 (Amp): gain = 0 is outside 1..=20"
}

data Offset { bias: i8, enable: Bool } where bias >= 0

test "an i8 that can't be negative has no sign bit" {
  offset = Register<Offset> { address: [0x20] }
  expect build([offset.write_values(write, [("bias", 5), ("enable", 1)])]) == [[0x02, 0x20, 0x0b]]
  expect complaint([offset.write_values(write, [("bias", -1), ("enable", 1)])])
    == "write 0 (Offset): bias = -1 is outside 0..=127"
}

data Joined { a: Octet, b: Octet } where a <= 7 and b <= 31
data Bytewise { a: u8, b: u8 } where a <= 7, b <= 31

test "neither a rule that isn't a plain range nor the size of a u8 is a second range" {
  expect Register<Joined> { address: [0x20] }.frame(write, Joined { a: 1, b: 1 })
    == [0x02, 0x20, 0x01, 0x01]
  expect Register<Bytewise> { address: [0x20] }.frame(write, Bytewise { a: 1, b: 1 })
    == [0x02, 0x20, 0x21]
}
