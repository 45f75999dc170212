// The registers of a made-up board, which the other tests share.

import register_frames { Problem, Register }

pub const write: u8 = 0x02

pub type Mode = Int where 0 <= it <= 7
pub type Gain = Int where 0 <= it <= 31
pub type Bias = Int where -8 <= it <= 7
pub type Octet = Int where 0 <= it <= 255

pub data Control { mode: Mode, gain: Gain, enable: Bool }

pub const control = Register<Control> { address: [0x20] }

// Its rules are on the record, and its address has two bytes.
pub data Trim { offset: Int, rate: Int } where -8 <= offset <= 7, 1 <= rate <= 1000

pub const trim = Register<Trim> { address: [0x01, 0xa4] }

pub type Channel = distinct u8 where it <= 3
pub type Count = Size where it <= 1000
pub type Wide = i128 where -(1 << 71) <= it < 1 << 71

pub data Sample {
  flag: Bool,
  channel: Channel,
  a: u8,
  b: u16,
  c: u32,
  d: u64,
  e: i8,
  f: i16,
  g: i32,
  wide: Wide,
  count: Count,
}

pub const every_kind = Register<Sample> { address: [] }

// It has rules that aren't ranges, on a field's type and on the record.
pub type Divider = Int where 0 <= it <= 5, it != 3
pub data Band { divider: Divider, low: Mode, high: Mode } where low <= high

pub const band = Register<Band> { address: [0x31] }

// Its fields are signed, and have a rule between them.
pub data Window { low: Int, high: Int } where -128 <= low <= 127, -128 <= high <= 127, low <= high

pub const window = Register<Window> { address: [0x30] }

// It has a forbidden value in its middle field and in its last, and two rules between fields. One
// field's name begins with another's.
pub data Taps { gain: Mode, tap: Divider, gain2: Divider } where gain <= tap, tap != gain2

pub const taps = Register<Taps> { address: [0x32] }

// What's wrong with these numbers for Taps, written from its rules alone.
pub fn taps_problems(gain: i128, tap: i128, gain2: i128) -> List<Problem> {
  var problems = List<Problem>()
  if not (0 <= gain <= 7) { problems.push(:out_of_range("gain", gain, 0, 7)) }
  if not (0 <= tap <= 5) { problems.push(:out_of_range("tap", tap, 0, 5)) }
  if not (0 <= gain2 <= 5) { problems.push(:out_of_range("gain2", gain2, 0, 5)) }
  if tap == 3 { problems.push(:forbidden("tap", 3)) }
  if gain2 == 3 { problems.push(:forbidden("gain2", 3)) }
  if not problems.is_empty() { return problems }

  values: List<(Text, i128)> = [("gain", gain), ("tap", tap), ("gain2", gain2)]
  if gain > tap { return [:broken_rule("gain <= tap", values)] }
  if tap == gain2 { return [:broken_rule("tap != gain2", values)] }
  []
}
