// The registers of a made-up board, which the other tests share.

import register_frames { Register }

pub const write: u8 = 0x02

pub type Mode = Int where 0 <= it <= 7
pub type Gain = Int where 0 <= it <= 31
pub data Control { mode: Mode, gain: Gain, enable: Bool }

pub const control = Register<Control> { address: [0x20] }

// Its rules are on the record, and its address has two bytes.
pub data Trim { offset: Int, rate: Int } where -8 <= offset <= 7, 1 <= rate <= 1000

pub const trim = Register<Trim> { address: [0x01, 0xa4] }

pub type Channel = distinct u8 where it <= 3
pub type Wide = i128 where -(1 << 71) <= it < 1 << 71

pub data Sample {
  flag: Bool,
  channel: Channel,
  a: u8,
  b: u16,
  c: u32,
  d: u64,
  e: i8,
  f: i16,
  g: i32,
  wide: Wide,
}

pub const every_kind = Register<Sample> { address: [] }

// It has rules that aren't ranges, on a field's type and on the record.
pub type Divider = Int where 0 <= it <= 5, it != 3
pub data Window { divider: Divider, low: Mode, high: Mode } where low <= high

pub const window = Register<Window> { address: [0x31] }
