// Three sample records that have every kind of field between them.

part of proved

pub type Gain = Int where 0 <= it <= 31
pub data Control { mode: u8, gain: Gain, trim: Int, enable: Bool } where mode <= 7, -8 <= trim <= 7

pub fn frame_then_unpack(register: Register<Control>, command: u8, contents: Control) -> Control {
  claim never panics
  claim succeeds and result == contents

  register.unpack(register.frame(command, contents))
}

// This gives the widths as numbers, so it doesn't depend on how they're read from the type.
pub fn frame_by_hand(register: Register<Control>, command: u8, contents: Control) -> List<u8> {
  spec body = result[1 + register.address.size..]

  claim result.size == 1 + register.address.size + 2
  claim number_at(body, 0, 3, false) == contents.mode
  claim number_at(body, 3, 5, false) == contents.gain
  claim number_at(body, 8, 4, true) == contents.trim
  claim bit_at(body, 12) == if contents.enable { 1 } else { 0 }
  claim every position in 13..16 { bit_at(body, position) == 0 }

  register.frame(command, contents)
}

// A batch never refuses a record, and its frame there unpacks to that record too.
pub fn write_then_build(register: Register<Control>, command: u8, contents: Control) -> Control {
  claim never panics
  claim succeeds and result == contents

  register.unpack(build([register.write(command, contents)])[0])
}

// These two samples have the kinds of field that Control lacks.
pub type Channel = distinct u8 where it <= 3
pub data Unsigned { channel: Channel, count: Size, a: u16, b: u32, c: u64 } where count <= 1000
pub data Signed { a: i8, b: i16, c: i32, wide: i128 } where -(1 << 71) <= wide < 1 << 71

pub fn unsigned_round_trip(
  register: Register<Unsigned>,
  command: u8,
  contents: Unsigned,
) -> Unsigned {
  claim never panics
  claim succeeds and result == contents

  register.unpack(register.frame(command, contents))
}

pub fn signed_round_trip(register: Register<Signed>, command: u8, contents: Signed) -> Signed {
  claim never panics
  claim succeeds and result == contents

  register.unpack(register.frame(command, contents))
}

// A round trip would survive a mistake that both directions shared, so these give the bits too.
pub fn unsigned_by_hand(register: Register<Unsigned>, command: u8, contents: Unsigned) -> List<u8> {
  spec body = result[1 + register.address.size..]

  claim body.size == 16
  claim number_at(body, 0, 2, false) == u8(contents.channel)
  claim number_at(body, 2, 10, false) == contents.count
  claim number_at(body, 12, 16, false) == contents.a
  claim number_at(body, 28, 32, false) == contents.b
  claim number_at(body, 60, 64, false) == contents.c

  register.frame(command, contents)
}

pub fn signed_by_hand(register: Register<Signed>, command: u8, contents: Signed) -> List<u8> {
  spec body = result[1 + register.address.size..]

  claim body.size == 16
  claim number_at(body, 0, 8, true) == contents.a
  claim number_at(body, 8, 16, true) == contents.b
  claim number_at(body, 24, 32, true) == contents.c
  claim number_at(body, 56, 72, true) == contents.wide

  register.frame(command, contents)
}
