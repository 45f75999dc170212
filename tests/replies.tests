import register_frames { BadReply, Register }
import ./board {
  Band, Control, Mode, Sample, Taps, Trim, band, control, every_kind, taps, taps_problems, trim,
  write,
}
import ./refusals { reply_complaint }

test "unpacking a frame returns its record" (a: Control, b: Trim, c: Sample, d: Band) {
  expect control.unpack(control.frame(write, a)) == a
  expect trim.unpack(trim.frame(write, b)) == b
  expect every_kind.unpack(every_kind.frame(write, c)) == c
  expect band.unpack(band.frame(write, d)) == d
}

test "a read request is as long as its reply" {
  expect control.read_request(0x03) == [0x03, 0x20, 0, 0]
  expect trim.read_request(0x03) == [0x03, 0x01, 0xa4, 0, 0]
}

test "a reply's first bytes and its padding are ignored" {
  expect control.unpack([0xff, 0xff, 0b101_10001, 0b0_1111111])
    == Control { mode: 5, gain: 17, enable: false }
}

test "a reply of the wrong size is refused" {
  expect control.unpack([]) fails :wrong_size(4, 0)
  expect control.unpack([0, 0, 0]) fails :wrong_size(4, 3)
  expect control.unpack([0, 0, 0, 0, 0]) fails :wrong_size(4, 5)
  expect trim.unpack([0, 0, 0, 0]) fails :wrong_size(5, 4)
}

test "a reply that breaks its type's rules is refused, with the reason" {
  // These are what a bus reads when no chip answers.
  expect reply_complaint(trim, [0xff; 5]) == "in the reply, rate = 1023 is outside 1..=1000"
  expect reply_complaint(trim, [0; 5]) == "in the reply, rate = 0 is outside 1..=1000"

  expect reply_complaint(band, [0, 0, 0b011_000_00, 0])
    == "in the reply, divider = 3 is forbidden by its type"
  expect reply_complaint(band, [0, 0, 0b000_010_00, 0b1_0000000])
    == "in the reply, the fields break the rule `low <= high` (divider = 0, low = 2, high = 1)"
  expect reply_complaint(band, [0]) == "the reply has 1 byte, not 4"
}

data Digits { tens: Int, ones: Int } where 0 <= tens <= 9, 0 <= ones <= 9

test "every offending field of a reply is named" {
  expect reply_complaint(Register<Digits> { address: [] }, [0, 0xaf])
    == "in the reply, tens = 10 is outside 0..=9; ones = 15 is outside 0..=9"
}

test "every possible reply is either read exactly or refused" {
  for bits in 0..1 << 9 {
    (divider, low, high) = (bits >> 6, (bits >> 3) & 7, bits & 7)
    reply: List<u8> = [0, 0, u8(bits >> 1), u8((bits & 1) << 7)]
    if divider <= 5 and divider != 3 and low <= high {
      expect band.unpack(reply) == Band { divider, low, high }
    } else {
      expect band.unpack(reply) fails :bad_values(_)
    }
  }
}

test "every possible reply is refused for just the rules that it breaks" {
  for bits in 0..1 << 9 {
    (gain, tap, gain2) = (bits >> 6, (bits >> 3) & 7, bits & 7)
    expected = taps_problems(gain, tap, gain2)
    found = taps.unpack([0, 0, u8(bits >> 1), u8((bits & 1) << 7)]) catch bad {
      expect not expected.is_empty() and bad == :bad_values(expected)
      continue
    }

    expect expected.is_empty() and found == Taps { gain, tap, gain2 }
  }
}

data Ratio { top: Mode, bottom: Mode } where top / bottom < 2

test "a reply for which a rule can't be worked out is refused" {
  expect reply_complaint(Register<Ratio> { address: [] }, [0, 0b001_000_00])
    == "in the reply, the fields break the rule `top / bottom < 2` (top = 1, bottom = 0)"
}

// A type's claims come after its `where` in the list of its rules.
type Pins { input: Mode, output: Mode } where input != 0
  claim @input != @output

Pins is register_frames.Record { may read, build }

test "a reply that breaks a claim of its type is refused" {
  pins = Register<Pins> { address: [] }
  expect reply_complaint(pins, [0, 0b001_001_00])
    == "in the reply, the fields break the rule `@input != @output` (input = 1, output = 1)"
  expect pins.unpack([0, 0b001_010_00]) == Pins { input: 1, output: 2 }
}

// Its fields are private to this module, so it lends them.
pub type Locked { key: u8, is_open: Bool }

pub Locked is register_frames.Record { may read, build }

test "a record with private fields can be a register" {
  locked = Register<Locked> { address: [1] }
  expect locked.frame(write, Locked { key: 0xa5, is_open: true }) == [write, 1, 0xa5, 0x80]
  expect locked.unpack([0, 0, 0xa5, 0x80]) == Locked { key: 0xa5, is_open: true }
}

data Raw { a: u8, b: u16, c: u32, d: u64, e: i8, f: i16, g: i32 }

test "a sized field takes whatever its bits spell" (body: [u8; 22]) {
  raw = Register<Raw> { address: [] }
  reply = concat([[0x03], body])
  expect raw.frame(0x03, raw.unpack(reply)) == reply
}

// Each range reaches past what its type can hold.
data Overstated { total: Int, count: Size } where 0 <= total < 1 << 64, count < 1 << 64

test "a reply with a number that's too large for its type is refused" {
  expect reply_complaint(Register<Overstated> { address: [] }, [0xff; 17])
    == [
      "in the reply, total = 18446744073709551615 is forbidden by its type",
      "count = 18446744073709551615 is forbidden by its type",
    ].join("; ")
}
