// The proofs' samples have only a few rules, so this tries types that have two dozen.

import register_frames { Problem, Register, build }
import ./board { write }

data Straps { a: u8, b: u8, c: u8, d: u8, e: u8, f: u8 }
  where a <= 7, b <= 7, c <= 7, d <= 7, e <= 7, f <= 1

test "a record's later range rules count toward its widths" {
  straps = Register<Straps> { address: [0x40] }
  expect straps.frame(write, Straps { a: 1, b: 2, c: 3, d: 4, e: 5, f: 1 })
    == [0x02, 0x40, 0x29, 0xcb]
}

// Without any one of these rules, a field would take a whole byte.
data Switches {
  a: u8 = 1,
  b: u8 = 1,
  c: u8 = 1,
  d: u8 = 1,
  e: u8 = 1,
  f: u8 = 1,
  g: u8 = 1,
  h: u8 = 1,
  i: u8 = 1,
  j: u8 = 1,
  k: u8 = 1,
  l: u8 = 1,
  m: u8 = 1,
  n: u8 = 1,
  o: u8 = 1,
  p: u8 = 1,
  q: u8 = 1,
  r: u8 = 1,
  s: u8 = 1,
  t: u8 = 1,
  u: u8 = 1,
  v: u8 = 1,
  w: u8 = 1,
  x: u8 = 1,
}
  where a <= 1,
    b <= 1,
    c <= 1,
    d <= 1,
    e <= 1,
    f <= 1,
    g <= 1,
    h <= 1,
    i <= 1,
    j <= 1,
    k <= 1,
    l <= 1,
    m <= 1,
    n <= 1,
    o <= 1,
    p <= 1,
    q <= 1,
    r <= 1,
    s <= 1,
    t <= 1,
    u <= 1,
    v <= 1,
    w <= 1,
    x <= 1

test "each of a record's 24 range rules counts toward a width" {
  switches = Register<Switches> { address: [] }
  expect switches.frame(write, Switches {}) == [write, 0xff, 0xff, 0xff]
}

// `it >= 0` adds nothing to a u8. It's there so that the rule that gives the width comes third.
type Speed = u8 where it >= 0, it >= 1, it <= 7

data Motor { speed: Speed, enable: Bool }

test "a type's later range rules count toward its width" {
  motor = Register<Motor> { address: [0x20] }
  expect motor.frame(write, Motor { speed: 5, enable: true }) == [0x02, 0x20, 0xb0]
}

// Each of these high limits takes a value off the range, and only the first rule has a low limit.
type Trimmed = Int
  where it >= 0,
    it <= 63,
    it <= 62,
    it <= 61,
    it <= 60,
    it <= 59,
    it <= 58,
    it <= 57,
    it <= 56,
    it <= 55,
    it <= 54,
    it <= 53,
    it <= 52,
    it <= 51,
    it <= 50,
    it <= 49,
    it <= 48,
    it <= 47,
    it <= 46,
    it <= 45,
    it <= 44,
    it <= 43,
    it <= 42,
    it <= 41

test "a type's range comes from all of its 24 range rules" {
  trimmed = Register<(Trimmed, Bool)> { address: [] }
  expect trimmed.frame(write, (5, true)) == [write, 0b000101_1_0]
  expect trimmed.unpack([0, 0b101010_0_0]) fails :bad_values(found)
    and found == [:out_of_range("0", 42, 0, 41)]
}

data Ramp { a: u8, b: u8, c: u8, d: u8, e: u8 } where a <= 7, b <= 7, c <= 7, d <= 7, e <= 7, a <= e

test "a rule that follows a record's ranges is named when it's broken" {
  ramp = Register<Ramp> { address: [] }
  named = [("a", i128(6)), ("b", 0), ("c", 0), ("d", 0), ("e", 2)]
  expect build([ramp.write_values(write, named)]) fails bad
    and "{bad}"
      == "write 0 (Ramp): the fields break the rule `a <= e` (a = 6, b = 0, c = 0, d = 0, e = 2)"
}

type Byte = Int where 0 <= it <= 255

// A gap of n keeps the first n of these rules, and breaks all the others.
data Span { low: Byte, high: Byte }
  where high - low > 0,
    high - low > 1,
    high - low > 2,
    high - low > 3,
    high - low > 4,
    high - low > 5,
    high - low > 6,
    high - low > 7,
    high - low > 8,
    high - low > 9,
    high - low > 10,
    high - low > 11,
    high - low > 12,
    high - low > 13,
    high - low > 14,
    high - low > 15,
    high - low > 16,
    high - low > 17,
    high - low > 18,
    high - low > 19,
    high - low > 20,
    high - low > 21,
    high - low > 22,
    high - low > 23

test "each of a record's 24 rules is named when it's the first that's broken" {
  span = Register<Span> { address: [] }
  for gap in 0..24 {
    high = 100 + gap
    problem: Problem = :broken_rule("high - low > {gap}", [("low", 100), ("high", high)])
    expect build([span.write_values(write, [("low", 100), ("high", high)])]) fails bad
      and bad.problems.map(each => each.problem) == [problem]
    expect span.unpack([0, 100, u8(high)]) fails :bad_values(found) and found == [problem]
  }

  expect span.unpack([0, 100, 124]) == Span { low: 100, high: 124 }
}
