// The types that a register's field can have, and what their rules say about their ranges.

import type_parts { End, Rule }

pub trait Scalar: Owned reads, builds {
  else "A register's field has to be a Bool, or an integer with a range, as in `Int where 0 <= it <= 7`."

  internal limits() -> Limits uses nothing
  internal to_number(self) -> i128 uses nothing
  internal from_number(number: i128) -> Self? uses nothing
}

// What's known of a field's range.
pub type Limits {
  // These are the limits that its rules state.
  low: i128? = none,
  high: i128? = none,

  // This is the range of a type such as u8, whose name gives a width.
  sized: (i128, i128)? = none,

  // This is the source of a rule that isn't a plain range.
  other_rule: Text? = none,
}

// Adds the rules of a type, for one of its fields, or for the value itself if `field` is "".
pub fn Limits.with_rules(take self, rules: [Rule], field: Str) -> Limits {
  var limits = take self
  for rule in rules {
    range = rule.range else {
      limits.other_rule = rule.source
      continue
    }

    if range.part != field { continue }
    if range.low is some(end) {
      low = last_inside(end, 1)
      limits.low = max(limits.low else low, low)
    }

    if range.high is some(end) {
      high = last_inside(end, -1)
      limits.high = min(limits.high else high, high)
    }
  }

  limits
}

fn last_inside(end: End, inward: i128) -> i128 {
  // `whole` is missing if the number is too large for an Int.
  number = if end.whole is some(whole) {
    i128(whole)
  } else {
    i128.parse(end.words) catch _ { panic("an integer's range ends at an integer") }
  }

  if not end.is_open { return number }
  number.checked_add(inward) else panic("an open range has a value in it")
}

// Why a field has no width.
pub type NoWidth = unbounded | hidden_by(Text) | empty

// Returns the lowest and the highest value.
pub fn Limits.range(self) -> (i128, i128) fails NoWidth {
  // A rule such as `a <= 7 and b <= 31` can't be read. To fall back on the 8 bits of a u8 would
  // put every later field in the wrong place, with no warning.
  is_stated = @low is not none and @high is not none
  if not is_stated and @other_rule is some(rule) { fail :hidden_by(rule) }
  if not is_stated and @sized is none { fail :unbounded }

  (least, most) = @sized else (i128.min_value(), i128.max_value())
  low = max(@low else least, least)
  high = min(@high else most, most)
  if low > high { fail :empty }
  (low, high)
}

fn unsigned(most: i128) -> Limits { Limits { low: 0, sized: (0, most) } }

fn signed(most: i32) -> Limits { Limits { sized: (-i128(most) - 1, i128(most)) } }

Bool is Scalar {
  fn limits() -> Limits { Limits { low: 0, high: 1 } }

  fn to_number(self) -> i128 {
    if self { 1 } else { 0 }
  }

  fn from_number(number: i128) -> Bool? {
    if 0 <= number <= 1 { number == 1 } else { none }
  }
}

// Int, Size and i128 are what's written for "a number", so they give no width by themselves.
Int is Scalar {
  fn limits() -> Limits { Limits {} }
  fn to_number(self) -> i128 { self }
  fn from_number(number: i128) -> Int? { Int.of(number) }
}

Size is Scalar {
  fn limits() -> Limits { Limits { low: 0 } }
  fn to_number(self) -> i128 { self }
  fn from_number(number: i128) -> Size? { Size.of(number) }
}

i128 is Scalar {
  fn limits() -> Limits { Limits {} }
  fn to_number(self) -> i128 { self }
  fn from_number(number: i128) -> i128? { number }
}

u8 is Scalar {
  fn limits() -> Limits { unsigned(u8.max_value()) }
  fn to_number(self) -> i128 { self }
  fn from_number(number: i128) -> u8? { u8.of(number) }
}

u16 is Scalar {
  fn limits() -> Limits { unsigned(u16.max_value()) }
  fn to_number(self) -> i128 { self }
  fn from_number(number: i128) -> u16? { u16.of(number) }
}

u32 is Scalar {
  fn limits() -> Limits { unsigned(u32.max_value()) }
  fn to_number(self) -> i128 { self }
  fn from_number(number: i128) -> u32? { u32.of(number) }
}

u64 is Scalar {
  fn limits() -> Limits { unsigned(u64.max_value()) }
  fn to_number(self) -> i128 { self }
  fn from_number(number: i128) -> u64? { u64.of(number) }
}

i8 is Scalar {
  fn limits() -> Limits { signed(i8.max_value()) }
  fn to_number(self) -> i128 { self }
  fn from_number(number: i128) -> i8? { i8.of(number) }
}

i16 is Scalar {
  fn limits() -> Limits { signed(i16.max_value()) }
  fn to_number(self) -> i128 { self }
  fn from_number(number: i128) -> i16? { i16.of(number) }
}

i32 is Scalar {
  fn limits() -> Limits { signed(i32.max_value()) }
  fn to_number(self) -> i128 { self }
  fn from_number(number: i128) -> i32? { i32.of(number) }
}

// A refined or distinct type has the limits of the type beneath it, and its own rules as well.
every wrapper of Scalar is Scalar {
  fn limits() -> Limits {
    var beneath = Limits {}
    for _part<F> in Self { beneath = F.limits() }
    beneath.with_rules(Self.facts.rules, "")
  }

  fn to_number(self) -> i128 {
    for part in Self { return self[part].to_number() }
    panic("a wrapper has a part")
  }

  fn from_number(number: i128) -> Self? {
    Self { for _part<F> => try F.from_number(number) } catch _ { none }
  }
}
