// The types that a register's field can have, and how each becomes a number.

import ./limits { Limits }

pub trait Scalar: Owned reads, builds {
  else "A register's field has to be a Bool, or an integer with a range, as in `Int where 0 <= it <= 7`."

  internal limits() -> Limits uses nothing
  internal to_number(self) -> i128 uses nothing
  internal from_number(number: i128) -> Self? uses nothing
}

Bool is Scalar {
  fn limits() -> Limits { Limits.flag() }

  fn to_number(self) -> i128 {
    if self { 1 } else { 0 }
  }

  fn from_number(number: i128) -> Bool? {
    if 0 <= number <= 1 { number == 1 } else { none }
  }
}

// Int, Size and i128 are what's written for "a number", so they give no width by themselves.
Int is Scalar {
  fn limits() -> Limits { Limits.any_number() }
  fn to_number(self) -> i128 { self }
  fn from_number(number: i128) -> Int? { Int.of(number) }
}

Size is Scalar {
  fn limits() -> Limits { Limits.any_size() }
  fn to_number(self) -> i128 { self }
  fn from_number(number: i128) -> Size? { Size.of(number) }
}

i128 is Scalar {
  fn limits() -> Limits { Limits.any_number() }
  fn to_number(self) -> i128 { self }
  fn from_number(number: i128) -> i128? { number }
}

u8 is Scalar {
  fn limits() -> Limits { Limits.unsigned(u8.max_value()) }
  fn to_number(self) -> i128 { self }
  fn from_number(number: i128) -> u8? { u8.of(number) }
}

u16 is Scalar {
  fn limits() -> Limits { Limits.unsigned(u16.max_value()) }
  fn to_number(self) -> i128 { self }
  fn from_number(number: i128) -> u16? { u16.of(number) }
}

u32 is Scalar {
  fn limits() -> Limits { Limits.unsigned(u32.max_value()) }
  fn to_number(self) -> i128 { self }
  fn from_number(number: i128) -> u32? { u32.of(number) }
}

u64 is Scalar {
  fn limits() -> Limits { Limits.unsigned(u64.max_value()) }
  fn to_number(self) -> i128 { self }
  fn from_number(number: i128) -> u64? { u64.of(number) }
}

i8 is Scalar {
  fn limits() -> Limits { Limits.signed(i8.max_value()) }
  fn to_number(self) -> i128 { self }
  fn from_number(number: i128) -> i8? { i8.of(number) }
}

i16 is Scalar {
  fn limits() -> Limits { Limits.signed(i16.max_value()) }
  fn to_number(self) -> i128 { self }
  fn from_number(number: i128) -> i16? { i16.of(number) }
}

i32 is Scalar {
  fn limits() -> Limits { Limits.signed(i32.max_value()) }
  fn to_number(self) -> i128 { self }
  fn from_number(number: i128) -> i32? { i32.of(number) }
}

// A refined or distinct type has the limits of the type beneath it, and its own rules as well.
every wrapper of Scalar is Scalar {
  fn limits() -> Limits {
    var beneath = Limits.any_number()
    for _part<F> in Self { beneath = F.limits() }
    beneath.with_rules(Self.facts.rules, "")
  }

  fn to_number(self) -> i128 {
    for part in Self { return self[part].to_number() }
    panic("a wrapper has a part")
  }

  fn from_number(number: i128) -> Self? {
    Self { for _part<F> => try F.from_number(number) } catch _ { none }
  }
}
