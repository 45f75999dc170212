// A register's field: its range, and the number of bits that this takes in a frame.

pub type Width = Int where 1 <= it <= 128

pub type Field {
  pub readonly name: Text,
  pub readonly low: i128,
  pub readonly high: i128,
  pub readonly width: Width,
}
  claim fits(@low, @width, @low < 0) and fits(@high, @width, @low < 0)
  // Whatever a field's bits spell fits an i128.
  claim @low < 0 or @width < 128

// Whether a number can be written in this many bits, in two's complement if it's signed.
pub spec fn fits(number: Int, width: Int, is_signed: Bool) -> Bool {
  if width < 1 { return false }
  if is_signed {
    -(1 << (width - 1)) <= number < 1 << (width - 1)
  } else {
    0 <= number < 1 << width
  }
}

// Whether this is the fewest bits, at least one, that hold every number from low to high.
pub spec fn is_width_of(width: Int, low: Int, high: Int) -> Bool {
  fits(low, width, low < 0)
    and fits(high, width, low < 0)
    and not (fits(low, width - 1, low < 0) and fits(high, width - 1, low < 0))
}

// Makes a field of the fewest bits that hold every number from low to high.
pub fn Field.new(name: Str, low: i128, high: i128) -> Field {
  require low <= high

  claim result.name == name and result.low == low and result.high == high
  claim is_width_of(result.width, low, high)

  Field { name, low, high, width: width_of(low, high) }
}

pub fn width_of(low: i128, high: i128) -> Width {
  require low <= high

  claim is_width_of(result, low, high)

  // A signed field has a sign bit, and -n needs as many more bits as n - 1 does.
  if low < 0 { 1 + bit_count(max(-(low + 1), high)) } else { max(bit_count(high), 1) }
}

// A range never takes more bits than one that contains it.
pub proof fn width_grows(inner: (i128, i128), outer: (i128, i128)) {
  require outer.0 <= inner.0 <= inner.1 <= outer.1

  claim width_of(inner.0, inner.1) <= width_of(outer.0, outer.1)
}

// The number of binary digits, without leading zeros.
fn bit_count(number: i128) -> Int {
  require number >= 0

  claim 0 <= result <= 127 and number < 1 << result
  claim result == 0 or number >= 1 << (result - 1)

  var count = 0
  while count < 127 and number >= i128(1) << count { count += 1 }
  count
}

pub fn Field.is_signed(self) -> Bool {
  claim result == (@low < 0)

  @low < 0
}

pub fn Field.allows(self, value: i128) -> Bool {
  claim result == (@low <= value <= @high)

  @low <= value <= @high
}
