// Works out a field's range from its rules and its type, or else why it has no width.

import type_parts { End, Rule }
import ./field { Width, is_width_of, width_of }

// What's known of a field's range.
pub type Limits {
  // These are the tightest limits that its rules state.
  low: i128? = none,
  high: i128? = none,

  // These are the loosest.
  pub readonly lowest: i128? = none,
  pub readonly highest: i128? = none,

  // This is the range of a type such as u8, whose name gives a width.
  sized: (i128, i128)? = none,

  // Its type has no negative values, so its rules needn't state a low limit.
  is_unsigned: Bool = false,

  // This is the source of a rule that isn't a plain range.
  other_rule: Text? = none,
}
  where (low is none) == (lowest is none),
    (high is none) == (highest is none),
    (lowest else 0) <= (low else 0),
    (high else 0) <= (highest else 0)

// These are the limits of a type by itself, before any rules are added.
pub fn Limits.any_number() -> Limits { Limits {} }
pub fn Limits.any_size() -> Limits { Limits { is_unsigned: true } }

pub fn Limits.unsigned(max_value: i128) -> Limits {
  Limits { sized: (0, max_value), is_unsigned: true }
}

pub fn Limits.signed(max_value: i32) -> Limits {
  Limits { sized: (-i128(max_value) - 1, i128(max_value)) }
}

// A Bool counts as having stated both ends, so it has its one bit under any other rule.
pub fn Limits.flag() -> Limits { Limits { low: 0, high: 1, lowest: 0, highest: 1 } }

pub spec fn Limits.states_both_ends(self) -> Bool { @low is not none and @high is not none }

// Whether a number is within the limits that are stated.
spec fn is_within(limits: Limits, number: Int) -> Bool {
  (limits.low else number) <= number <= (limits.high else number)
}

// Whether the field's type can hold a number, as far as its size and sign say.
spec fn is_held(limits: Limits, number: Int) -> Bool {
  if limits.is_unsigned and number < 0 { return false }
  if limits.sized is some((least, most)) { least <= number <= most } else { true }
}

spec fn is_possible(limits: Limits, number: Int) -> Bool {
  is_within(limits, number) and is_held(limits, number)
}

spec fn is_range_of(limits: Limits, low: Int, high: Int) -> Bool {
  low <= high and every number: i128 { (low <= number <= high) == is_possible(limits, number) }
}

// The low or the high end of a rule, if it's a range for this field and has that end.
spec fn low_end(rule: Rule, field: Str) -> End? {
  if rule.range is some(range) and range.part == field { range.low } else { none }
}

spec fn high_end(rule: Rule, field: Str) -> End? {
  if rule.range is some(range) and range.part == field { range.high } else { none }
}

spec fn value_of(end: End) -> Int {
  end.whole else (i128.parse(end.words) catch _ { 0 })
}

// Whether a number is past a range's low end, or its high end.
spec fn is_below(number: Int, end: End) -> Bool {
  number < value_of(end) or end.is_open and number == value_of(end)
}

spec fn is_above(number: Int, end: End) -> Bool {
  number > value_of(end) or end.is_open and number == value_of(end)
}

// Whether a rule lets the field have this number, as far as its range says.
spec fn permits(rule: Rule, field: Str, number: Int) -> Bool {
  if low_end(rule, field) is some(end) and is_below(number, end) { return false }
  if high_end(rule, field) is some(end) and is_above(number, end) { return false }
  true
}

// Adds the rules of a type, for one of its fields, or for the value itself if `field` is "".
pub fn Limits.with_rules(take self, rules: [Rule], field: Str) -> Limits {
  // The limits allow just what every rule does, whatever their order.
  claim every number: i128 {
    is_within(result, number)
      == (is_within(old self, number) and every rule in rules { permits(rule, field, number) })
  }

  // The loosest limits are passed by just the numbers that pass every rule's end on that side.
  claim every number: i128 {
    (number < (result.lowest else number + 1))
      == (number < (old @lowest else number + 1) and every rule in rules {
        if low_end(rule, field) is some(end) { is_below(number, end) }
      })
  }

  claim every number: i128 {
    (number > (result.highest else number - 1))
      == (number > (old @highest else number - 1) and every rule in rules {
        if high_end(rule, field) is some(end) { is_above(number, end) }
      })
  }

  // No limit is made up, and no rule that can't be read is overlooked.
  claim (result.low is none)
    == (old @low is none and every rule in rules { low_end(rule, field) is none })
  claim (result.high is none)
    == (old @high is none and every rule in rules { high_end(rule, field) is none })
  claim (result.other_rule is none)
    == (old @other_rule is none and every rule in rules { rule.range is not none })
  claim result.sized == old @sized and result.is_unsigned == old @is_unsigned

  var limits = take self
  for rule in rules {
    range = rule.range else {
      limits.other_rule = rule.source
      continue
    }

    if range.part != field { continue }
    if range.low is some(end) {
      low = last_inside(end, 1)
      lowest = min(limits.lowest else low, low)
      limits = Limits { ..limits, low: max(limits.low else low, low), lowest }
    }

    if range.high is some(end) {
      high = last_inside(end, -1)
      highest = max(limits.highest else high, high)
      limits = Limits { ..limits, high: min(limits.high else high, high), highest }
    }
  }

  limits
}

fn last_inside(end: End, inward: i128) -> i128 {
  // `whole` is missing if the number is too large for an Int.
  number = if end.whole is some(whole) {
    i128(whole)
  } else {
    i128.parse(end.words) catch _ { panic("an integer's range ends at an integer") }
  }

  if not end.is_open { return number }
  number.checked_add(inward) else panic("an open range has a value in it")
}

// Why a field has no width.
pub type NoWidth =
  | unbounded
  | hidden_by(Text)
  | beyond_type
  | empty
  // What its rules all allow takes fewer bits than the loosest limits that they state.
  | two_widths(low: i128, high: i128, width: Width, looser_width: Width)

// Returns the lowest and the highest value.
pub fn Limits.range(self) -> (i128, i128) fails NoWidth {
  // A width is never guessed: either both limits are stated, or the type is sized and has no rule
  // that might hide a narrower range.
  spec is_known = (@low is not none or @is_unsigned) and @high is not none
    or @sized is not none and @other_rule is none

  claim is_known == not (fails :unbounded or fails :hidden_by(_))
  claim if fails :beyond_type {
    @low is some(low) and not is_held(self, low) or @high is some(high) and not is_held(self, high)
  }

  claim if fails :empty {
    every number: i128 { not is_possible(self, number) }
  }

  claim if succeeds { is_range_of(self, result.0, result.1) }

  // A field is refused for two widths just if it's otherwise fine, and its loosest limits take more
  // bits than its range does.
  claim if succeeds {
    is_width_of(width_of(result.0, result.1), @lowest else result.0, @highest else result.1)
  }

  claim if fails :two_widths(low, high, width, looser_width) {
    is_range_of(self, low, high)
      and (low, high) == (@low else low, @high else high)
      and is_width_of(width, low, high)
      and is_width_of(looser_width, @lowest else low, @highest else high)
      and width < looser_width
  }

  // The chip gets the bits that the rules declare, whatever type holds the value.
  claim if succeeds { result == (@low else result.0, @high else result.1) }

  // A rule such as `a <= 7 and b <= 31` can't be read. To fall back on the 8 bits of a u8 would
  // put every later field in the wrong place, with no warning.
  is_stated = (@low is not none or @is_unsigned) and @high is not none
  if not is_stated and @other_rule is some(rule) { fail :hidden_by(rule) }
  if not is_stated and @sized is none { fail :unbounded }

  (bottom, most) = @sized else (i128.min_value(), i128.max_value())
  least = if @is_unsigned { max(bottom, 0) } else { bottom }
  (low, high) = (@low else least, @high else most)
  if low > high { fail :empty }

  // To cut the range down to its type would change the width, and so move every later field.
  if low < least or high > most { fail :beyond_type }

  // So would a second range that's tighter, and nothing says which of the two is the chip's.
  width = width_of(low, high)
  looser_width = width_of(@lowest else low, @highest else high)
  if looser_width > width { fail :two_widths(low, high, width, looser_width) }
  (low, high)
}
