// Works out a field's range from its rules and its type, or else why it has no width.

import type_parts { End, Rule }
import ./field { Width, is_width_of, width_of }

// What a field's rules state for one end of its range. With a single rule, these are the same.
pub data Limit { tightest: i128, loosest: i128 }

// What's known of a field's range.
pub type Limits {
  // Each is none until a rule states that end.
  pub readonly low: Limit? = none,
  pub readonly high: Limit? = none,

  // This is the range of a type such as u8, whose name gives a width.
  sized: (i128, i128)? = none,

  // Its type has no negative values, so its rules needn't state a low limit.
  is_unsigned: Bool = false,

  // This is the source of a rule that isn't a plain range.
  other_rule: Text? = none,
}
  // The loosest limits enclose the tightest, so they make a range whenever those do.
  where if low is some(limit) { limit.loosest <= limit.tightest },
    if high is some(limit) { limit.tightest <= limit.loosest }

// These are the limits of a type by itself, before any rules are added.
pub fn Limits.any_number() -> Limits { Limits {} }
pub fn Limits.any_size() -> Limits { Limits { is_unsigned: true } }

pub fn Limits.unsigned(max_value: i128) -> Limits {
  Limits { sized: (0, max_value), is_unsigned: true }
}

pub fn Limits.signed(max_value: i32) -> Limits {
  Limits { sized: (-i128(max_value) - 1, i128(max_value)) }
}

// A Bool counts as having stated both ends, so it has its one bit under any other rule.
pub fn Limits.flag() -> Limits {
  Limits { low: Limit { tightest: 0, loosest: 0 }, high: Limit { tightest: 1, loosest: 1 } }
}

pub spec fn Limits.states_both_ends(self) -> Bool { @low is not none and @high is not none }

// Whether a number is within the limits that are stated.
spec fn is_within(limits: Limits, number: Int) -> Bool {
  (limits.low?.tightest else number) <= number <= (limits.high?.tightest else number)
}

// Whether the field's type can hold a number, as far as its size and sign say.
spec fn is_held(limits: Limits, number: Int) -> Bool {
  if limits.is_unsigned and number < 0 { return false }
  if limits.sized is some((low, high)) { low <= number <= high } else { true }
}

spec fn is_possible(limits: Limits, number: Int) -> Bool {
  is_within(limits, number) and is_held(limits, number)
}

spec fn is_range_of(limits: Limits, low: Int, high: Int) -> Bool {
  low <= high and every number: i128 { (low <= number <= high) == is_possible(limits, number) }
}

// The low or the high end of a rule, if it's a range for this field and has that end.
spec fn low_end(rule: Rule, field: Str) -> End? {
  if rule.range is some(range) and range.part == field { range.low } else { none }
}

spec fn high_end(rule: Rule, field: Str) -> End? {
  if rule.range is some(range) and range.part == field { range.high } else { none }
}

spec fn value_of(end: End) -> Int {
  end.whole else (i128.parse(end.words) catch _ { 0 })
}

// Whether a number is past a range's low end, or its high end.
spec fn is_below(number: Int, end: End) -> Bool {
  number < value_of(end) or end.is_open and number == value_of(end)
}

spec fn is_above(number: Int, end: End) -> Bool {
  number > value_of(end) or end.is_open and number == value_of(end)
}

// Whether a rule lets the field have this number, as far as its range says.
spec fn permits(rule: Rule, field: Str, number: Int) -> Bool {
  if low_end(rule, field) is some(end) and is_below(number, end) { return false }
  if high_end(rule, field) is some(end) and is_above(number, end) { return false }
  true
}

// Adds the rules of a type, for one of its fields, or for the value itself if `field` is "".
pub fn Limits.with_rules(take self, rules: [Rule], field: Str) -> Limits {
  // The limits allow just what every rule does, whatever their order.
  claim every number: i128 {
    is_within(result, number)
      == (is_within(old self, number) and every rule in rules { permits(rule, field, number) })
  }

  // The loosest limits are passed by just the numbers that pass every rule's end on that side.
  claim every number: i128 {
    (number < (result.low?.loosest else number + 1))
      == (number < ((old @low)?.loosest else number + 1) and every rule in rules {
        if low_end(rule, field) is some(end) { is_below(number, end) }
      })
  }

  claim every number: i128 {
    (number > (result.high?.loosest else number - 1))
      == (number > ((old @high)?.loosest else number - 1) and every rule in rules {
        if high_end(rule, field) is some(end) { is_above(number, end) }
      })
  }

  // No limit is made up, and no rule that can't be read is overlooked.
  claim (result.low is none)
    == (old @low is none and every rule in rules { low_end(rule, field) is none })
  claim (result.high is none)
    == (old @high is none and every rule in rules { high_end(rule, field) is none })
  claim (result.other_rule is none)
    == (old @other_rule is none and every rule in rules { rule.range is not none })
  claim result.sized == old @sized and result.is_unsigned == old @is_unsigned

  var limits = take self
  for rule in rules {
    range = rule.range else {
      limits.other_rule = rule.source
      continue
    }

    if range.part != field { continue }
    if range.low is some(end) { limits.add_low(last_inside(end, 1)) }
    if range.high is some(end) { limits.add_high(last_inside(end, -1)) }
  }

  limits
}

fn Limits.add_low(edit self, number: i128) {
  before = @low else Limit { tightest: number, loosest: number }
  @low = Limit { tightest: max(before.tightest, number), loosest: min(before.loosest, number) }
}

fn Limits.add_high(edit self, number: i128) {
  before = @high else Limit { tightest: number, loosest: number }
  @high = Limit { tightest: min(before.tightest, number), loosest: max(before.loosest, number) }
}

fn last_inside(end: End, inward: i128) -> i128 {
  // `whole` is missing if the number is too large for an Int.
  number = if end.whole is some(whole) {
    i128(whole)
  } else {
    i128.parse(end.words) catch _ { panic("an integer's range ends at an integer") }
  }

  if not end.is_open { return number }
  number.checked_add(inward) else panic("an open range has a value in it")
}

// Why a field has no width.
pub type NoWidth =
  | unbounded
  | hidden_by(Text)
  | beyond_type
  | empty
  // What its rules all allow takes fewer bits than the loosest limits that they state.
  | two_widths(low: i128, high: i128, width: Width, looser_width: Width)

// Returns the low and high ends of the field's range. Each is the tightest limit that its rules
// state, or else its type's.
pub fn Limits.range(self) -> (i128, i128) fails NoWidth {
  // A width is never guessed: either both limits are stated, or the type is sized and has no rule
  // that might hide a narrower range.
  spec is_known = (@low is not none or @is_unsigned) and @high is not none
    or @sized is not none and @other_rule is none

  claim is_known == not (fails :unbounded or fails :hidden_by(_))
  claim if fails :beyond_type {
    (@low is some(low) and not is_held(self, low.tightest))
      or (@high is some(high) and not is_held(self, high.tightest))
  }

  claim if fails :empty {
    every number: i128 { not is_possible(self, number) }
  }

  claim if succeeds { is_range_of(self, result.0, result.1) }

  // A field is refused for two widths just if it's otherwise fine, and its loosest limits take more
  // bits than its range does.
  claim if succeeds {
    is_width_of(
      width_of(result.0, result.1),
      @low?.loosest else result.0,
      @high?.loosest else result.1,
    )
  }

  claim if fails :two_widths(low, high, width, looser_width) {
    is_range_of(self, low, high)
      and (low, high) == (@low?.tightest else low, @high?.tightest else high)
      and is_width_of(width, low, high)
      and is_width_of(looser_width, @low?.loosest else low, @high?.loosest else high)
      and width < looser_width
  }

  // The chip gets the bits that the rules declare, whatever type holds the value.
  claim if succeeds {
    result == (@low?.tightest else result.0, @high?.tightest else result.1)
  }

  // A rule such as `a <= 7 and b <= 31` can't be read. To fall back on the 8 bits of a u8 would
  // put every later field in the wrong place, with no warning.
  is_stated = (@low is not none or @is_unsigned) and @high is not none
  if not is_stated and @other_rule is some(rule) { fail :hidden_by(rule) }
  if not is_stated and @sized is none { fail :unbounded }

  (type_low, type_high) = @type_range()
  (low, high) = (@low?.tightest else type_low, @high?.tightest else type_high)
  if low > high { fail :empty }

  // To cut the range down to its type would change the width, and so move every later field.
  if low < type_low or high > type_high { fail :beyond_type }

  // So would a second range that's tighter, and nothing says which of the two is the chip's.
  width = width_of(low, high)
  looser_width = width_of(@low?.loosest else low, @high?.loosest else high)
  if looser_width > width { fail :two_widths(low, high, width, looser_width) }
  (low, high)
}

// What the field's type can hold, as far as its size and sign say.
fn Limits.type_range(self) -> (i128, i128) {
  (low, high) = @sized else (i128.min_value(), i128.max_value())
  (if @is_unsigned { max(low, 0) } else { low }, high)
}
