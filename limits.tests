import random
import type_parts { Range }
import ./scalar { Scalar }

// The rule `low <= it <= high`, as the compiler reports it.
fn range_of<T: Scalar>(low: i128, high: i128) -> (i128, i128) fails NoWidth {
  (low_words, high_words) = ("{low}", "{high}")
  range = Range {
    part: "",
    unit: :number,
    low: End { words: low_words, whole: Int.of(low), is_open: false },
    high: End { words: high_words, whole: Int.of(high), is_open: false },
  }

  T.limits().with_rules([Rule { message: none, source: "", range }], "").range()
}

// A field has its rule's own range, or it's refused because its type can't hold that.
fn keeps_range<T: Scalar>(low: i128, high: i128) -> Bool {
  found = range_of<T>(low, high) catch _ {
    return T.from_number(low) is none or T.from_number(high) is none
  }

  found == (low, high)
}

// These are the numbers at and beside the limits of every integer type.
const edges: List<i128> = [0, 7, 8, 15, 16, 31, 32, 56, 63, 64].flat_map(bits => {
  power = i128(1) << bits
  [-power - 1, -power, -power + 1, power - 1, power, power + 1].list()
})

test "a rule means the same range on every integer type" {
  for low in edges {
    for high in edges.filter(edge => edge >= low) {
      expect keeps_range<u8>(low, high)
      expect keeps_range<u16>(low, high)
      expect keeps_range<u32>(low, high)
      expect keeps_range<u64>(low, high)
      expect keeps_range<i8>(low, high)
      expect keeps_range<i16>(low, high)
      expect keeps_range<i32>(low, high)
      expect keeps_range<Size>(low, high)
      expect keeps_range<Int>(low, high)
      expect keeps_range<i128>(low, high)
    }
  }
}

// The limits that one rule states.
data Ends { low: Int?, high: Int? }

fn draw_ends(edit rng: random.Rng) -> Ends {
  low = [-200, -9, -8, -5, -1, 0, 0, 0, 0, 1, 5][rng.below(11)]
  high = [-1, 0, 1, 4, 7, 7, 8, 15, 100, 255, 256][rng.below(11)]
  Ends {
    low: if rng.below(3) > 0 { low } else { none },
    high: if rng.below(3) > 0 { high } else { none },
  }
}

fn Ends.rule(self, is_open: Bool) -> Rule {
  step = if is_open { 1 } else { 0 }
  low = @low.map(number => End { words: "", whole: number - step, is_open })
  high = @high.map(number => End { words: "", whole: number + step, is_open })
  Rule { message: none, source: "", range: Range { part: "", unit: :number, low, high } }
}

fn plain_width(low: Int, high: Int) -> Int {
  var count = 2, width = 1
  while if low < 0 { low < -count / 2 or high >= count / 2 } else { high >= count } {
    count *= 2
    width += 1
  }

  width
}

// Draws range rules for a type, a type over that and a record. The type supplies these limits.
fn compare_ranges<T: Scalar>(least: Int?, most: Int?) {
  var rng = random.new(26), narrowed_count = 0, refused_count = 0
  for _ in 0..5_000 {
    var limits = T.limits(), stated = List<Ends>()
    for _level in 0..3 {
      drawn = List.filled_by(rng.below(3), _ => draw_ends(edit rng))
      limits = limits.with_rules(drawn.map(ends => ends.rule(rng.below(2) == 0)), "")
      stated.append(drawn)
    }

    (lows, highs) = (stated.filter_map(ends => ends.low), stated.filter_map(ends => ends.high))
    (some(low), some(high)) = (lows.max() else least, highs.min() else most) else {
      expect limits.range() fails :unbounded
      continue
    }

    (lowest, highest) = (lows.min() else low, highs.max() else high)
    if low > high {
      expect limits.range() fails :empty
    } else if T.from_number(low) is none or T.from_number(high) is none {
      expect limits.range() fails :beyond_type
    } else if plain_width(lowest, highest) != plain_width(low, high) {
      expect limits.range() fails :two_widths(_, _, width, looser_width)
        and (width, looser_width) == (plain_width(low, high), plain_width(lowest, highest))
      refused_count += 1
    } else {
      expect limits.range() == (i128(low), i128(high))
      if (lowest, highest) != (low, high) { narrowed_count += 1 }
    }
  }

  // The draws would say little if they seldom had ranges that differ.
  expect narrowed_count > 20 and refused_count > 20
}

test "a field has what all its ranges allow, just if their loosest limits take no more bits" {
  compare_ranges<Int>(none, none)
  compare_ranges<Size>(0, none)
  compare_ranges<u8>(0, 255)
  compare_ranges<i8>(-128, 127)
  compare_ranges<i16>(-32_768, 32_767)
}
