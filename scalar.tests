import type_parts { Range }

// The rule `low <= it <= high`, as the compiler reports it.
fn range_of<T: Scalar>(low: i128, high: i128) -> (i128, i128) fails NoWidth {
  (low_words, high_words) = ("{low}", "{high}")
  range = Range {
    part: "",
    unit: :number,
    low: End { words: low_words, whole: Int.of(low), is_open: false },
    high: End { words: high_words, whole: Int.of(high), is_open: false },
  }

  T.limits().with_rules([Rule { message: none, source: "", range }], "").range()
}

// A field has its rule's own range, or it's refused because its type can't hold that.
fn keeps_range<T: Scalar>(low: i128, high: i128) -> Bool {
  found = range_of<T>(low, high) catch _ {
    return T.from_number(low) is none or T.from_number(high) is none
  }

  found == (low, high)
}

// These are the numbers at and beside the limits of every integer type.
const edges: List<i128> = [0, 7, 8, 15, 16, 31, 32, 56, 63, 64].flat_map(bits => {
  power = i128(1) << bits
  [-power - 1, -power, -power + 1, power - 1, power, power + 1].list()
})

test "a rule means the same range on every integer type" {
  for low in edges {
    for high in edges.filter(edge => edge >= low) {
      expect keeps_range<u8>(low, high)
      expect keeps_range<u16>(low, high)
      expect keeps_range<u32>(low, high)
      expect keeps_range<u64>(low, high)
      expect keeps_range<i8>(low, high)
      expect keeps_range<i16>(low, high)
      expect keeps_range<i32>(low, high)
      expect keeps_range<Size>(low, high)
      expect keeps_range<Int>(low, high)
      expect keeps_range<i128>(low, high)
    }
  }
}
