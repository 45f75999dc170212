import register_frames { Problem, Register, WriteProblem, build }
import ./board {
  Control, Sample, Trim, band, control, every_kind, taps, taps_problems, trim, write,
}
import ./refusals { complaint, problems_of }

test "a batch of different registers gives their frames in order" {
  frames = build([
    control.write(write, Control { mode: 5, gain: 17, enable: true }),
    trim.write_values(0x82, [("rate", 1000), ("offset", -3)]),
  ])

  expect frames == [[0x02, 0x20, 0xb1, 0x80], [0x82, 0x01, 0xa4, 0xdf, 0xa0]]
  expect build([]).is_empty()
}

test "a record has the same frame in a batch as by itself" (command: u8, sample: Sample) {
  expect build([every_kind.write(command, sample)]) == [every_kind.frame(command, sample)]
}

test "a long batch is built and checked to its end" {
  var writes = List.filled_by(5000, i => trim.write(write, Trim { offset: 0, rate: 1 + i / 5 }))
  frames = build(writes)
  expect frames.size == 5000 and frames[4999] == [write, 0x01, 0xa4, 0x0f, 0xa0]

  writes.push(trim.write_values(write, [("offset", 8), ("rate", 1)]))
  expect complaint(writes) == "write 5000 (Trim): offset = 8 is outside -8..=7"
}

test "every offending field in a batch is named with its value" {
  expect complaint([
    control.write_values(write, [("mode", 8), ("gain", 31), ("enable", 2)]),
    trim.write(write, Trim { offset: 0, rate: 1 }),
    trim.write_values(write, [("offset", -9), ("rate", 1001)]),
  ])
    == [
      "write 0 (Control): mode = 8 is outside 0..=7",
      "write 0 (Control): enable = 2 is outside 0..=1",
      "write 2 (Trim): offset = -9 is outside -8..=7",
      "write 2 (Trim): rate = 1001 is outside 1..=1000",
    ].join("; ")
}

test "a tuple is called that, and its fields go by their positions" {
  pair = Register<(u8, Bool)> { address: [] }
  expect complaint([pair.write_values(write, [("1", 2), ("0", 255)])])
    == "write 0 (tuple): 1 = 2 is outside 0..=1"
}

test "a value whose low bits would fit is still refused" {
  gain = each(i128(32), -32, 1 << 64, i128.min_value(), i128.max_value())
  expect complaint([control.write_values(write, [("mode", 0), ("gain", gain), ("enable", 0)])])
    == "write 0 (Control): gain = {gain} is outside 0..=31"
}

test "a mistake in the names doesn't hide a value that's out of range" {
  expect complaint([control.write_values(write, [("gain", 1), ("gain", 40), ("mood", 1)])])
    == [
      "write 0 (Control): gain = 40 is outside 0..=31",
      "write 0 (Control): mode has no value",
      "write 0 (Control): gain has more than one value",
      "write 0 (Control): enable has no value",
      "write 0 (Control): there's no field named mood",
    ].join("; ")
}

test "a value for no field is refused, though every field has one" {
  expect complaint([trim.write_values(write, [("offset", 0), ("rate", 1), ("gain", 0)])])
    == "write 0 (Trim): there's no field named gain"
}

test "a batch keeps the rules that aren't ranges" {
  expect complaint([
    band.write_values(write, [("divider", 3), ("low", 9), ("high", 0)]),
    band.write_values(write, [("divider", 0), ("low", 2), ("high", 1)]),
  ])
    == [
      "write 0 (Band): low = 9 is outside 0..=7",
      "write 0 (Band): divider = 3 is forbidden by its type",
      "write 1 (Band): the fields break the rule `low <= high` (divider = 0, low = 2, high = 1)",
    ].join("; ")
}

test "numbers in and around their ranges are refused for just the rules that they break" {
  for gain in -1..=8 {
    for tap in -1..=6 {
      for gain2 in -1..=6 {
        one = taps.write_values(write, [("gain2", gain2), ("gain", gain), ("tap", tap)])
        expect problems_of([one]) == taps_problems(gain, tap, gain2)
      }
    }
  }
}

test "a name has to match exactly" {
  name = each("gain2", "gai", "again", "Gain", "gain ", "")
  expect problems_of([control.write_values(write, [("mode", 0), (name, 1), ("enable", 0)])])
    == [:missing_field("gain"), :unknown_field(name)]
}

data LongNames { low_pass_cutoff_for_channel_1: u8, low_pass_cutoff_for_channel_2: u8 }

test "long names that differ only at the end are told apart" {
  long_names = Register<LongNames> { address: [] }
  named = [("low_pass_cutoff_for_channel_2", i128(2)), ("low_pass_cutoff_for_channel_1", 1)]
  expect build([long_names.write_values(write, named)]) == [[write, 1, 2]]
}

test "each of a repeated field's numbers is checked" {
  one = taps.write_values(write, [("gain", 0), ("tap", 1), ("tap", 3), ("tap", 6), ("gain2", 0)])
  expect problems_of([one])
    == [:out_of_range("tap", 6, 0, 5), :repeated_field("tap"), :forbidden("tap", 3)]
}

// Taps has no field with the last of these names.
type Name = gain | tap | gain2 | tap2

test "names are accepted only if each field has one, and none is left over" (names: List<Name>) {
  var expected = List<Problem>()
  for field in [Name.gain, :tap, :gain2] {
    count = names.count(each => each == field)
    if count == 0 { expected.push(:missing_field(field.name)) }
    if count > 1 { expected.push(:repeated_field(field.name)) }
  }

  for each in names {
    if each == :tap2 { expected.push(:unknown_field("tap2")) }
  }

  one = taps.write_values(write, names.map(each => (each.name, i128(Int(each)))))
  expect problems_of([one]) == expected
  if expected.is_empty() {
    expect build([one]) == [[write, 0x32, 0b000_001_01, 0b0_0000000]]
  }
}

// These reach a little past each end of Trim's ranges.
type NearOffset = Int where -9 <= it <= 8
type NearRate = Int where 0 <= it <= 1001

test "a batch matches a plain version" (rows: List<(NearOffset, NearRate)>) {
  var frames = List<List<u8>>(), problems = List<WriteProblem>()
  for index, (offset, rate) in rows {
    if not (-8 <= offset <= 7) {
      problem: Problem = :out_of_range("offset", offset, -8, 7)
      problems.push(WriteProblem { index, register: "Trim", problem })
    }

    if not (1 <= rate <= 1000) {
      problem: Problem = :out_of_range("rate", rate, 1, 1000)
      problems.push(WriteProblem { index, register: "Trim", problem })
    }

    bits = offset.floor_mod(16) * 4096 + rate * 4
    frames.push([write, 0x01, 0xa4, u8(bits / 256), u8(bits % 256)])
  }

  writes =
    rows.map(((offset, rate)) => trim.write_values(write, [("offset", offset), ("rate", rate)]))
  built = build(writes) catch bad {
    expect not problems.is_empty() and bad.problems == problems
    return
  }

  expect problems.is_empty() and built == frames
}
