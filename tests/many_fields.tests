// The proofs' samples have only a few fields, so this tries each place in a long record.

import register_frames { BadBatch, Problem, Register, WriteProblem, build }
import ./board { Divider, write }

data Dividers {
  a: Divider,
  b: Divider,
  c: Divider,
  d: Divider,
  e: Divider,
  f: Divider,
  g: Divider,
  h: Divider,
  i: Divider,
  j: Divider,
  k: Divider,
  l: Divider,
  m: Divider,
  n: Divider,
  o: Divider,
  p: Divider,
  q: Divider,
  r: Divider,
  s: Divider,
  t: Divider,
} where a + t < 10

const dividers = Register<Dividers> { address: [] }
const letters: List<Text> = "a b c d e f g h i j k l m n o p q r s t".words().map(name => copy name)

// The frame that has this value in one field, and zeros in the rest.
fn frame_with(place: Int, value: Int) -> List<u8> {
  concat([[write], (u64(value) << (61 - 3 * place)).be_bytes()])
}

fn named_with(place: Int, value: Int) -> List<(Str, i128)> {
  List.filled_by(letters.size, i => (letters[i][..], if i == place { i128(value) } else { 0 }))
}

test "every field of a long record is sent and read back" {
  for place in 0..letters.size {
    frame = frame_with(place, 5)
    expect build([dividers.write_values(write, named_with(place, 5))]) == [frame]
    expect dividers.frame(write, dividers.unpack(frame)) == frame
  }
}

test "every field of a long record is checked, in a batch and in a reply" {
  for place, name in letters {
    cases: List<(Int, Problem)> = [(3, :forbidden(name, 3)), (6, :out_of_range(name, 6, 0, 5))]
    for (value, problem) in cases {
      expected = BadBatch { problems: [WriteProblem { index: 0, register: "Dividers", problem }] }
      expect build([dividers.write_values(write, named_with(place, value))]) fails bad
        and bad == expected
      expect dividers.unpack(frame_with(place, value)) fails :bad_values(found)
        and found == [problem]
    }
  }
}

test "a long record keeps its own rule" {
  var named = named_with(0, 5)
  named[19].1 = 5
  values = named.map(((name, number)) => "{name} = {number}").join(", ")
  expect build([dividers.write_values(write, named)]) fails bad
    and "{bad}" == "write 0 (Dividers): the fields break the rule `a + t < 10` ({values})"
  expect dividers.unpack([write, 0b101_00000, 0, 0, 0, 0, 0, 0, 0b0_101_0000]) fails bad_reply
    and "{bad_reply}" == "in the reply, the fields break the rule `a + t < 10` ({values})"
}

test "when every field is out of range, the error's text names them all" {
  offenses = letters.map(name => "{name} = 7 is outside 0..=5")
  expect build([dividers.write_values(write, letters.map(name => (name[..], i128(7))))]) fails bad
    and "{bad}" == offenses.map(offense => "write 0 (Dividers): {offense}").join("; ")
  expect dividers.unpack([0xff; 9]) fails bad_reply
    and "{bad_reply}" == "in the reply, {offenses.join("; ")}"
}

data Presets {
  a: u8 = 1,
  b: u8 = 2,
  c: u8 = 3,
  d: u8 = 4,
  e: u8 = 5,
  f: u8 = 6,
  g: u8 = 7,
  h: u8 = 8,
  i: u8 = 9,
  j: u8 = 10,
  k: u8 = 11,
  l: u8 = 12,
  m: u8 = 13,
  n: u8 = 14,
  o: u8 = 15,
  p: u8 = 16,
  q: u8 = 17,
  r: u8 = 18,
  s: u8 = 19,
  t: u8 = 20,
}

test "every field of a long record gets its own default" {
  presets = Register<Presets> { address: [0x44] }
  expect build([presets.write_values(write, [])])
    == [[0x02, 0x44, 1, 2, 3, 4, 5, 6, 7, 8, 9, 10, 11, 12, 13, 14, 15, 16, 17, 18, 19, 20]]
}
