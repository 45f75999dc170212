// What a user is told when a record's own rule is broken.

import register_frames { Register, WriteProblem, build }
import ./board { Channel, Wide, window, write }
import ./refusals { complaint, reply_complaint }

data Pump { level: Int, rate: Int, on: Bool }
  where 0 <= level <= 31, 0 <= rate <= 31, level is 0..=10, rate is 0..=20

const pump = Register<Pump> { address: [0x10] }

test "a batch gives the first broken rule, and then every field's number in declared order" {
  expect complaint([pump.write_values(write, [("level", 12), ("rate", 25), ("on", 1)])])
    == "write 0 (Pump): the fields break the rule `level is 0..=10` (level = 12, rate = 25, on = 1)"
  expect complaint([pump.write_values(write, [("on", 0), ("rate", 25), ("level", 3)])])
    == "write 0 (Pump): the fields break the rule `rate is 0..=20` (level = 3, rate = 25, on = 0)"
}

test "a record's rule isn't tried until every field is fine by itself" {
  expect complaint([pump.write_values(write, [("level", 40), ("rate", 25), ("on", 1)])])
    == "write 0 (Pump): level = 40 is outside 0..=31"
}

test "a reply gives the first broken rule, and then what the chip sent" {
  expect reply_complaint(pump, [0xff, 0xff, 0x66, 0x60])
    == "in the reply, the fields break the rule `level is 0..=10` (level = 12, rate = 25, on = 1)"
  expect pump.unpack([0xff, 0xff, 0x55, 0x20]) == Pump { level: 10, rate: 20, on: true }
}

test "a negative number is shown with its sign" {
  expect reply_complaint(window, [0xff, 0xff, 0x14, 0xfd])
    == "in the reply, the fields break the rule `low <= high` (low = 20, high = -3)"
}

test "a program can read the rule, and each field's name and number" {
  problem: register_frames.Problem = :broken_rule("low <= high", [("low", 20), ("high", -3)])
  expect build([
    window.write_values(write, [("low", -5), ("high", 5)]),
    window.write_values(write, [("low", 20), ("high", -3)]),
  ]) fails bad and bad.problems == [WriteProblem { index: 1, register: "Window", problem }]
  expect window.unpack([0xff, 0xff, 0x14, 0xfd]) fails :bad_values(found) and found == [problem]
}

test "a broken rule still comes before a name that's left over" {
  expect complaint([window.write_values(write, [("mid", 0), ("high", -3), ("low", 20)])])
    == [
      "write 0 (Window): the fields break the rule `low <= high` (low = 20, high = -3)",
      "write 0 (Window): there's no field named mid",
    ].join("; ")
}

data Packet { a: u8, b: u8, sum: u8 }
  where a <= 255, b <= 255, sum <= 255, (Int(a) + Int(b)) & 0xff == sum

data ByteSum { a: u8, b: u8, sum: u8 } where a <= 255, b <= 255, sum <= 255, (a + b) & 0xff == sum

test "a checksum's rule counts as broken if its sum overflows, so it has to add Ints" {
  packet = Register<Packet> { address: [0x20] }
  expect build([packet.write_values(write, [("a", 200), ("b", 100), ("sum", 44)])])
    == [[0x02, 0x20, 0xc8, 0x64, 0x2c]]

  byte_sum = Register<ByteSum> { address: [0x20] }
  expect build([byte_sum.write_values(write, [("a", 20), ("b", 10), ("sum", 30)])])
    == [[0x02, 0x20, 0x14, 0x0a, 0x1e]]
  expect complaint([byte_sum.write_values(write, [("a", 200), ("b", 100), ("sum", 44)])])
    == "write 0 (ByteSum): the fields break the rule `(a + b) & 0xff == sum` (a = 200, b = 100, sum = 44)"
}

type Serial = u64 where it <= 0xffff_ffff_ffff_ffff
type Nudge = i8 where -128 <= it <= 127

// These two have the same bits, so a frame of the first can break the rules of the second.
data Loose { wide: Wide, flag: Bool, serial: Serial, channel: Channel, nudge: Nudge }

data Strict { wide: Wide, flag: Bool, serial: Serial, channel: Channel, nudge: Nudge }
  where flag or nudge < 0, wide < serial, nudge != 0

test "any refusal has a rule that's broken, and each value as it came" (given: Loose, turn: u8) {
  named: List<(Str, i128)> = [
    ("wide", given.wide),
    ("flag", if given.flag { 1 } else { 0 }),
    ("serial", given.serial),
    ("channel", u8(given.channel)),
    ("nudge", given.nudge),
  ]

  strict = Register<Strict> { address: [0x50] }
  start = Int(turn) % named.size
  in_batch = complaint([strict.write_values(write, named[start..] + named[..start])])
  in_reply = reply_complaint(strict, Register<Loose> { address: [0x50] }.frame(write, given))

  rules = [
    ("flag or nudge < 0", given.flag or given.nudge < 0),
    ("wide < serial", given.wide < given.serial),
    ("nudge != 0", given.nudge != 0),
  ]

  (rule, _) = rules.first_where(((_, holds)) => not holds) else {
    expect in_batch == "accepted" and in_reply == "accepted"
    return
  }

  values = named.map(((name, number)) => "{name} = {number}").join(", ")
  expect in_batch == "write 0 (Strict): the fields break the rule `{rule}` ({values})"
  expect in_reply == "in the reply, the fields break the rule `{rule}` ({values})"
}
