import register_frames { Register, build }
import ./board { Channel, Gain, Mode, Wide, write }
import ./refusals { complaint, problems_of }

data Filter { reserved: Int = 0, cutoff: Gain, bypass: Bool = true, bias: Int = -3 }
  where 0 <= reserved <= 3, -8 <= bias <= 7

data Alarm { low: Int, high: Int = 100 } where 0 <= low <= 255, 0 <= high <= 255, low <= high

// Its default is out of range.
data Fan { speed: Mode, rate: Int = 0 } where 1 <= rate <= 1000

type Fader = Int where 0 <= it <= 3
type Tap = Int where 0 <= it <= 7, it != 3
data Mixer { a: Fader, b: Fader, c: Fader, d: Fader, tap: Tap = 1 } where a <= b

const filter = Register<Filter> { address: [0x40] }
const alarm = Register<Alarm> { address: [0x41] }
const fan = Register<Fan> { address: [0x42] }
const mixer = Register<Mixer> { address: [0x43] }

test "a field that's left out gets its default, as it does in a record" {
  expect build([filter.write_values(write, [("cutoff", 17)])]) == [[0x02, 0x40, 0x23, 0xd0]]
  expect filter.frame(write, Filter { cutoff: 17 }) == [0x02, 0x40, 0x23, 0xd0]
}

test "a number that's given is never replaced, even if it's 0 or out of range" {
  expect build([filter.write_values(write, [("cutoff", 17), ("bypass", 0), ("bias", 0)])])
    == [[0x02, 0x40, 0x22, 0x00]]
  expect complaint([filter.write_values(write, [("cutoff", 17), ("bias", 9)])])
    == "write 0 (Filter): bias = 9 is outside -8..=7"
  expect problems_of([filter.write_values(write, [("cutoff", 17), ("bias", -3), ("bias", -3)])])
    == [:repeated_field("bias")]
}

test "a field without a default has no value, though 0 would suit it" {
  expect complaint([filter.write_values(write, [])]) == "write 0 (Filter): cutoff has no value"
}

test "a slip in a name doesn't send a default" {
  expect complaint([filter.write_values(write, [("cutoff", 17), ("bais", 2)])])
    == "write 0 (Filter): there's no field named bais"
}

test "a default is listed beside a broken rule" {
  expect build([alarm.write_values(write, [("low", 20)])]) == [[0x02, 0x41, 0x14, 0x64]]
  expect complaint([alarm.write_values(write, [("low", 120)])])
    == "write 0 (Alarm): the fields break the rule `low <= high` (low = 120, high = 100)"
}

test "a default that's out of range is only a problem when it's used" {
  expect complaint([fan.write_values(write, [("speed", 5)])])
    == "write 0 (Fan): rate = 0 is outside 1..=1000"

  frame: List<u8> = [0x02, 0x42, 0xaf, 0xa0]
  expect build([fan.write_values(write, [("speed", 5), ("rate", 500)])]) == [frame]
  expect fan.unpack(frame) == Fan { speed: 5, rate: 500 }
  expect fan.read_request(0x03) == [0x03, 0x42, 0, 0]
}

// One field's name begins with another's, and both defaults are bad.
data Gains { gain: Int = 8, mode: Int, gain2: Int = 3 }
  where 0 <= gain <= 7, 0 <= mode <= 7, 0 <= gain2 <= 7, gain2 != 3

test "defaults are checked among the numbers that are given, in the same order" {
  gains = Register<Gains> { address: [] }
  expect problems_of([gains.write_values(write, [("gian", 1), ("gain2", 9), ("mode", 8)])]) == [
    :out_of_range("gain", 8, 0, 7),
    :out_of_range("mode", 8, 0, 7),
    :out_of_range("gain2", 9, 0, 7),
    :unknown_field("gian"),
  ]
  expect problems_of([gains.write_values(write, [("mode", 2), ("gain", 1)])])
    == [:broken_rule("gain2 != 3", [("gain", 1), ("mode", 2), ("gain2", 3)])]
}

// Its fields are private, and each has a default of another kind.
type Factory {
  flag: Bool = false,
  channel: Channel = Channel(2),
  serial: u64 = u64.max_value(),
  trim: i8 = -128,
  wide: Wide = -(1 << 70),
}

Factory is register_frames.Record { may read, build }

test "every kind of field can have a default" {
  factory = Register<Factory> { address: [] }
  expect build([factory.write_values(write, [])]) == [factory.frame(write, Factory {})]
}

test "a later change keeps a default" {
  frames = build([
    filter.write_values(write, [("cutoff", 17)]),
    filter.change(write, [("bias", 7)]),
    filter.change(write, [("cutoff", 1)]),
  ])

  expect frames == [[0x02, 0x40, 0x23, 0xd0], [0x02, 0x40, 0x23, 0x70], [0x02, 0x40, 0x03, 0x70]]
}

test "a later change is checked with the default that it keeps" {
  first = mixer.write_values(write, [("a", 1), ("b", 2), ("c", 3), ("d", 0)])
  expect build([first]) == [[0x02, 0x43, 0x6c, 0x20]]
  expect complaint([first, mixer.change(write, [("a", 3)])])
    == "write 1 (Mixer): the fields break the rule `a <= b` (a = 3, b = 2, c = 3, d = 0, tap = 1)"
  expect complaint([first, mixer.change(write, [("tap", 3)])])
    == "write 1 (Mixer): tap = 3 is forbidden by its type"
}

const reply: List<u8> = [0xff, 0xff, 0xa2, 0x5f]  // reserved 2, cutoff 17, bypass 0, bias 5

test "a change keeps its reply's numbers, and not the defaults" {
  change = filter.change(write, [("cutoff", 1)], reply)
  expect build([change]) == [[0x02, 0x40, 0x82, 0x50]]
  expect problems_of([filter.write_values(write, [("cutoff", 17), ("bias", 5)]), change])
    == [:reply_disagrees("reserved", 2, 0, 0), :reply_disagrees("bypass", 0, 0, 1)]
}

// The chip may hold anything in those fields, so a default could alter them.
test "a change with nothing to keep its fields from doesn't use their defaults" {
  expect problems_of([filter.change(write, [("cutoff", 17)])])
    == [:missing_field("reserved"), :missing_field("bypass"), :missing_field("bias")]
  expect problems_of([fan.change(write, [("speed", 5)])]) == [:missing_field("rate")]
}

test "a change that's only checked for its own numbers isn't blamed for a default" {
  expect problems_of([fan.change(write, [("speed", 5)], [0])]) == [:wrong_reply_size(4, 1)]
  expect complaint([fan.write_values(write, [("speed", 5)]), fan.change(write, [("speed", 6)])])
    == "write 0 (Fan): rate = 0 is outside 1..=1000"
}

test "a write that leaves out defaults makes its register known again" {
  expect problems_of([
    alarm.write_values(write, []),
    alarm.write_values(write, [("low", 20)]),
    alarm.change(write, [("low", 120)]),
  ]) == [:missing_field("low"), :broken_rule("low <= high", [("low", 120), ("high", 100)])]
}
