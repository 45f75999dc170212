// What a user is told when a record's own rule is broken.

import register_frames { Record, Register, build }
import ./board { write }

fn batch_complaint<R: Record>(register: Register<R>, named: [(Str, i128)]) -> Text {
  _ = build([register.write_values(write, named)]) catch e { return "{e}" }
  "accepted"
}

fn reply_complaint<R: Record>(register: Register<R>, reply: [u8]) -> Text {
  _ = register.unpack(reply) catch e { return "{e}" }
  "accepted"
}

data Pump { level: Int, rate: Int, on: Bool }
  where 0 <= level <= 31, 0 <= rate <= 31, level is 0..=10, rate is 0..=20

const pump = Register<Pump> { address: [0x10] }

test "a batch gives the first broken rule, and then every field's number in declared order" {
  expect batch_complaint(pump, [("level", 12), ("rate", 25), ("on", 1)])
    == "write 0 (Pump): the fields break the rule `level is 0..=10` (level = 12, rate = 25, on = 1)"
  expect batch_complaint(pump, [("on", 0), ("rate", 25), ("level", 3)])
    == "write 0 (Pump): the fields break the rule `rate is 0..=20` (level = 3, rate = 25, on = 0)"
}

test "a record's rule isn't tried until every field is fine by itself" {
  expect batch_complaint(pump, [("level", 40), ("rate", 25), ("on", 1)])
    == "write 0 (Pump): level = 40 is outside 0..=31"
}

test "a reply gives the first broken rule, and then what the chip sent" {
  expect reply_complaint(pump, [0xff, 0xff, 0x66, 0x60])
    == "in the reply, the fields break the rule `level is 0..=10` (level = 12, rate = 25, on = 1)"
  expect pump.unpack([0xff, 0xff, 0x55, 0x20]) == Pump { level: 10, rate: 20, on: true }
}

data Window { low: Int, high: Int } where -128 <= low <= 127, -128 <= high <= 127, low <= high

const window = Register<Window> { address: [0x30] }

test "a negative number is shown with its sign" {
  expect reply_complaint(window, [0xff, 0xff, 0x14, 0xfd])
    == "in the reply, the fields break the rule `low <= high` (low = 20, high = -3)"
}
