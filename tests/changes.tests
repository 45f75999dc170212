import register_frames { Problem, Register, Write, build }
import ./board { Control, Trim, control, taps, write }

const trim = Register<Trim> { address: [0x21] }

data Window { low: Int, high: Int } where -128 <= low <= 127, -128 <= high <= 127, low <= high

const window = Register<Window> { address: [0x30] }

const reply_a: List<u8> = [0xff, 0xff, 0xb1, 0x7f]  // mode 5, gain 17, enable 0
const reply_b: List<u8> = [0xff, 0xff, 0xd0, 0x00]  // offset -3, rate 0
const reply_c: List<u8> = [0xff, 0xff, 0xfb, 0x05]  // low -5, high 5

fn complaint(writes: [Write]) -> Text {
  _ = build(writes) catch bad { return "{bad}" }
  "accepted"
}

fn problems_of(writes: [Write]) -> List<Problem> {
  _ = build(writes) catch bad { return bad.problems.map(each => each.problem) }
  []
}

test "a change keeps the other fields of its reply" {
  expect build([control.change(write, [("gain", 9)], reply_a)]) == [[0x02, 0x20, 0xa9, 0x00]]
  expect build([control.change(write, [], reply_a)]) == [[0x02, 0x20, 0xb1, 0x00]]
}

test "a change can mend a bad field, but can't keep one" {
  expect build([trim.change(write, [("rate", 500)], reply_b)]) == [[0x02, 0x21, 0xd7, 0xd0]]

  keeps_rate = trim.change(write, [("offset", 9)], reply_b)
  expect complaint([keeps_rate])
    == "write 0 (Trim): offset = 9 is outside -8..=7; write 0 (Trim): in the reply, rate = 0 is outside 1..=1000"
  expect problems_of([keeps_rate])
    == [:out_of_range("offset", 9, -8, 7), :reply_out_of_range("rate", 0, 1, 1000)]
}

test "kept numbers are checked among the change's own, in the order of a write by name" {
  // The reply has gain 0, tap 3 and gain2 7.
  reply = [u8(0), 0, 0b000_011_11, 0b1_0000000]
  expect complaint([taps.change(write, [("tap2", 0), ("gain", 1), ("gain", 8)], reply)])
    == [
      "write 0 (Taps): gain = 8 is outside 0..=7",
      "write 0 (Taps): in the reply, gain2 = 7 is outside 0..=5",
      "write 0 (Taps): gain has more than one value",
      "write 0 (Taps): in the reply, tap = 3 is forbidden by its type",
      "write 0 (Taps): there's no field named tap2",
    ].join("; ")
  expect problems_of([taps.change(write, [("gain2", 3)], reply)])
    == [:reply_forbidden("tap", 3), :forbidden("gain2", 3)]
}

test "a change's number isn't blamed on the reply, even if that has the same one" {
  expect problems_of([trim.change(write, [("rate", 0)], reply_b)])
    == [:out_of_range("rate", 0, 1, 1000)]
}

test "a record's rules are tried on the kept numbers too" {
  expect complaint([window.change(write, [("low", 20)], reply_c)])
    == "write 0 (Window): the fields break the rule `low <= high` (low = 20, high = 5)"
}

test "with nothing to keep them from, fields have no value" {
  expect problems_of([control.change(write, [("gain", 9)])])
    == [:missing_field("mode"), :missing_field("enable")]
  expect build([window.change(write, [("high", 2), ("low", 1)])]) == [[0x02, 0x30, 1, 2]]
}

test "a reply of the wrong length is reported after the change's own problems" {
  expect complaint([control.change(write, [("gian", 9), ("mode", 8)], [0xff, 0xff, 0xb1])])
    == "write 0 (Control): mode = 8 is outside 0..=7; write 0 (Control): there's no field named gian; write 0 (Control): the reply has 3 bytes, not 4"
}

test "a reply of the wrong length is a problem though nothing is kept, and no rule is tried" {
  size = each(0, 1, 3, 5)
  reply = List.filled(size, u8(0))
  expect problems_of([window.change(write, [("low", 2), ("high", 1)], reply)])
    == [:wrong_reply_size(4, size)]
}

// Its rules panic if they're tried on a code above 1.
fn is_listed(code: Int) -> Bool { [true, true][code] }

type Code = Int where 0 <= it <= 15, is_listed(it)
data Touchy { code: Code, other: Int } where 0 <= other <= 15, is_listed(other)

test "no rule runs on a number that's ignored, or on a record that isn't to be tried" {
  touchy = Register<Touchy> { address: [] }
  expect build([touchy.change(write, [("code", 1)], [0, 0xf0])]) == [[write, 0x10]]
  expect problems_of([touchy.change(write, [("code", 1), ("other", 9)], [0])])
    == [:wrong_reply_size(2, 1)]
}
