import register_frames { Problem, Register, build }
import ./board { Control, Trim, Window, control, taps, window, write }
import ./refusals { complaint, problems_of }

const trim_at_21 = Register<Trim> { address: [0x21] }

const reply_a: List<u8> = [0xff, 0xff, 0xb1, 0x7f]  // mode 5, gain 17, enable 0
const reply_b: List<u8> = [0xff, 0xff, 0xd0, 0x00]  // offset -3, rate 0
const reply_c: List<u8> = [0xff, 0xff, 0xfb, 0x05]  // low -5, high 5

test "a change keeps the other fields of its reply" {
  expect build([control.change(write, [("gain", 9)], reply_a)]) == [[0x02, 0x20, 0xa9, 0x00]]
  expect build([control.change(write, [], reply_a)]) == [[0x02, 0x20, 0xb1, 0x00]]
}

test "a change can mend a bad field, but can't keep one" {
  expect build([trim_at_21.change(write, [("rate", 500)], reply_b)]) == [[0x02, 0x21, 0xd7, 0xd0]]

  keeps_rate = trim_at_21.change(write, [("offset", 9)], reply_b)
  expect complaint([keeps_rate])
    == "write 0 (Trim): offset = 9 is outside -8..=7; write 0 (Trim): in the reply, rate = 0 is outside 1..=1000"
  expect problems_of([keeps_rate])
    == [:out_of_range("offset", 9, -8, 7), :reply_out_of_range("rate", 0, 1, 1000)]
}

test "kept numbers are checked among the change's own, in the order of a write by name" {
  // The reply has gain 0, tap 3 and gain2 7.
  reply = [u8(0), 0, 0b000_011_11, 0b1_0000000]
  expect complaint([taps.change(write, [("tap2", 0), ("gain", 1), ("gain", 8)], reply)])
    == [
      "write 0 (Taps): gain = 8 is outside 0..=7",
      "write 0 (Taps): in the reply, gain2 = 7 is outside 0..=5",
      "write 0 (Taps): gain has more than one value",
      "write 0 (Taps): in the reply, tap = 3 is forbidden by its type",
      "write 0 (Taps): there's no field named tap2",
    ].join("; ")
  expect problems_of([taps.change(write, [("gain2", 3)], reply)])
    == [:reply_forbidden("tap", 3), :forbidden("gain2", 3)]
}

test "a change's number isn't blamed on the reply, even if that has the same one" {
  expect problems_of([trim_at_21.change(write, [("rate", 0)], reply_b)])
    == [:out_of_range("rate", 0, 1, 1000)]
}

test "a record's rules are tried on the kept numbers too" {
  expect complaint([window.change(write, [("low", 20)], reply_c)])
    == "write 0 (Window): the fields break the rule `low <= high` (low = 20, high = 5)"
}

test "with nothing to keep them from, fields have no value" {
  expect problems_of([control.change(write, [("gain", 9)])])
    == [:missing_field("mode"), :missing_field("enable")]
  expect build([window.change(write, [("high", 2), ("low", 1)])]) == [[0x02, 0x30, 1, 2]]
}

test "a reply of the wrong length is reported after the change's own problems" {
  expect complaint([control.change(write, [("gian", 9), ("mode", 8)], [0xff, 0xff, 0xb1])])
    == "write 0 (Control): mode = 8 is outside 0..=7; write 0 (Control): there's no field named gian; write 0 (Control): the reply has 3 bytes, not 4"
}

test "a reply of the wrong length is a problem though nothing is kept, and no rule is tried" {
  size = each(0, 1, 3, 5)
  reply = List.filled(size, u8(0))
  expect problems_of([window.change(write, [("low", 2), ("high", 1)], reply)])
    == [:wrong_reply_size(4, size)]
}

test "a reply of no bytes isn't the same as no reply" {
  first = control.write(write, Control { mode: 5, gain: 17, enable: true })
  expect build([first, control.change(write, [("gain", 9)])])
    == [[0x02, 0x20, 0xb1, 0x80], [0x02, 0x20, 0xa9, 0x80]]
  expect complaint([first, control.change(write, [("gain", 9)], List<u8>())])
    == "write 1 (Control): the reply has 0 bytes, not 4"
}

test "a change trusts any reply of the right length" {
  expect build([control.change(write, [("gain", 9)], [0xff; 4])]) == [[0x02, 0x20, 0xe9, 0x80]]
}

test "a change keeps what the latest write to its register leaves" {
  frames = build([
    control.change(write, [("gain", 9)], reply_a),
    trim_at_21.write(write, Trim { offset: -3, rate: 1000 }),
    control.change(write, [("enable", 1)]),
    trim_at_21.change(write, [("offset", 7)]),
    control.change(write, [("mode", 0)]),
  ])

  expect frames == [
    [0x02, 0x20, 0xa9, 0x00],
    [0x02, 0x21, 0xdf, 0xa0],
    [0x02, 0x20, 0xa9, 0x80],
    [0x02, 0x21, 0x7f, 0xa0],
    [0x02, 0x20, 0x09, 0x80],
  ]
}

test "a sweep can use one reply, but two changes from it can't undo each other" {
  sweep = [0, 1, 31].map(gain => control.change(write, [("gain", gain)], reply_a))
  expect build(sweep)
    == [[0x02, 0x20, 0xa0, 0x00], [0x02, 0x20, 0xa1, 0x00], [0x02, 0x20, 0xbf, 0x00]]
  expect complaint([
    control.change(write, [("gain", 9)], reply_a),
    control.change(write, [("enable", 1)], reply_a),
  ]) == "write 1 (Control): gain = 17 in the reply, but write 0 leaves 9"
}

test "the README's sweep keeps what its first change leaves" {
  var writes = [control.change(write, [("enable", 1)], reply_a)].list()
  for gain in 0..=31 { writes.push(control.change(write, [("gain", gain)])) }
  expect build(writes).map(frame => Int(frame[2]) * 256 + frame[3])
    == [0xb180].list() + List.filled_by(32, gain => 0xa080 + 256 * gain)
}

test "each kept field that differs is named after the change's own problems, with the latest write" {
  expect problems_of([
    control.write(write, Control { mode: 0, gain: 0, enable: true }),
    control.change(write, []),
    trim_at_21.write(write, Trim { offset: 0, rate: 1 }),
    control.change(write, [("gain", 32)], reply_a),
    trim_at_21.change(write, [("offset", 1)], reply_b),
  ])
    == [
      :out_of_range("gain", 32, 0, 31),
      :reply_disagrees("mode", 5, 1, 0),
      :reply_disagrees("enable", 0, 1, 1),
      :reply_disagrees("rate", 0, 2, 1),
    ]
}

test "a record's rules are tried on every frame, and not only the last" {
  expect build([window.change(write, [("high", 30)], reply_c), window.change(write, [("low", 20)])])
    == [[0x02, 0x30, 0xfb, 0x1e], [0x02, 0x30, 0x14, 0x1e]]
  expect complaint([
    window.change(write, [("low", 20)], reply_c),
    window.change(write, [("high", 30)]),
  ]) == "write 0 (Window): the fields break the rule `low <= high` (low = 20, high = 5)"
}

test "after a problem, a register is unknown until a write gives every field" {
  expect complaint([
    window.change(write, [("high", 300)], reply_c),
    window.change(write, [("low", 20)]),
    window.change(write, [("low", -200)]),
    window.write(write, Window { low: 0, high: 10 }),
    window.change(write, [("low", 20)]),
  ])
    == [
      "write 0 (Window): high = 300 is outside -128..=127",
      "write 2 (Window): low = -200 is outside -128..=127",
      "write 4 (Window): the fields break the rule `low <= high` (low = 20, high = 10)",
    ].join("; ")
}

test "a reply doesn't make a register known, but a change of every field does" {
  expect problems_of([
    window.write_values(write, [("low", 0)]),
    window.change(write, [("low", 20)], reply_c),
    window.change(write, [("low", 21)], [0]),
    window.change(write, [("low", 2), ("high", 1)]),
    window.change(write, [("low", 22)]),
    window.change(write, [("low", 1), ("high", 2)], reply_c),
    window.change(write, [("low", 23)]),
  ])
    == [
      :missing_field("high"),
      :wrong_reply_size(4, 1),
      :broken_rule("low <= high", [("low", 2), ("high", 1)]),
      :broken_rule("low <= high", [("low", 23), ("high", 2)]),
    ]
}

test "nothing is kept from another address, or by a write by name" {
  contents = Control { mode: 5, gain: 17, enable: true }
  refusal = "write 1 (Control): mode has no value; write 1 (Control): enable has no value"
  elsewhere = Register<Control> { address: each([u8(0x22)].list(), [], [0x20, 0], [0, 0x20]) }
  expect complaint([elsewhere.write(write, contents), control.change(write, [("gain", 9)])])
    == refusal
  expect complaint([control.write(write, contents), control.write_values(write, [("gain", 9)])])
    == refusal
}

// Its rules panic if they're tried on a code above 1.
fn is_listed(code: Int) -> Bool { [true, true][code] }

type Code = Int where 0 <= it <= 15, is_listed(it)
data Touchy { code: Code, other: Int } where 0 <= other <= 15, is_listed(other)

test "no rule runs on a number that's ignored, or on a record that isn't to be tried" {
  touchy = Register<Touchy> { address: [] }
  expect build([touchy.change(write, [("code", 1)], [0, 0xf0])]) == [[write, 0x10]]
  expect problems_of([touchy.change(write, [("code", 1), ("other", 9)], [0])])
    == [:wrong_reply_size(2, 1)]
  expect problems_of([
    touchy.write(write, Touchy { code: 0, other: 0 }),
    touchy.change(write, [("other", 9)], [0, 0xf0]),
    touchy.change(write, [("other", 9)], [0, 0xf0]),
  ]) == [:reply_disagrees("code", 15, 0, 0)]
}
