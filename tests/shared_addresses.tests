// Batches in which writes to one address have several record types or commands.

import random
import register_frames { Problem, Register, Write, build }
import ./board { Divider, Mode, window, write }
import ./refusals { complaint, problems_of }

// These are two views of one register.
data Pair { a: u8, b: u8 }
data Word { number: u16 }

const pair = Register<Pair> { address: [0x20] }
const word = Register<Word> { address: [0x20] }

test "a change doesn't undo a write of another record type" {
  expect complaint([
    pair.write(write, Pair { a: 1, b: 2 }),
    word.write(write, Word { number: 0x0304 }),
    pair.change(write, [("b", 9)]),
  ]) == "write 2 (Pair): write 1 may be to the same register, but has another record type"
}

test "a change doesn't trust a reply from before a write of another record type" {
  expect complaint([
    word.write(write, Word { number: 0x0304 }),
    pair.change(write, [("b", 9)], [0xff, 0xff, 1, 2]),
  ]) == "write 1 (Pair): write 0 may be to the same register, but has another record type"
}

test "a change of every field can follow another record type, and makes its register known" {
  frames = build([
    pair.write(write, Pair { a: 1, b: 2 }),
    word.write(write, Word { number: 0x0304 }),
    pair.change(write, [("a", 5), ("b", 9)]),
    pair.change(write, [("a", 6)]),
  ])

  expect frames == [[0x02, 0x20, 1, 2], [0x02, 0x20, 3, 4], [0x02, 0x20, 5, 9], [0x02, 0x20, 6, 9]]
}

test "another record type is named after a change's other problems, and only once" {
  expect complaint([
    word.write(write, Word { number: 0x0304 }),
    pair.change(write, [("b", 300)], [0xff, 0xff, 0x01]),
    pair.change(write, [("b", 1)]),
    pair.change(write, [("a", 256)]),
  ])
    == [
      "write 1 (Pair): b = 300 is outside 0..=255",
      "write 1 (Pair): the reply has 3 bytes, not 4",
      "write 1 (Pair): write 0 may be to the same register, but has another record type",
      "write 3 (Pair): a = 256 is outside 0..=255",
    ].join("; ")
}

test "another record type is named even if that write has a problem" {
  expect complaint([word.write_values(write, []), pair.change(write, [("b", 9)])])
    == "write 0 (Word): number has no value; write 1 (Pair): write 0 may be to the same register, but has another record type"
}

test "a change to a register with no fields keeps none, but its reply's length is checked" {
  empty = Register<()> { address: [0x20] }
  frames = build([
    word.write(write, Word { number: 0x0304 }),
    empty.change(write, []),
    empty.change(write, [], [0xff, 0xff]),
  ])

  expect frames == [[0x02, 0x20, 0x03, 0x04], [0x02, 0x20], [0x02, 0x20]]
  expect complaint([empty.change(write, [], List<u8>())])
    == "write 0 (tuple): the reply has 0 bytes, not 2"
}

test "a change is refused for the latest write that has its record type or its command" {
  written =
    [pair.write(write, Pair { a: 1, b: 2 }), word.write(write, Word { number: 0x0304 })].list()

  expect complaint(written + [pair.change(0x82, [("b", 9)])])
    == "write 2 (Pair): write 0 may be to the same register, but has another command"
  expect complaint(written + [pair.change(write, [("b", 9)]), word.change(write, [])])
    == [
      "write 2 (Pair): write 1 may be to the same register, but has another record type",
      "write 3 (Word): write 2 may be to the same register, but has another record type",
    ].join("; ")
}

test "another record type is only named for a change that keeps a field" {
  first = word.write(write, Word { number: 0x0304 })
  expect complaint([
    first,
    pair.change(write, [("a", 5), ("b", 9)], [0xff, 0xff, 0x01]),
    pair.change(write, [("a", 6)]),
  ]) == "write 1 (Pair): the reply has 3 bytes, not 4"

  // This gives more numbers than Pair has fields, but none for b.
  expect complaint([first, pair.change(write, [("a", 5), ("a", 5), ("c", 1)])])
    == [
      "write 1 (Pair): a has more than one value",
      "write 1 (Pair): there's no field named c",
      "write 1 (Pair): write 0 may be to the same register, but has another record type",
    ].join("; ")
}

// This is meant to have the same name as the board's Window.
data Window { divider: Divider, low: Mode, high: Mode } where low <= high

data Bounds<T> { low: T, high: T }

test "nothing is kept from another record type, though it has the same name and address" {
  refusal: List<Problem> = [:other_record_type(0)]
  namesake = Register<Window> { address: [0x30] }
  expect problems_of([
    namesake.write(write, Window { divider: 0, low: 1, high: 2 }),
    window.change(write, [("low", 0)]),
  ]) == refusal
  expect problems_of([
    Register<Bounds<u8>> { address: [] }.write(write, Bounds<u8> { low: 1, high: 2 }),
    Register<Bounds<i8>> { address: [] }.change(write, [("low", 0)]),
  ]) == refusal
  expect problems_of([
    Register<(u8, u8)> { address: [] }.write(write, (1, 2)),
    Register<(u8, i8)> { address: [] }.change(write, [("0", 0)]),
  ]) == refusal
}

type Settings = board.Window

test "a second name for a record type is the same type" {
  settings = Register<Settings> { address: [0x30] }
  frames = build([
    window.change(write, [], [0xff, 0xff, 0xfb, 0x05]),
    settings.change(write, [("low", 0)]),
  ])
  expect frames[1] == [write, 0x30, 0, 5]
}

// This chip picks its register by the command.
const by_command = Register<Pair> { address: [] }

test "a change doesn't copy the fields of a write with another command" {
  written = [
    by_command.write(0x10, Pair { a: 1, b: 2 }),
    by_command.write(0x11, Pair { a: 3, b: 4 }),
  ].list()

  refusal = "write 2 (Pair): write 1 may be to the same register, but has another command"
  expect complaint(written + [by_command.change(0x10, [("b", 9)])]) == refusal
  expect complaint(written + [by_command.change(0x10, [("b", 9)], [0xff, 3, 4])]) == refusal
  expect build(written + [by_command.change(0x11, [("b", 9)])])
    == [[0x10, 1, 2], [0x11, 3, 4], [0x11, 3, 9]]
}

test "nothing is kept from another command, though a change of every field can follow it" {
  first = window.write(0x82, board.Window { low: 1, high: 2 })
  expect problems_of([first, window.change(write, [("low", 0)])]) == [:other_command(0)]
  expect build([first, window.change(write, [("low", 0), ("high", 3)])])
    == [[0x82, 0x30, 1, 2], [write, 0x30, 0, 3]]
}

test "a write with another record type and another command is to another register" {
  frames = build([
    by_command.write(0x10, Pair { a: 1, b: 2 }),
    Register<Word> { address: [] }.write(0x11, Word { number: 0x0304 }),
    by_command.change(0x10, [("b", 9)]),
  ])

  expect frames == [[0x10, 1, 2], [0x11, 3, 4], [0x10, 1, 9]]
}

// Sends random batches to a chip with two registers. `pick` is how the chip chooses one, from a
// write's command and whether it's a Word. A change that's built must leave its other byte alone.
fn try_on_chip(commands: [u8], pick: fn(u8, Bool) -> Int) {
  var rng = random.new(26), change_count = 0
  for _ in 0..5_000 {
    var chip = List.filled_by(2, _ => [u8(rng.below(4)), u8(rng.below(4))])

    // For each write, these have its register, and the byte that it keeps if it's a change.
    var writes = List<Write>(), targets = List<Int>(), kept = List<Int?>()
    for _step in 0..1 + rng.below(6) {
      (command, kind) = (commands[rng.below(commands.size)], rng.below(4))
      (a, b) = (u8(rng.below(4)), u8(rng.below(4)))
      target = pick(command, kind == 0)
      reply: List<u8>? = if rng.below(2) == 0 { concat([[0xff, 0xff], chip[target]]) } else { none }
      writes.push(match kind {
        0 => word.write(command, Word { number: u16(a) * 256 + b })
        1 => pair.write(command, Pair { a, b })
        2 => pair.change(command, [("b", b)], reply)
        else => pair.change(command, [("a", a)], reply)
      })

      targets.push(target)
      kept.push(if kind >= 2 { kind - 2 } else { none })
    }

    frames = build(writes) catch _ { continue }
    for i, frame in frames {
      if kept[i] is some(at) {
        expect frame[2 + at] == chip[targets[i]][at]
        change_count += 1
      }

      chip[targets[i]] = [frame[2], frame[3]]
    }
  }

  // The draws would say little if nearly every change were refused.
  expect change_count > 500
}

test "no change alters a byte that it doesn't name, on a register that has two record types" {
  try_on_chip([write], (_, _) => 0)
}

test "no change alters a byte that it doesn't name, on a chip that picks its register by command" {
  try_on_chip([0x10, 0x11], (command, _) => command - 0x10)
}

test "no change alters a byte that it doesn't name, on a chip with two commands for each register" {
  try_on_chip([0x02, 0x82], (_, is_word) => if is_word { 1 } else { 0 })
}
