// Laws about several calls. This file is only here for its proofs, and users can't import it.

import type_parts { Rule }
import ./field { Field, width_grows, width_of }
import ./framing
import ./limits { Limits, NoWidth }
import ./packing { bit_at, number_at }
import ./record { fields_of }
import ./register_frames { BadBatch, BadReply, Problem, Register, WriteProblem, build }

// For any fields, and any values in their ranges, unpacking undoes packing.
pub fn pack_then_unpack(fields: [Field], values: [i128]) -> List<i128> {
  require values.size == fields.size
  require every i, field in fields { field.low <= values[i] <= field.high }

  claim result == values

  packing.unpack(fields, packing.pack(fields, values))
}

// The same holds of a whole frame, whatever its command and address.
pub fn assemble_then_read(
  command: u8,
  address: [u8],
  fields: [Field],
  values: [i128],
) -> List<i128>? {
  require values.size == fields.size
  require every i, field in fields { field.low <= values[i] <= field.high }

  claim result is some(found) and found == values

  framing.values_in(framing.assemble(command, address, fields, values), address, fields)
}

// Once a field's rules state both of its limits, more rules may have it refused, but never give it
// another width, which would move the fields after it.
pub fn add_rules(limits: Limits, rules: [Rule], name: Str) -> (Field, Field) fails NoWidth {
  claim if succeeds and limits.states_both_ends() { result.0.width == result.1.width }

  before = limits.range()
  narrowed = limits.with_rules(rules, name)
  after = narrowed.range()

  // The range before lies between the range after and its loosest limits, which have one width.
  prove if limits.states_both_ends() {
    width_of(before.0, before.1) == width_of(after.0, after.1)
  } by {
    width_grows(after, before)
    width_grows(before, (narrowed.low?.loosest else after.0, narrowed.high?.loosest else after.1))
  }

  (Field.new(name, before.0, before.1), Field.new(name, after.0, after.1))
}

// Generic code is proved for each type that it's given, so this stands for a user's register.
pub type Gain = Int where 0 <= it <= 31
pub data Control { mode: u8, gain: Gain, trim: Int, enable: Bool } where mode <= 7, -8 <= trim <= 7

pub fn frame_then_unpack(register: Register<Control>, command: u8, contents: Control) -> Control {
  claim never panics
  claim succeeds and result == contents

  register.unpack(register.frame(command, contents))
}

// This gives the widths as numbers, so it doesn't depend on how they're read from the type.
pub fn frame_by_hand(register: Register<Control>, command: u8, contents: Control) -> List<u8> {
  spec body = result[1 + register.address.size..]

  claim result.size == 1 + register.address.size + 2
  claim number_at(body, 0, 3, false) == contents.mode
  claim number_at(body, 3, 5, false) == contents.gain
  claim number_at(body, 8, 4, true) == contents.trim
  claim bit_at(body, 12) == if contents.enable { 1 } else { 0 }
  claim every position in 13..16 { bit_at(body, position) == 0 }

  register.frame(command, contents)
}

// A batch never refuses a record, and its frame there unpacks to that record too.
pub fn write_then_build(register: Register<Control>, command: u8, contents: Control) -> Control {
  claim never panics
  claim succeeds and result == contents

  register.unpack(build([register.write(command, contents)])[0])
}

// This sample has rules that aren't ranges: on its first field, on its last, and between fields.
// One field's name begins with another's.
pub type Divider = Int where 0 <= it <= 5, it != 3

pub data Clocks { div: Divider, low: u8, high: u8, div2: Divider }
  where low <= 7, high <= 7, low <= high, div != div2

// These are the same rules, written out by hand.
spec fn is_clocks(div: Int, low: Int, high: Int, div2: Int) -> Bool {
  div is 0 | 1 | 2 | 4 | 5 and div2 is 0 | 1 | 2 | 4 | 5 and 0 <= low <= high <= 7 and div != div2
}

// Whether each field is fine by itself.
spec fn is_each_fine(div: Int, low: Int, high: Int, div2: Int) -> Bool {
  div is 0 | 1 | 2 | 4 | 5 and div2 is 0 | 1 | 2 | 4 | 5 and 0 <= low <= 7 and 0 <= high <= 7
}

// Whether this gives the first rule between fields that these numbers break, and then the numbers.
spec fn shows_broken_rule(problem: Problem, div: Int, low: Int, high: Int, div2: Int) -> Bool {
  :broken_rule(rule, values) = problem else return false
  (rule == "low <= high" and low > high or rule == "div != div2" and low <= high and div == div2)
    and values.size == 4
    and values[0].0 == "div"
    and values[0].1 == div
    and values[1].0 == "low"
    and values[1].1 == low
    and values[2].0 == "high"
    and values[2].1 == high
    and values[3].0 == "div2"
    and values[3].1 == div2
}

// Whatever names and numbers are given, nothing panics, and the chip only gets what was asked for.
pub fn send_any_names(register: Register<Clocks>, command: u8, named: [(Str, i128)]) -> Clocks {
  claim never panics
  claim never fails BadReply
  claim if succeeds {
    every (name, value) in named {
      name == "div" and value == result.div
        or name == "low" and value == result.low
        or name == "high" and value == result.high
        or name == "div2" and value == result.div2
    }
  }

  frames = build([register.write_values(command, named)])
  register.unpack(frames[0])
}

// With the right names, numbers are refused exactly when they break a rule.
pub fn send_numbers(
  register: Register<Clocks>,
  command: u8,
  div: i128,
  low: i128,
  high: i128,
  div2: i128,
) -> List<List<u8>> fails BadBatch {
  claim succeeds == is_clocks(div, low, high, div2)
  claim if fails bad {
    0 <= high <= 7 or bad.problems.has(WriteProblem {
      index: 0,
      register: "Clocks",
      problem: :out_of_range("high", high, 0, 7),
    })
  }

  // A rule between fields is only blamed if it's broken, and then it's the one problem.
  claim if fails bad {
    if is_each_fine(div, low, high, div2) {
      bad.problems.size == 1 and shows_broken_rule(bad.problems[0].problem, div, low, high, div2)
    } else {
      every each in bad.problems { each.problem is not :broken_rule(_, _) }
    }
  }

  build([
    register.write_values(command, [("div2", div2), ("low", low), ("div", div), ("high", high)]),
  ])
}

// Whatever a chip sends, nothing panics, and it's read exactly when its size and values are right.
pub fn unpack_any_reply(register: Register<Clocks>, reply: [u8]) -> Clocks {
  spec body = reply[min(1 + register.address.size, reply.size)..]
  spec div = number_at(body, 0, 3, false)
  spec low = number_at(body, 3, 3, false)
  spec high = number_at(body, 6, 3, false)
  spec div2 = number_at(body, 9, 3, false)

  claim never panics
  claim succeeds == (body.size == 2 and is_clocks(div, low, high, div2))
  claim if succeeds {
    result.div == div and result.low == low and result.high == high and result.div2 == div2
  }

  // A rule between fields is only blamed if it's broken, and then it's the one problem.
  claim if fails :bad_values(problems) {
    if is_each_fine(div, low, high, div2) {
      problems.size == 1 and shows_broken_rule(problems[0], div, low, high, div2)
    } else {
      every problem in problems { problem is not :broken_rule(_, _) }
    }
  }

  register.unpack(reply)
}

// Whatever a change names and whatever its reply is, each field of the record in its frame has the
// number that was given for it, or else the reply's.
pub fn change_any_names(
  register: Register<Clocks>,
  command: u8,
  named: [(Str, i128)],
  reply: [u8],
) -> Clocks {
  spec body = reply[min(1 + register.address.size, reply.size)..]

  claim if succeeds {
    is_given_or(named, "div", number_at(body, 0, 3, false), result.div)
      and is_given_or(named, "low", number_at(body, 3, 3, false), result.low)
      and is_given_or(named, "high", number_at(body, 6, 3, false), result.high)
      and is_given_or(named, "div2", number_at(body, 9, 3, false), result.div2)
  }

  frames = build([register.change(command, named, reply)])
  register.unpack(frames[0])
}

// A change is sent with its own command, and keeps nothing from a write that had another.
pub fn write_then_change(
  register: Register<Clocks>,
  first: u8,
  contents: Clocks,
  second: u8,
  low: i128,
) -> List<List<u8>> fails BadBatch {
  claim if succeeds { first == second and result[1][0] == second }

  build([register.write(first, contents), register.change(second, [("low", low)])])
}

// Whether the value is the one that's given for this field, or if none is, the other one.
spec fn is_given_or(named: [(Str, i128)], field: Str, other: Int, value: Int) -> Bool {
  every (name, given) in named { name != field or value == given }
    and (value == other or any (name, _) in named { name == field })
}

// This sample has a default for every field but one.
pub data Filter { reserved: Int = 0, cutoff: Gain, bypass: Bool = true, bias: Int = -3 }
  where 0 <= reserved <= 3, -8 <= bias <= 7

// Whatever names and numbers are given, a default is only sent for a field that was left out, and
// never in place of a name that matches no field.
pub fn send_with_defaults(register: Register<Filter>, command: u8, named: [(Str, i128)]) -> Filter {
  claim never panics
  claim never fails BadReply
  claim if succeeds {
    is_given_or(named, "reserved", 0, result.reserved)
      and named.has(("cutoff", i128(result.cutoff)))
      and is_given_or(named, "bypass", 1, if result.bypass { 1 } else { 0 })
      and is_given_or(named, "bias", -3, result.bias)
      and every (name, _) in named { name is "reserved" | "cutoff" | "bypass" | "bias" }
  }

  frames = build([register.write_values(command, named)])
  register.unpack(frames[0])
}

// Good numbers that leave out defaults get the frame of the record that leaves out those fields.
pub fn leave_out_defaults(
  register: Register<Filter>,
  command: u8,
  cutoff: Gain,
  bias: Int,
) -> List<List<u8>> fails BadBatch {
  require -8 <= bias <= 7

  claim succeeds
    and is_frame_for(result[0], register, command, Filter { cutoff })
    and is_frame_for(result[1], register, command, Filter { cutoff, bias })

  build([
    register.write_values(command, [("cutoff", cutoff)]),
    register.write_values(command, [("bias", bias), ("cutoff", cutoff)]),
  ])
}

// This is what `frame` claims of its result, and it fixes every bit.
spec fn is_frame_for(
  frame: [u8],
  register: Register<Filter>,
  command: u8,
  contents: Filter,
) -> Bool {
  values = record.Record.to_numbers(contents)
  framing.is_frame_of(frame, command, register.address, fields_of<Filter>, values)
}

// These two samples have the kinds of field that Control lacks.
pub type Channel = distinct u8 where it <= 3
pub data Unsigned { channel: Channel, count: Size, a: u16, b: u32, c: u64 } where count <= 1000
pub data Signed { a: i8, b: i16, c: i32, wide: i128 } where -(1 << 71) <= wide < 1 << 71

pub fn unsigned_round_trip(
  register: Register<Unsigned>,
  command: u8,
  contents: Unsigned,
) -> Unsigned {
  claim never panics
  claim succeeds and result == contents

  register.unpack(register.frame(command, contents))
}

pub fn signed_round_trip(register: Register<Signed>, command: u8, contents: Signed) -> Signed {
  claim never panics
  claim succeeds and result == contents

  register.unpack(register.frame(command, contents))
}

// A round trip would survive a mistake that both directions shared, so these give the bits too.
pub fn unsigned_by_hand(register: Register<Unsigned>, command: u8, contents: Unsigned) -> List<u8> {
  spec body = result[1 + register.address.size..]

  claim body.size == 16
  claim number_at(body, 0, 2, false) == u8(contents.channel)
  claim number_at(body, 2, 10, false) == contents.count
  claim number_at(body, 12, 16, false) == contents.a
  claim number_at(body, 28, 32, false) == contents.b
  claim number_at(body, 60, 64, false) == contents.c

  register.frame(command, contents)
}

pub fn signed_by_hand(register: Register<Signed>, command: u8, contents: Signed) -> List<u8> {
  spec body = result[1 + register.address.size..]

  claim body.size == 16
  claim number_at(body, 0, 8, true) == contents.a
  claim number_at(body, 8, 16, true) == contents.b
  claim number_at(body, 24, 32, true) == contents.c
  claim number_at(body, 56, 72, true) == contents.wide

  register.frame(command, contents)
}
