// A sample record with rules that aren't ranges: on its first field, on its last, and between
// fields. One field's name begins with another's.

part of proved

pub type Divider = Int where 0 <= it <= 5, it != 3

pub data Clocks { div: Divider, low: u8, high: u8, div2: Divider }
  where low <= 7, high <= 7, low <= high, div != div2

// These are the same rules, written out by hand.
spec fn is_clocks(div: Int, low: Int, high: Int, div2: Int) -> Bool {
  div is 0 | 1 | 2 | 4 | 5 and div2 is 0 | 1 | 2 | 4 | 5 and 0 <= low <= high <= 7 and div != div2
}

// Whether each field is fine by itself.
spec fn is_each_fine(div: Int, low: Int, high: Int, div2: Int) -> Bool {
  div is 0 | 1 | 2 | 4 | 5 and div2 is 0 | 1 | 2 | 4 | 5 and 0 <= low <= 7 and 0 <= high <= 7
}

// Whether this gives the first rule between fields that these numbers break, and then the numbers.
spec fn shows_broken_rule(problem: Problem, div: Int, low: Int, high: Int, div2: Int) -> Bool {
  :broken_rule(rule, values) = problem else return false
  (rule == "low <= high" and low > high or rule == "div != div2" and low <= high and div == div2)
    and values.size == 4
    and values[0].0 == "div"
    and values[0].1 == div
    and values[1].0 == "low"
    and values[1].1 == low
    and values[2].0 == "high"
    and values[2].1 == high
    and values[3].0 == "div2"
    and values[3].1 == div2
}

// Whatever names and numbers are given, nothing panics, and the chip only gets what was asked for.
pub fn send_any_names(register: Register<Clocks>, command: u8, named: [(Str, i128)]) -> Clocks {
  claim never panics
  claim never fails BadReply
  claim if succeeds {
    every (name, value) in named {
      name == "div" and value == result.div
        or name == "low" and value == result.low
        or name == "high" and value == result.high
        or name == "div2" and value == result.div2
    }
  }

  frames = build([register.write_values(command, named)])
  register.unpack(frames[0])
}

// With the right names, numbers are refused exactly when they break a rule.
pub fn send_numbers(
  register: Register<Clocks>,
  command: u8,
  div: i128,
  low: i128,
  high: i128,
  div2: i128,
) -> List<List<u8>> fails BadBatch {
  claim succeeds == is_clocks(div, low, high, div2)
  claim if fails bad {
    0 <= high <= 7 or bad.problems.has(WriteProblem {
      index: 0,
      register: "Clocks",
      problem: :out_of_range("high", high, 0, 7),
    })
  }

  // A rule between fields is only blamed if it's broken, and then it's the one problem.
  claim if fails bad {
    if is_each_fine(div, low, high, div2) {
      bad.problems.size == 1 and shows_broken_rule(bad.problems[0].problem, div, low, high, div2)
    } else {
      every each in bad.problems { each.problem is not :broken_rule(_, _) }
    }
  }

  build([
    register.write_values(command, [("div2", div2), ("low", low), ("div", div), ("high", high)]),
  ])
}

// Whatever a chip sends, nothing panics, and it's read exactly when its size and values are right.
pub fn unpack_any_reply(register: Register<Clocks>, reply: [u8]) -> Clocks {
  spec body = reply[min(1 + register.address.size, reply.size)..]
  spec div = number_at(body, 0, 3, false)
  spec low = number_at(body, 3, 3, false)
  spec high = number_at(body, 6, 3, false)
  spec div2 = number_at(body, 9, 3, false)

  claim never panics
  claim succeeds == (body.size == 2 and is_clocks(div, low, high, div2))
  claim if succeeds {
    result.div == div and result.low == low and result.high == high and result.div2 == div2
  }

  // A rule between fields is only blamed if it's broken, and then it's the one problem.
  claim if fails :bad_values(problems) {
    if is_each_fine(div, low, high, div2) {
      problems.size == 1 and shows_broken_rule(problems[0], div, low, high, div2)
    } else {
      every problem in problems { problem is not :broken_rule(_, _) }
    }
  }

  register.unpack(reply)
}

// Whatever a change names and whatever its reply is, each field of the record in its frame has the
// number that was given for it, or else the reply's.
pub fn change_any_names(
  register: Register<Clocks>,
  command: u8,
  named: [(Str, i128)],
  reply: [u8],
) -> Clocks {
  spec body = reply[min(1 + register.address.size, reply.size)..]

  claim if succeeds {
    is_given_or(named, "div", number_at(body, 0, 3, false), result.div)
      and is_given_or(named, "low", number_at(body, 3, 3, false), result.low)
      and is_given_or(named, "high", number_at(body, 6, 3, false), result.high)
      and is_given_or(named, "div2", number_at(body, 9, 3, false), result.div2)
  }

  frames = build([register.change(command, named, reply)])
  register.unpack(frames[0])
}

// A change is sent with its own command, and keeps nothing from a write that had another.
pub fn write_then_change(
  register: Register<Clocks>,
  first: u8,
  contents: Clocks,
  second: u8,
  low: i128,
) -> List<List<u8>> fails BadBatch {
  claim if succeeds { first == second and result[1][0] == second }

  build([register.write(first, contents), register.change(second, [("low", low)])])
}

// Whether the value is the one that's given for this field, or if none is, the other one.
spec fn is_given_or(named: [(Str, i128)], field: Str, other: Int, value: Int) -> Bool {
  every (name, given) in named { name != field or value == given }
    and (value == other or any (name, _) in named { name == field })
}
