// Checks a batch of writes as a whole, and only then builds its frames.

must only panic explicitly

import ./change { Change, Earlier }
import ./field { Field }
import ./framing { is_frame_of, number_in }
import ./numbers { Numbers, Outcome, is_in_range, is_outcome_of, is_sound }
import ./problem { Problem, is_offense }

// A write to a register of any type, whose values may be out of range. `type_name` is what errors
// call that type, and `record_type` is its full name, which no other type shares.
pub type Write {
  internal type_name: Text,
  internal record_type: Text,
  internal command: u8,
  internal address: List<u8>,
  internal contents: Contents,
}

// A change is boxed so that it doesn't make the other writes larger.
pub type Contents = whole(Numbers) | change(Box<Change>)

// Two writes may be to the same register if either of these is equal.
fn Write.type_key(self) -> (Str, [u8]) { (@record_type, @address) }
fn Write.command_key(self) -> (u8, [u8]) { (@command, @address) }

fn Write.fields(self) -> [Field] {
  match @contents {
    :whole(numbers) => numbers.fields
    :change(change) => change.fields
  }
}

// A problem with the write at this index of a batch. `register` is the name of its record type.
pub data WriteProblem { index: Int, register: Text, problem: Problem }

pub data BadBatch { problems: List<WriteProblem> }

BadBatch is Shown {
  fn text(self) -> Text {
    @problems.map(each => "write {each.index} ({each.register}): {each.problem}").join("; ")
  }
}

// Whether each field that's out of range, in the write at this index, is named with its value.
pub spec fn names_offenders(problems: [WriteProblem], index: Int, write: Write) -> Bool {
  match write.contents {
    :whole(numbers) => every i, field in numbers.fields {
      is_named_if_outside(problems, index, write, field, numbers.values[i])
    }
    :change(change) => every field in change.fields {
      every (name, value) in change.named {
        name != field.name or is_named_if_outside(problems, index, write, field, value)
      }
    }
  }
}

spec fn is_named_if_outside(
  problems: [WriteProblem],
  index: Int,
  write: Write,
  field: Field,
  value: i128,
) -> Bool {
  field.low <= value <= field.high or problems.has(WriteProblem {
    index,
    register: write.type_name,
    problem: :out_of_range(field.name, value, field.low, field.high),
  })
}

// Whether each of a whole write's other problems is named too.
pub spec fn names_flaws(problems: [WriteProblem], index: Int, write: Write) -> Bool {
  :whole(numbers) = write.contents else return true
  every problem in numbers.flaws {
    problems.has(WriteProblem { index, register: write.type_name, problem })
  }
}

// Whether the batch has the write that's named, and if that's a whole one, really has this problem.
pub spec fn is_real(named: WriteProblem, writes: [Write]) -> Bool {
  write = writes.get(named.index) else return false
  named.register == write.type_name
    and if write.contents is :whole(numbers) {
      numbers.flaws.has(named.problem) or is_offense(named.problem, numbers.fields, numbers.values)
    }
}

spec fn is_same_register(a: Write, b: Write) -> Bool {
  a.address == b.address and a.record_type == b.record_type and a.command == b.command
}

spec fn may_share_register(a: Write, b: Write) -> Bool {
  a.address == b.address and (a.record_type == b.record_type or a.command == b.command)
}

// Whether this is the latest earlier write that may be to the register of the one at `index`, or if
// it's none, whether there's no such write.
spec fn is_previous(previous: Int?, writes: [Write], index: Int) -> Bool {
  require 0 <= index < writes.size

  if previous is some(at)
      and not (0 <= at < index and may_share_register(writes[at], writes[index])) {
    return false
  }

  every i in (previous else -1) + 1..index { not may_share_register(writes[i], writes[index]) }
}

// Whether the field at position i of a change's frame has the number from the last write that may
// be to its register, or if there's none, the number in the reply. With both, it has to have both.
// That write has to have the change's record type and its command.
spec fn is_kept(frames: [List<u8>], writes: [Write], index: Int, change: Change, i: Int) -> Bool {
  require 0 <= index < writes.size, frames.size == writes.size

  address = writes[index].address
  number = number_in(frames[index], address, change.fields, i)
  every at in 0..index {
    if is_previous(at, writes, index) {
      is_same_register(writes[at], writes[index])
        and i < writes[at].fields().size
        and number == number_in(frames[at], address, writes[at].fields(), i)
    }
  }
    and if change.reply is some(reply) {
      reply.size == frames[index].size and number == number_in(reply, address, change.fields, i)
    } else {
      not is_previous(none, writes, index)
    }
}

pub fn build(writes: [Write]) -> List<List<u8>> fails BadBatch {
  spec is_each_whole_sound = every write in writes {
    if write.contents is :whole(numbers) { is_sound(numbers) }
  }

  claim if succeeds { is_each_whole_sound }
  claim if every write in writes { write.contents is :whole(_) } { succeeds == is_each_whole_sound }
  claim if fails bad {
    every index, write in writes {
      names_offenders(bad.problems, index, write) and names_flaws(bad.problems, index, write)
    }
  }

  claim if fails bad {
    not bad.problems.is_empty() and every each in bad.problems { is_real(each, writes) }
  }

  // A batch of one whole write, with every value in range, has just as many problems as flaws.
  claim if fails bad and writes.size == 1 and writes[0].contents is :whole(numbers) {
    bad.problems.size == numbers.flaws.size
      or any i in 0..numbers.fields.size { not is_in_range(numbers, i) }
  }

  claim if succeeds {
    result.size == writes.size and every index, write in writes {
      if write.contents is :whole(numbers) {
        is_frame_of(result[index], write.command, write.address, numbers.fields, numbers.values)
      }
    }
  }

  // A change gets an ordinary frame, with its own numbers, that keeps its record's rules.
  claim if succeeds {
    every index, write in writes {
      if write.contents is :change(change) {
        any values: List<i128> {
          is_frame_of(result[index], write.command, write.address, change.fields, values)
            and change.is_met_by(values)
        }
      }
    }
  }

  // It never alters a field that it doesn't name.
  claim if succeeds {
    every index, write in writes {
      if write.contents is :change(change) {
        every i, field in change.fields {
          if change.keeps(field.name) { is_kept(result, writes, index, change, i) }
        }
      }
    }
  }

  // A good batch without changes is built as it stands, which saves a copy of each write's values.
  if writes.all(write => write.contents is :whole(numbers) and numbers.problems().is_empty()) {
    return writes.map(write => {
      :whole(numbers) = write.contents else panic("each write is whole")
      framing.assemble(write.command, write.address, numbers.fields, numbers.values)
    })
  }

  outcomes = outcomes_of(writes)
  if outcomes.any(outcome => outcome is :refused(_)) {
    fail BadBatch { problems: problems_in(writes, outcomes) }
  }

  var frames = List<List<u8>>()
  for index, write in writes {
    invariant frames.size == index and every i in 0..index {
      outcomes[i] is :sends(values)
        and is_frame_of(frames[i], writes[i].command, writes[i].address, writes[i].fields(), values)
    }

    :sends(values) = outcomes[index] else panic("no write was refused")
    if values.size != write.fields().size { panic("a write sends a value for each field") }
    frames.push(framing.assemble(write.command, write.address, write.fields(), values))
  }

  frames
}

// Whether the outcome at this index is right for its write, given those before it.
spec fn is_settled(outcomes: [Outcome], writes: [Write], index: Int) -> Bool {
  require 0 <= index < outcomes.size <= writes.size

  match writes[index].contents {
    :whole(numbers) => is_outcome_of(outcomes[index], numbers)
    :change(change) => match outcomes[index] {
      :sends(values) => change.is_met_by(values)
        and change.agrees_with_reply(writes[index].address, values)
        and if change.keeps_any() { has_source(outcomes, writes, index, change, values) }
      :refused(problems) => change.has_offenders_in(problems)
    }
  }
}

// Whether the change at this index has somewhere to keep fields from. That's the previous write,
// which has to be to the same register and to have sent the numbers that are kept. With no such
// write, it's the reply.
spec fn has_source(
  outcomes: [Outcome],
  writes: [Write],
  index: Int,
  change: Change,
  values: [i128],
) -> Bool {
  require 0 <= index < outcomes.size <= writes.size

  if is_previous(none, writes, index) { return change.reply is not none }
  every at in 0..index {
    if is_previous(at, writes, index) {
      is_same_register(writes[at], writes[index])
        and outcomes[at] is :sends(left)
        and change.is_kept_from(left, values)
    }
  }
}

spec fn has_problem(outcomes: [Outcome]) -> Bool {
  any outcome in outcomes { outcome is :refused(problems) and not problems.is_empty() }
}

fn outcomes_of(writes: [Write]) -> List<Outcome> {
  claim result.size == writes.size
  claim every index in 0..writes.size { is_settled(result, writes, index) }
  claim has_problem(result) or every outcome in result { outcome is :sends(_) }

  // Only a change looks back, so a batch that has none is spared the work.
  previous = if writes.any(write => write.contents is :change(_)) {
    previous_writes(writes)
  } else {
    []
  }

  var outcomes = List<Outcome>()
  for index, write in writes {
    invariant outcomes.size == index and every i in 0..index { is_settled(outcomes, writes, i) }
    invariant has_problem(outcomes) or every each in outcomes { each is :sends(_) }

    outcome = match write.contents {
      :whole(numbers) => numbers.outcome()
      :change(change) =>
        change.outcome(write.address, left_for(write, previous[index], writes, outcomes))
    }

    outcomes.push(outcome)
  }

  outcomes
}

// For each write, finds the index of the latest earlier one that may be to the same register.
fn previous_writes(writes: [Write]) -> List<Int?> {
  claim result.size == writes.size
  claim every index, at in result { is_previous(at, writes, index) }

  var by_type = Map<(Str, [u8]), Int>(), by_command = Map<(u8, [u8]), Int>()
  var previous = List<Int?>()
  for index, write in writes {
    invariant previous.size == index and every i, at in previous { is_previous(at, writes, i) }
    invariant every key, at in by_type { 0 <= at < index and key == writes[at].type_key() }
    invariant every key, at in by_command { 0 <= at < index and key == writes[at].command_key() }
    invariant every i in 0..index { by_type.get(writes[i].type_key()) is some(at) and at >= i }
    invariant every i in 0..index {
      by_command.get(writes[i].command_key()) is some(at) and at >= i
    }

    same_type = by_type.put(write.type_key(), index)
    same_command = by_command.put(write.command_key(), index)
    previous.push(
      if (same_type else -1) > (same_command else -1) { same_type } else { same_command }
    )
  }

  previous
}

// What the previous write leaves for this one, which is a change, to keep.
fn left_for(write: Write, previous: Int?, writes: [Write], outcomes: [Outcome]) -> Earlier {
  proved require if previous is some(at) { 0 <= at < outcomes.size <= writes.size }

  index = previous else return :unwritten
  earlier = writes[index]
  if earlier.record_type != write.record_type { return :mismatched(:other_record_type(index)) }
  if earlier.command != write.command { return :mismatched(:other_command(index)) }
  :sends(values) = outcomes[index] else return :refused

  // Only another record type has another number of fields, but a proof can't tell that from its
  // name. A panic here would stop a user from proving that `build` never panics.
  if values.size != write.fields().size { return :mismatched(:other_record_type(index)) }
  :left(index, values)
}

fn problems_in(writes: [Write], outcomes: [Outcome]) -> List<WriteProblem> {
  require outcomes.size == writes.size

  claim every index, write in writes {
    if outcomes[index] is :refused(problems) {
      every problem in problems {
        result.has(WriteProblem { index, register: write.type_name, problem })
      }
    }
  }

  claim if writes.size == 1 and outcomes[0] is :refused(problems) { result.size == problems.size }
  claim every each in result {
    0 <= each.index < writes.size
      and each.register == writes[each.index].type_name
      and outcomes[each.index] is :refused(problems)
      and problems.has(each.problem)
  }

  var found = List<WriteProblem>()
  for index, write in writes {
    :refused(problems) = outcomes[index] else continue
    found.append(problems.map(problem => WriteProblem {
      index,
      register: write.type_name,
      problem,
    }))
  }

  found
}
