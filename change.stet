// A write that names some of a register's fields, and keeps the rest.

import ./field { Field }
import ./framing { number_in }
import ./names { match_names }
import ./numbers { Outcome }
import ./packing { bits_in }
import ./problem { Problem }

pub data Change {
  // These are all of the record's fields, and not just those that are named.
  fields: List<Field>,
  named: List<(Text, i128)>,
  reply: List<u8>?,

  // A change can't be checked until its batch is known, so it brings these from its record's type.
  is_forbidden: fn(Int, i128) -> Bool,
  broken_rule: fn([i128]) -> Problem?,
}

// What a batch has put in a register, before a change to it. If that's unknown, it comes with the
// reason, unless an earlier write has already been refused for it.
pub type Earlier = unwritten | left(write: Int, values: [i128]) | unknown(reason: Problem?)

pub fn Change.keeps(self, field: Str) -> Bool {
  claim result == every (name, _) in @named { name != field }

  not @named.any(((name, _)) => name == field)
}

fn Change.keeps_any(self) -> Bool { @fields.any(field => @keeps(field.name)) }

// Whether these values have each of the change's numbers, and pass every test of the record's type.
pub spec fn Change.is_met_by(self, values: [i128]) -> Bool {
  values.size == @fields.size
    and every i, field in @fields {
      field.allows(values[i])
        and every (name, value) in @named { name != field.name or values[i] == value }
    }
    and every (name, _) in @named { @fields.any(field => field.name == name) }
    and every i, value in values { not @forbids(i, value) }
    and @broken_rule(values) is none
}

// Whether each kept field has the source's number.
pub spec fn Change.is_kept_from(self, source: [i128], values: [i128]) -> Bool {
  values.size == @fields.size and every i, field in @fields {
    if @keeps(field.name) { source.size == values.size and values[i] == source[i] }
  }
}

// Whether any reply is as long as a frame, and each kept field has its number.
pub spec fn Change.agrees_with_reply(self, address: [u8], values: [i128]) -> Bool {
  reply = @reply else return true
  reply.size == 1 + address.size + (bits_in(@fields) + 7) / 8
    and values.size == @fields.size
    and every i, field in @fields {
      if @keeps(field.name) { values[i] == number_in(reply, address, @fields, i) }
    }
}

// Whether each of its own numbers that's out of range is named.
pub spec fn Change.has_offenders_in(self, problems: [Problem]) -> Bool {
  every field in @fields {
    every (name, value) in @named {
      name != field.name
        or field.allows(value)
        or problems.has(:out_of_range(field.name, value, field.low, field.high))
    }
  }
}

// Works out what the change sends to the register at this address.
pub fn Change.outcome(self, address: [u8], earlier: Earlier) -> Outcome {
  claim if result is :sends(values) { @is_met_by(values) and @agrees_with_reply(address, values) }
  claim if result is :sends(values) {
    match earlier {
      :unwritten => @reply is not none or @is_kept_from([], values)
      :left(_, left) => @is_kept_from(left, values)
      :unknown(_) => @is_kept_from([], values)
    }
  }

  claim if result is :refused(problems) {
    @has_offenders_in(problems) and (earlier is :unknown(none) or not problems.is_empty())
  }

  // Only a change that keeps a field needs to know the register's contents.
  var doubts = List<Problem>()
  if earlier is :unknown(some(reason)) and @keeps_any() { doubts.push(reason) }

  var replied = List<i128>()
  if @reply is some(reply) {
    replied = framing.values_in(reply, address, @fields) else {
      wrong_size = Problem.wrong_reply_size(framing.frame_size(address, @fields), reply.size)
      return @refused([wrong_size].list() + doubts)
    }
  }

  match earlier {
    :unwritten => match @completed(replied) {
      :sends(values) => :sends(values)
      :refused(problems) => :refused(problems.map(problem => @blame_reply(problem)))
    }
    :left(write, values) if replied.size == @fields.size == values.size => {
      differences = @disagreements(replied, write, values)
      if differences.is_empty() { @completed(values) } else { @refused(differences) }
    }
    :left(_, values) => @completed(values)
    // If an earlier write's problem made it unknown, that isn't reported again for each change.
    :unknown(_) if @keeps_any() => @refused(doubts)
    :unknown(_) => @completed([])
  }
}

// Names each kept field whose number in the reply isn't the one that this write left.
fn Change.disagreements(self, replied: [i128], write: Int, left: [i128]) -> List<Problem> {
  require replied.size == @fields.size, left.size == @fields.size

  claim result.is_empty() == every i, field in @fields {
    if @keeps(field.name) { replied[i] == left[i] }
  }

  var problems = List<Problem>()
  for i, field in @fields {
    if replied[i] != left[i] and @keeps(field.name) {
      problems.push(:reply_disagrees(field.name, replied[i], write, left[i]))
    }
  }

  problems
}

// Checks the change as if it had also named each kept field, with its number in the source. With an
// empty source, those fields have no value.
fn Change.completed(self, source: [i128]) -> Outcome {
  claim if result is :sends(values) { @is_met_by(values) and @is_kept_from(source, values) }
  claim if result is :refused(problems) { @has_offenders_in(problems) and not problems.is_empty() }

  // A default could alter a field that the change doesn't name, so none is used.
  var matched = match_names(@fields, @own_numbers())
  prove every i, field in @fields {
    if @keeps(field.name) { matched.by_field[i].numbers().is_empty() }
  }

  if source.size == @fields.size { matched.fill_in(i => source.get(i)) }
  prove every i, field in @fields {
    every (name, value) in @named {
      name != field.name or matched.by_field[i].numbers().has(value)
    }
  }

  numbers = matched.check_record((i, value) => @forbids(i, value), @broken_rule)

  // This is only needed in a program that has no changes, as test/without_changes.sh is.
  prove if numbers.flaws.is_empty() { @broken_rule(numbers.values) is none }
  numbers.outcome()
}

// Refuses the change for any problems in its own names and numbers, and then for these reasons.
// Its kept fields and the record's rules aren't tried.
fn Change.refused(self, reasons: [Problem]) -> Outcome {
  claim result is :refused(problems)
    and @has_offenders_in(problems)
    and problems.size >= reasons.size

  own = match_names(@fields, @own_numbers()).check_given((i, value) => @forbids(i, value))
  :refused(own.problems() + reasons)
}

// The proofs go through this. An invariant that calls the stored function itself isn't proved in a
// program that has no changes.
fn Change.forbids(self, index: Int, value: i128) -> Bool { @is_forbidden(index, value) }

fn Change.own_numbers(self) -> List<(Str, i128)> {
  claim result.size == @named.size
    and every i, (name, value) in @named { result[i].0 == name and result[i].1 == value }

  var named = List<(Str, i128)>()
  for (name, value) in @named { named.push((name, value)) }
  named
}

// If the problem is with a kept number, says that this came from the reply.
fn Change.blame_reply(self, problem: Problem) -> Problem {
  match problem {
    :out_of_range(field, value, low, high) if @keeps(field) =>
      :reply_out_of_range(field, value, low, high)
    :forbidden(field, value) if @keeps(field) => :reply_forbidden(field, value)
    else => problem
  }
}
