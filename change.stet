// A write that names some of a register's fields, and keeps the rest.

import ./field { Field }
import ./framing { number_in }
import ./names { match_names }
import ./numbers { Outcome }
import ./packing { bits_in }
import ./problem { Problem }

pub data Change {
  // These are all of the record's fields, and not just those that are named.
  fields: List<Field>,
  named: List<(Text, i128)>,
  reply: List<u8>?,

  // A change can't be checked until its batch is known, so it brings these from its record's type.
  is_forbidden: fn(Int, i128) -> Bool,
  broken_rule: fn([i128]) -> Problem?,
}

// What the batch's latest earlier write that may be to a change's register leaves for it to keep.
pub type Earlier =
  | unwritten
  | left(write: Int, values: [i128])
  // That write has a problem, so the register's contents are unknown.
  | refused
  // That write has another record type or another command, as this problem says.
  | mismatched(Problem)

// What a change's reply comes to.
type Reply = absent | wrong_size(Problem) | has(List<i128>)

pub fn Change.keeps(self, field: Str) -> Bool {
  claim result == every (name, _) in @named { name != field }

  not @named.any(((name, _)) => name == field)
}

pub fn Change.keeps_any(self) -> Bool {
  claim result == any field in @fields { @keeps(field.name) }

  @fields.any(field => @keeps(field.name))
}

// Whether these values have each of the change's numbers, and pass every test of the record's type.
pub spec fn Change.is_met_by(self, values: [i128]) -> Bool {
  values.size == @fields.size
    and every i, field in @fields {
      field.allows(values[i])
        and every (name, value) in @named { name != field.name or values[i] == value }
    }
    and every (name, _) in @named { @fields.any(field => field.name == name) }
    and every i, value in values { not @forbids(i, value) }
    and @broken_rule(values) is none
}

// Whether each kept field has the source's number.
pub spec fn Change.is_kept_from(self, source: [i128], values: [i128]) -> Bool {
  values.size == @fields.size and every i, field in @fields {
    if @keeps(field.name) { source.size == values.size and values[i] == source[i] }
  }
}

// Whether any reply is as long as a frame, and each kept field has its number.
pub spec fn Change.agrees_with_reply(self, address: [u8], values: [i128]) -> Bool {
  reply = @reply else return true
  reply.size == 1 + address.size + (bits_in(@fields) + 7) / 8
    and values.size == @fields.size
    and every i, field in @fields {
      if @keeps(field.name) { values[i] == number_in(reply, address, @fields, i) }
    }
}

// Whether each of its own numbers that's out of range is named.
pub spec fn Change.has_offenders_in(self, problems: [Problem]) -> Bool {
  every field in @fields {
    every (name, value) in @named {
      name != field.name
        or field.allows(value)
        or problems.has(:out_of_range(field.name, value, field.low, field.high))
    }
  }
}

// Works out what the change sends to the register at this address.
pub fn Change.outcome(self, address: [u8], earlier: Earlier) -> Outcome {
  require if earlier is :left(_, left) { left.size == @fields.size }

  claim if result is :sends(values) { @is_met_by(values) and @agrees_with_reply(address, values) }
  claim if result is :sends(values) and @keeps_any() {
    match earlier {
      :unwritten => @reply is not none
      :left(_, left) => @is_kept_from(left, values)
      :refused | :mismatched(_) => false
    }
  }

  claim if result is :refused(problems) {
    @has_offenders_in(problems) and (earlier is :refused or not problems.is_empty())
  }

  reply = @read_reply(address)

  // A change that names every field has no use for an earlier write, or for its reply's numbers.
  if not @keeps_any() {
    return if reply is :wrong_size(problem) { @refused([problem]) } else { @completed(none) }
  }

  match (earlier, reply) {
    // A reply of the wrong length is always a problem, and so is another record type or command.
    (:mismatched(mismatch), :wrong_size(problem)) => @refused([problem, mismatch])
    (_, :wrong_size(problem)) => @refused([problem])
    (:mismatched(mismatch), _) => @refused([mismatch])

    // The earlier write's problem isn't reported again for each change that follows it.
    (:refused, _) => @refused([])

    // Kept numbers come from the earlier write, and a reply has to agree with them.
    (:left(_, left), :absent) => @completed(left)
    (:left(write, left), :has(replied)) => {
      differences = @disagreements(replied, write, left)
      if differences.is_empty() { @completed(left) } else { @refused(differences) }
    }

    // With no such write they come from the reply, and with neither, each has no value.
    (:unwritten, :has(replied)) => @blame_reply(@completed(replied))
    (:unwritten, :absent) => @completed(none)
  }
}

fn Change.read_reply(self, address: [u8]) -> Reply {
  bytes = @reply else return :absent
  values = framing.values_in(bytes, address, @fields)
    else return :wrong_size(:wrong_reply_size(framing.frame_size(address, @fields), bytes.size))
  :has(values)
}

// Names each kept field whose number in the reply isn't the one that this write left.
fn Change.disagreements(self, replied: [i128], write: Int, left: [i128]) -> List<Problem> {
  require replied.size == @fields.size, left.size == @fields.size

  claim result.is_empty() == every i, field in @fields {
    if @keeps(field.name) { replied[i] == left[i] }
  }

  var problems = List<Problem>()
  for i, field in @fields {
    if replied[i] != left[i] and @keeps(field.name) {
      problems.push(:reply_disagrees(field.name, replied[i], write, left[i]))
    }
  }

  problems
}

// Checks the change as if it had also named each kept field, with its number in the source. With no
// source, those fields have no value, since a default could alter one.
fn Change.completed(self, source: [i128]?) -> Outcome {
  require if source is some(kept) { kept.size == @fields.size }

  claim if result is :sends(values) {
    @is_met_by(values)
      and if source is some(kept) { @is_kept_from(kept, values) } else { not @keeps_any() }
  }

  claim if result is :refused(problems) { @has_offenders_in(problems) and not problems.is_empty() }

  var matched = match_names(@fields, @own_numbers())
  prove every i, field in @fields {
    if @keeps(field.name) { matched.by_field[i].numbers().is_empty() }
  }

  if source is some(kept) { matched.fill_in(i => kept.get(i)) }
  prove every i, field in @fields {
    every (name, value) in @named {
      name != field.name or matched.by_field[i].numbers().has(value)
    }
  }

  numbers = matched.check_record((i, value) => @forbids(i, value), @broken_rule)

  // This is only needed in a program that has no changes, as test/without_changes.sh is.
  prove if numbers.flaws.is_empty() { @broken_rule(numbers.values) is none }
  numbers.outcome()
}

// Refuses the change for any problems in its own names and numbers, and then for these reasons.
// Its kept fields and the record's rules aren't tried.
fn Change.refused(self, reasons: [Problem]) -> Outcome {
  claim result is :refused(problems)
    and @has_offenders_in(problems)
    and problems.size >= reasons.size

  own = match_names(@fields, @own_numbers()).check_given((i, value) => @forbids(i, value))
  :refused(own.problems() + reasons)
}

// The proofs go through this. An invariant that calls the stored function itself isn't proved in a
// program that has no changes.
fn Change.forbids(self, index: Int, value: i128) -> Bool { @is_forbidden(index, value) }

fn Change.own_numbers(self) -> List<(Str, i128)> {
  claim result.size == @named.size
    and every i, (name, value) in @named { result[i].0 == name and result[i].1 == value }

  var named = List<(Str, i128)>()
  for (name, value) in @named { named.push((name, value)) }
  named
}

// Has each problem with a kept number say that this came from the reply.
fn Change.blame_reply(self, take outcome: Outcome) -> Outcome {
  :refused(problems) = outcome else return outcome
  :refused(problems.map(problem => match problem {
    :out_of_range(field, value, low, high) if @keeps(field) =>
      :reply_out_of_range(field, value, low, high)
    :forbidden(field, value) if @keeps(field) => :reply_forbidden(field, value)
    else => problem
  }))
}
