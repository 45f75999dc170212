// A write that names some of a register's fields, and keeps the rest.

import ./field { Field }
import ./framing
import ./numbers { Numbers, Outcome, match_names }
import ./problem { Problem }

pub data Change {
  // These are all of the record's fields, and not just those that are named.
  fields: List<Field>,
  named: List<(Text, i128)>,
  reply: List<u8>?,

  // A change can't be checked until its batch is known, so it brings these from its record's type.
  is_forbidden: fn(Int, i128) -> Bool,
  broken_rule: fn([i128]) -> Problem?,
}

// What a batch has put in a register, before a change to it.
pub type Earlier = unwritten | left(write: Int, values: [i128]) | unknown

pub fn Change.keeps(self, field: Str) -> Bool { not @named.any(((name, _)) => name == field) }

// Works out what the change sends to the register at this address.
pub fn Change.outcome(self, address: [u8], earlier: Earlier) -> Outcome {
  var replied = List<i128>()
  if @reply is some(reply) {
    replied = framing.values_in(reply, address, @fields)
      else return @refused([:wrong_reply_size(framing.frame_size(address, @fields), reply.size)])
  }

  match earlier {
    :unwritten => match @completed(replied).outcome() {
      :sends(values) => :sends(values)
      :refused(problems) => :refused(problems.map(problem => @blame_reply(problem)))
    }
    :left(write, values) => {
      differences = @disagreements(replied, write, values)
      if differences.is_empty() { @completed(values).outcome() } else { @refused(differences) }
    }
    // The mistake that made it unknown has been reported, and mustn't be again for each change.
    :unknown if @fields.any(field => @keeps(field.name)) => @refused([])
    :unknown => @completed([]).outcome()
  }
}

// Names each kept field whose number in the reply isn't the one that this write left.
fn Change.disagreements(self, replied: [i128], write: Int, values: [i128]) -> List<Problem> {
  var problems = List<Problem>()
  for i, field in @fields {
    if replied.get(i) is some(in_reply) and values.get(i) is some(left) {
      if in_reply != left and @keeps(field.name) {
        problems.push(:reply_disagrees(field.name, in_reply, write, left))
      }
    }
  }

  problems
}

// Checks the change as if it had also named each kept field that the source has a number for.
fn Change.completed(self, source: [i128]) -> Numbers {
  var named = @own_numbers()
  for i, field in @fields {
    if @keeps(field.name) and source.get(i) is some(value) { named.push((field.name, value)) }
  }

  match_names(@fields, named, @is_forbidden, @broken_rule)
}

// Refuses the change for any problems in its own names and numbers, and then for these reasons.
// Its kept fields and the record's rules aren't tried.
fn Change.refused(self, reasons: [Problem]) -> Outcome {
  own = match_names(@fields, @own_numbers(), @is_forbidden, _ => none)
  :refused(own.problems().filter(problem => problem is not :missing_field(_)) + reasons)
}

fn Change.own_numbers(self) -> List<(Str, i128)> {
  var named = List<(Str, i128)>()
  for (name, value) in @named { named.push((name, value)) }
  named
}

// If the problem is with a kept number, says that this came from the reply.
fn Change.blame_reply(self, problem: Problem) -> Problem {
  match problem {
    :out_of_range(field, value, low, high) if @keeps(field) =>
      :reply_out_of_range(field, value, low, high)
    :forbidden(field, value) if @keeps(field) => :reply_forbidden(field, value)
    else => problem
  }
}
