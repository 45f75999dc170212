// A write that names some of a register's fields, and keeps the rest.

import ./field { Field }
import ./framing
import ./numbers { Numbers, Outcome, match_names }
import ./problem { Problem }

pub data Change {
  // These are all of the record's fields, and not just those that are named.
  fields: List<Field>,
  named: List<(Text, i128)>,
  reply: List<u8>?,

  // A change can't be checked until its batch is known, so it brings these from its record's type.
  is_forbidden: fn(Int, i128) -> Bool,
  broken_rule: fn([i128]) -> Problem?,
}

pub fn Change.keeps(self, field: Str) -> Bool { not @named.any(((name, _)) => name == field) }

// Works out what the change sends to the register at this address.
pub fn Change.outcome(self, address: [u8]) -> Outcome {
  reply = @reply else return @completed([]).outcome()
  replied = framing.values_in(reply, address, @fields)
    else return @refused([:wrong_reply_size(framing.frame_size(address, @fields), reply.size)])

  match @completed(replied).outcome() {
    :sends(values) => :sends(values)
    :refused(problems) => :refused(problems.map(problem => @blame_reply(problem)))
  }
}

// Checks the change as if it had also named each kept field that the source has a number for.
fn Change.completed(self, source: [i128]) -> Numbers {
  var named = @own_numbers()
  for i, field in @fields {
    if @keeps(field.name) and source.get(i) is some(value) { named.push((field.name, value)) }
  }

  match_names(@fields, named, @is_forbidden, @broken_rule)
}

// Refuses the change for any problems in its own names and numbers, and then for these reasons.
// Its kept fields and the record's rules aren't tried.
fn Change.refused(self, reasons: [Problem]) -> Outcome {
  own = match_names(@fields, @own_numbers(), @is_forbidden, _ => none)
  :refused(own.problems().filter(problem => problem is not :missing_field(_)) + reasons)
}

fn Change.own_numbers(self) -> List<(Str, i128)> {
  var named = List<(Str, i128)>()
  for (name, value) in @named { named.push((name, value)) }
  named
}

// If the problem is with a kept number, says that this came from the reply.
fn Change.blame_reply(self, problem: Problem) -> Problem {
  match problem {
    :out_of_range(field, value, low, high) if @keeps(field) =>
      :reply_out_of_range(field, value, low, high)
    :forbidden(field, value) if @keeps(field) => :reply_forbidden(field, value)
    else => problem
  }
}
