// Checks a batch of writes as a whole, and only then builds its frames.

import lasting { Lasting }
import ./change { Change, Earlier }
import ./field { Field }
import ./framing { is_frame_of }
import ./numbers { Numbers, Outcome, is_in_range, is_sound }
import ./problem { Problem, is_offense }
import ./record { TypeNames }

// A write to a register of any type, whose values may be out of range.
pub type Write {
  internal record_type: Lasting<TypeNames>,
  internal command: u8,
  internal address: List<u8>,
  internal contents: Contents,
}

// A change is boxed so that it doesn't make the other writes larger.
pub type Contents = whole(Numbers) | change(Box<Change>)

internal fn Write.register(self) -> Str { @record_type.value().short }

fn Write.fields(self) -> [Field] {
  match @contents {
    :whole(numbers) => numbers.fields
    :change(change) => change.fields
  }
}

// A problem with the write at this index of a batch. `register` is the name of its record type.
pub data WriteProblem { index: Int, register: Text, problem: Problem }

pub data BadBatch { problems: List<WriteProblem> }

BadBatch is Shown {
  fn text(self) -> Text {
    @problems.map(each => "write {each.index} ({each.register}): {each.problem}").join("; ")
  }
}

// Whether each field that's out of range, in the write at this index, is named with its value.
pub spec fn names_offenders(problems: [WriteProblem], index: Int, write: Write) -> Bool {
  :whole(numbers) = write.contents else return true
  every i, field in numbers.fields {
    is_in_range(numbers, i) or problems.has(WriteProblem {
      index,
      register: write.register(),
      problem: :out_of_range(field.name, numbers.values[i], field.low, field.high),
    })
  }
}

// Whether each of a whole write's other problems is named too.
pub spec fn names_flaws(problems: [WriteProblem], index: Int, write: Write) -> Bool {
  :whole(numbers) = write.contents else return true
  every problem in numbers.flaws {
    problems.has(WriteProblem { index, register: write.register(), problem })
  }
}

// Whether the batch has the write that's named, and if that's a whole one, really has this problem.
pub spec fn is_real(named: WriteProblem, writes: [Write]) -> Bool {
  write = writes.get(named.index) else return false
  named.register == write.register()
    and if write.contents is :whole(numbers) {
      numbers.flaws.has(named.problem) or is_offense(named.problem, numbers.fields, numbers.values)
    }
}

pub fn build(writes: [Write]) -> List<List<u8>> fails BadBatch {
  spec is_sound_so_far = every write in writes {
    if write.contents is :whole(numbers) { is_sound(numbers) }
  }

  claim if succeeds { is_sound_so_far }
  claim if every write in writes { write.contents is :whole(_) } { succeeds == is_sound_so_far }
  claim if fails bad {
    every index, write in writes {
      names_offenders(bad.problems, index, write) and names_flaws(bad.problems, index, write)
    }
  }

  claim if fails bad {
    every each in bad.problems { is_real(each, writes) }
  }

  claim if succeeds {
    result.size == writes.size and every index, write in writes {
      if write.contents is :whole(numbers) {
        is_frame_of(result[index], write.command, write.address, numbers.fields, numbers.values)
      }
    }
  }

  outcomes = outcomes_of(writes)
  if outcomes.any(outcome => outcome is :refused(_)) {
    fail BadBatch { problems: problems_in(writes, outcomes) }
  }

  var frames = List<List<u8>>()
  for index, write in writes {
    :sends(values) = outcomes[index] else panic("no write was refused")
    frames.push(framing.assemble(write.command, write.address, write.fields(), values))
  }

  frames
}

fn outcomes_of(writes: [Write]) -> List<Outcome> {
  // Only a change looks back, so a batch that has none is spared the work.
  previous = if writes.any(write => write.contents is :change(_)) {
    previous_writes(writes)
  } else {
    []
  }

  var outcomes = List<Outcome>()
  for index, write in writes {
    outcome = match write.contents {
      :whole(numbers) => numbers.outcome()
      :change(change) => change.outcome(write.address, left_by(previous[index], outcomes))
    }

    outcomes.push(outcome)
  }

  outcomes
}

// For each write, finds the index of the latest earlier one to the same register.
fn previous_writes(writes: [Write]) -> List<Int?> {
  var latest = Map<(Str, [u8]), Int>(), previous = List<Int?>()
  for index, write in writes {
    previous.push(latest.put((write.record_type.value().full, write.address), index))
  }

  previous
}

fn left_by(previous: Int?, outcomes: [Outcome]) -> Earlier {
  index = previous else return :unwritten
  match outcomes[index] {
    :sends(values) => :left(index, values)
    :refused(_) => :unknown
  }
}

fn problems_in(writes: [Write], outcomes: [Outcome]) -> List<WriteProblem> {
  require outcomes.size == writes.size

  var found = List<WriteProblem>()
  for index, write in writes {
    :refused(problems) = outcomes[index] else continue
    found.append(problems.map(problem => WriteProblem {
      index,
      register: write.register(),
      problem,
    }))
  }

  found
}
