// Checks a batch of writes as a whole, and only then builds its frames.

import ./field { Field }
import ./framing { is_frame_of }
import ./problem { Problem, is_offense, range_problems }

// A write to a register of any type, whose values may be out of range.
pub type Write {
  internal register: Text,
  internal command: u8,
  internal address: List<u8>,
  internal fields: List<Field>,
  internal values: List<i128>,

  // These are its problems other than ranges, which took the record's type to find.
  internal flaws: List<Problem>,
} where values.size == fields.size

// A problem with the write at this index of a batch. `register` is the name of its record type.
pub data WriteProblem { index: Int, register: Text, problem: Problem }

pub data BadBatch { problems: List<WriteProblem> }

BadBatch is Shown {
  fn text(self) -> Text {
    @problems.map(each => "write {each.index} ({each.register}): {each.problem}").join("; ")
  }
}

pub spec fn is_in_range(write: Write, i: Int) -> Bool {
  require 0 <= i < write.fields.size

  write.fields[i].low <= write.values[i] <= write.fields[i].high
}

pub spec fn is_sound(write: Write) -> Bool {
  write.flaws.is_empty() and every i in 0..write.fields.size { is_in_range(write, i) }
}

// Whether each field that's out of range, in the write at this index, is named with its value.
pub spec fn names_offenders(problems: [WriteProblem], index: Int, write: Write) -> Bool {
  every i, field in write.fields {
    is_in_range(write, i) or problems.has(WriteProblem {
      index,
      register: write.register,
      problem: :out_of_range(field.name, write.values[i], field.low, field.high),
    })
  }
}

// Whether each of the write's other problems is named too.
pub spec fn names_flaws(problems: [WriteProblem], index: Int, write: Write) -> Bool {
  every problem in write.flaws {
    problems.has(WriteProblem { index, register: write.register, problem })
  }
}

// Whether the batch really has this problem, in the write that it names.
pub spec fn is_real(named: WriteProblem, writes: [Write]) -> Bool {
  write = writes.get(named.index) else return false
  named.register == write.register
    and (write.flaws.has(named.problem) or is_offense(named.problem, write.fields, write.values))
}

pub fn build(writes: [Write]) -> List<List<u8>> fails BadBatch {
  claim succeeds == every write in writes { is_sound(write) }
  claim if fails bad {
    every index, write in writes {
      names_offenders(bad.problems, index, write) and names_flaws(bad.problems, index, write)
    }
  }

  claim if fails bad {
    every each in bad.problems { is_real(each, writes) }
  }

  claim if succeeds {
    result.size == writes.size and every index, write in writes {
      is_frame_of(result[index], write.command, write.address, write.fields, write.values)
    }
  }

  problems = problems_in(writes)
  if not problems.is_empty() { fail BadBatch { problems } }
  writes.map(write => framing.assemble(write.command, write.address, write.fields, write.values))
}

fn problems_in(writes: [Write]) -> List<WriteProblem> {
  claim result.is_empty() == every write in writes { is_sound(write) }
  claim every index, write in writes { names_offenders(result, index, write) }
  claim every index, write in writes { names_flaws(result, index, write) }
  claim every each in result { is_real(each, writes) }

  var found = List<WriteProblem>()
  for index, write in writes {
    problems = range_problems(write.fields, write.values) + write.flaws
    found.append(problems.map(problem => WriteProblem { index, register: write.register, problem }))
  }

  found
}
