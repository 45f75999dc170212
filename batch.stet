// Checks a batch of writes as a whole, and only then builds its frames.

import ./framing { is_frame_of }
import ./numbers { Numbers, is_in_range, is_sound }
import ./problem { Problem, is_offense }

// A write to a register of any type, whose values may be out of range.
pub type Write {
  internal register: Text,
  internal command: u8,
  internal address: List<u8>,
  internal numbers: Numbers,
}

// A problem with the write at this index of a batch. `register` is the name of its record type.
pub data WriteProblem { index: Int, register: Text, problem: Problem }

pub data BadBatch { problems: List<WriteProblem> }

BadBatch is Shown {
  fn text(self) -> Text {
    @problems.map(each => "write {each.index} ({each.register}): {each.problem}").join("; ")
  }
}

// Whether each field that's out of range, in the write at this index, is named with its value.
pub spec fn names_offenders(problems: [WriteProblem], index: Int, write: Write) -> Bool {
  every i, field in write.numbers.fields {
    is_in_range(write.numbers, i) or problems.has(WriteProblem {
      index,
      register: write.register,
      problem: :out_of_range(field.name, write.numbers.values[i], field.low, field.high),
    })
  }
}

// Whether each of the write's other problems is named too.
pub spec fn names_flaws(problems: [WriteProblem], index: Int, write: Write) -> Bool {
  every problem in write.numbers.flaws {
    problems.has(WriteProblem { index, register: write.register, problem })
  }
}

// Whether the batch really has this problem, in the write that it names.
pub spec fn is_real(named: WriteProblem, writes: [Write]) -> Bool {
  write = writes.get(named.index) else return false
  named.register == write.register
    and (write.numbers.flaws.has(named.problem)
      or is_offense(named.problem, write.numbers.fields, write.numbers.values))
}

pub fn build(writes: [Write]) -> List<List<u8>> fails BadBatch {
  claim succeeds == every write in writes { is_sound(write.numbers) }
  claim if fails bad {
    every index, write in writes {
      names_offenders(bad.problems, index, write) and names_flaws(bad.problems, index, write)
    }
  }

  claim if fails bad {
    every each in bad.problems { is_real(each, writes) }
  }

  claim if succeeds {
    result.size == writes.size and every index, write in writes {
      is_frame_of(
        result[index],
        write.command,
        write.address,
        write.numbers.fields,
        write.numbers.values,
      )
    }
  }

  problems = problems_in(writes)
  if not problems.is_empty() { fail BadBatch { problems } }
  writes.map(
    write => framing.assemble(
      write.command, write.address, write.numbers.fields, write.numbers.values,
    )
  )
}

fn problems_in(writes: [Write]) -> List<WriteProblem> {
  claim result.is_empty() == every write in writes { is_sound(write.numbers) }
  claim every index, write in writes { names_offenders(result, index, write) }
  claim every index, write in writes { names_flaws(result, index, write) }
  claim every each in result { is_real(each, writes) }

  var found = List<WriteProblem>()
  for index, write in writes {
    problems = write.numbers.problems()
    found.append(problems.map(problem => WriteProblem { index, register: write.register, problem }))
  }

  found
}
