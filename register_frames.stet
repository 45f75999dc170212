// Builds SPI command frames from records, and unpacks replies back into them.
//
// A frame is a command byte, an address, and then the record's fields in declared order, most
// significant bit first, with zeros to fill the last byte. Each field's width comes from its range.

pub module

must be proved
must only panic explicitly

import ./framing
import ./problem { range_problems }
import ./record { fields_of, is_forbidden }

// A record whose fields are Bools, or integers with ranges. A program that uses any other type as
// a register isn't built.
pub trait Record = record.Record

pub type Problem = problem.Problem

// A chip's register, whose contents are an R. The address is sent as it's given here, and may have
// any number of bytes.
pub data Register<R: Record> { address: List<u8> }

// Builds the frame that sends this record. A record's own rules keep its fields in range.
pub fn Register.frame(self, command: u8, contents: R) -> List<u8> {
  fields = fields_of<R>
  values = contents.to_numbers()
  if values.size != fields.size or not every i, field in fields { field.allows(values[i]) } {
    panic("a record's fields are in their ranges")
  }

  framing.assemble(command, @address, fields, values)
}

// Builds the frame that asks for the register's contents. Its fields are all zero bits, which keep
// the clock running while the chip answers.
pub fn Register.read_request(self, command: u8) -> List<u8> {
  framing.blank(command, @address, fields_of<R>)
}

pub type BadReply = wrong_size(expected: Int, actual: Int) | bad_values(List<Problem>)

BadReply is Shown {
  fn text(self) -> Text {
    match self {
      :wrong_size(expected, actual) =>
        "the reply has {actual.with_noun("byte", "bytes")}, not {expected}"
      :bad_values(problems) => "in the reply, {problems.map(problem => "{problem}").join("; ")}"
    }
  }
}

// Unpacks a frame, or the reply to one, which on SPI is just as long. What a chip sends during the
// command and the address means nothing, and nor does its padding, so those are ignored.
pub fn Register.unpack(self, reply: [u8]) -> R fails BadReply {
  fields = fields_of<R>
  values = framing.values_in(reply, @address, fields)
    else fail :wrong_size(framing.frame_size(@address, fields), reply.size)

  var problems = range_problems(fields, values)
  for index, field in fields {
    if is_forbidden<R>(index, field, values[index]) {
      problems.push(:forbidden(field.name, values[index]))
    }
  }

  if not problems.is_empty() { fail :bad_values(problems) }
  R.from_numbers(values) catch broken { fail :bad_values([broken]) }
}
