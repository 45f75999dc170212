// Builds SPI command frames from records, and unpacks replies back into them.
//
// A frame is a command byte, an address, and then the record's fields in declared order, most
// significant bit first, with zeros to fill the last byte. Each field's width comes from its range.

pub module

must be proved
must only panic explicitly

import ./batch { Contents }
import ./change { Change }
import ./framing { is_frame_of }
import ./names { is_defaulted, is_paired, match_names }
import ./numbers { Numbers, is_sound }
import ./packing { bits_in }
import ./problem { add_forbidden, range_problems }
import ./record { broken_rule, fields_of, is_forbidden }

// A record whose fields are Bools, or integers with ranges. A program that uses any other type as
// a register isn't built.
pub trait Record = record.Record

pub type Problem = problem.Problem
pub type Write = batch.Write
pub type BadBatch = batch.BadBatch
pub type WriteProblem = batch.WriteProblem

// A chip's register, whose contents are an R. The address is sent as it's given here, and may have
// any number of bytes.
pub data Register<R: Record> { address: List<u8> }

// Builds the frame that sends this record. A record's own rules keep its fields in range.
pub fn Register.frame(self, command: u8, contents: R) -> List<u8> {
  claim is_frame_of(result, command, @address, fields_of<R>, contents.to_numbers())

  fields = fields_of<R>
  values = contents.to_numbers()
  if values.size != fields.size or not every i, field in fields { field.allows(values[i]) } {
    panic("a record's fields are in their ranges")
  }

  framing.assemble(command, @address, fields, values)
}

// Describes a write of this record, for `build`.
pub fn Register.write(self, command: u8, contents: R) -> Write {
  claim result.type_name == R.type_name()
    and result.command == command
    and result.address == @address
  claim result.contents is :whole(sent)
    and sent.fields == fields_of<R>
    and sent.values == contents.to_numbers()
    and sent.flaws.is_empty()

  fields = fields_of<R>
  values = contents.to_numbers()
  if values.size != fields.size { panic("a record has a value for each field") }
  numbers = Numbers { fields, values, flaws: [] }
  @write_of(command, :whole(numbers))
}

// Describes a write of numbers that haven't been checked, such as those from a file or a sweep.
// Each field needs one, by name and in any order, unless its record declares a default for it. A
// Bool's is 0 or 1. It's `build` that reports what's wrong with them.
pub fn Register.write_values(self, command: u8, named: [(Str, i128)]) -> Write {
  claim never panics
  claim result.type_name == R.type_name()
    and result.command == command
    and result.address == @address

  // A field gets each number that was given by its exact name. Its only other number is its
  // default, and that only if none was given.
  claim result.contents is :whole(Numbers { fields, values, .. })
    and every i, field in fields {
      named.has((field.name, values[i]))
        or is_defaulted(fields_of<R>, named, R.default_number, field, values[i])
    }
    and every field in fields_of<R> {
      every (name, value) in named {
        name != field.name or is_paired(fields, values, field, value)
      }
    }

  // A write can only be built if it has the record's fields in order, and no name is left over.
  claim if result.contents is :whole(sent) and sent.flaws.is_empty() {
    sent.fields == fields_of<R>
      and every (name, _) in named { fields_of<R>.any(field => field.name == name) }
  }

  // If `build` would accept it, its numbers make a record.
  claim if result.contents is :whole(sent) and is_sound(sent) {
    every i, value in sent.values { R.accepts(i, value) } and R.from_numbers(sent.values) returns _
  }

  var matched = match_names(fields_of<R>, named)
  matched.fill_in(R.default_number)
  @write_of(command, :whole(matched.check_record(is_forbidden<R>, broken_rule<R>)))
}

// Describes a write that gives unchecked numbers to any of the fields, and keeps the rest as the
// batch's latest earlier write to this address, with this record type or this command, leaves them.
// Nothing can be kept unless that write has both. If there's no such write, they come from `reply`,
// which is the bytes that the chip sent. With a write and a reply, those have to agree. It never
// uses a default, which could alter a field that it doesn't name.
pub fn Register.change(self, command: u8, named: [(Str, i128)], reply: [u8]? = none) -> Write {
  change = Change {
    fields: fields_of<R>,
    named: named.map(((name, value)) => (copy name, value)),
    reply,
    is_forbidden: is_forbidden<R>,
    broken_rule: broken_rule<R>,
  }

  @write_of(command, :change(Box.of(change)))
}

fn Register.write_of(self, command: u8, take contents: Contents) -> Write {
  Write {
    type_name: R.type_name(),
    record_type: R.full_name(),
    command,
    address: @address,
    contents,
  }
}

// Builds a frame for each write, in order. If any write has a problem, it builds none, and fails
// with the problems of them all.
pub fn build(writes: [Write]) -> List<List<u8>> fails BadBatch {
  claim same as batch.build

  batch.build(writes)
}

// Builds the frame that asks for the register's contents. Its fields are all zero bits, which keep
// the clock running while the chip answers.
pub fn Register.read_request(self, command: u8) -> List<u8> {
  spec start = 1 + @address.size

  claim result.size == start + (bits_in(fields_of<R>) + 7) / 8
  claim result[0] == command and result[1..start] == @address
  claim every byte in result[start..] { byte == 0 }

  framing.blank(command, @address, fields_of<R>)
}

pub type BadReply = wrong_size(expected: Int, actual: Int) | bad_values(List<Problem>)

BadReply is Shown {
  fn text(self) -> Text {
    match self {
      :wrong_size(expected, actual) => "{Problem.wrong_reply_size(expected, actual)}"
      :bad_values(problems) => "in the reply, {problems.map(problem => "{problem}").join("; ")}"
    }
  }
}

// Unpacks a frame, or the reply to one, which on SPI is just as long. What a chip sends during the
// command and the address means nothing, and nor does its padding, so those are ignored.
pub fn Register.unpack(self, reply: [u8]) -> R fails BadReply {
  spec size = 1 + @address.size + (bits_in(fields_of<R>) + 7) / 8

  claim never panics
  claim (fails :wrong_size(_, _)) == (reply.size != size)
  claim if fails :wrong_size(expected, actual) { expected == size and actual == reply.size }

  fields = fields_of<R>
  values = framing.values_in(reply, @address, fields)
    else fail :wrong_size(framing.frame_size(@address, fields), reply.size)

  var problems = range_problems(fields, values)
  add_forbidden(edit problems, fields, values, is_forbidden<R>)
  if not problems.is_empty() { fail :bad_values(problems) }
  R.from_numbers(values) catch broken { fail :bad_values([broken]) }
}
