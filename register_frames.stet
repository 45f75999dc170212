// Builds SPI command frames from records, and unpacks replies back into them.
//
// A frame is a command byte, an address, and then the record's fields in declared order, most
// significant bit first, with zeros to fill the last byte. Each field's width comes from its range.

pub module

must be proved
must only panic explicitly

import ./framing
import ./record { fields_of }

// A record whose fields are Bools, or integers with ranges. A program that uses any other type as
// a register isn't built.
pub trait Record = record.Record

// A chip's register, whose contents are an R. The address is sent as it's given here, and may have
// any number of bytes.
pub data Register<R: Record> { address: List<u8> }

// Builds the frame that sends this record. A record's own rules keep its fields in range.
pub fn Register.frame(self, command: u8, contents: R) -> List<u8> {
  fields = fields_of<R>
  values = contents.to_numbers()
  if values.size != fields.size or not every i, field in fields { field.allows(values[i]) } {
    panic("a record's fields are in their ranges")
  }

  framing.assemble(command, @address, fields, values)
}
