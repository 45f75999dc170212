// A sample record with a default for every field but one.

part of proved

pub data Filter { reserved: Int = 0, cutoff: Gain, bypass: Bool = true, bias: Int = -3 }
  where 0 <= reserved <= 3, -8 <= bias <= 7

// Whatever names and numbers are given, a default is only sent for a field that was left out, and
// never in place of a name that matches no field.
pub fn send_with_defaults(register: Register<Filter>, command: u8, named: [(Str, i128)]) -> Filter {
  claim never panics
  claim never fails BadReply
  claim if succeeds {
    is_given_or(named, "reserved", 0, result.reserved)
      and named.has(("cutoff", i128(result.cutoff)))
      and is_given_or(named, "bypass", 1, if result.bypass { 1 } else { 0 })
      and is_given_or(named, "bias", -3, result.bias)
      and every (name, _) in named { name is "reserved" | "cutoff" | "bypass" | "bias" }
  }

  frames = build([register.write_values(command, named)])
  register.unpack(frames[0])
}

// Good numbers that leave out defaults get the frame of the record that leaves out those fields.
pub fn leave_out_defaults(
  register: Register<Filter>,
  command: u8,
  cutoff: Gain,
  bias: Int,
) -> List<List<u8>> fails BadBatch {
  require -8 <= bias <= 7

  claim succeeds
    and is_frame_for(result[0], register, command, Filter { cutoff })
    and is_frame_for(result[1], register, command, Filter { cutoff, bias })

  build([
    register.write_values(command, [("cutoff", cutoff)]),
    register.write_values(command, [("bias", bias), ("cutoff", cutoff)]),
  ])
}

// This is what `frame` claims of its result, and it fixes every bit.
spec fn is_frame_for(
  frame: [u8],
  register: Register<Filter>,
  command: u8,
  contents: Filter,
) -> Bool {
  values = record.Record.to_numbers(contents)
  framing.is_frame_of(frame, command, register.address, fields_of<Filter>, values)
}
