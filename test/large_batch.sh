#!/bin/sh
# Builds batches of a million changes over 50,000 addresses, from a program that imports the package.
# They take a second or two, where a search for each change's earlier write would take minutes.
# It also builds a million writes by name that leave out a default, and refuses a million changes
# that each follow another command or another record type.
. test/setup.sh

cat > src/main.stet <<'END'
import bench/register_frames { Register, Write, build }

data Swept { kept: u16 = 0x1234, swept: u8 }
data Padded { kept: u8, swept: u8, spare: u8 }

const address_count = 50_000

// Each register's reply has its own address in the field that's kept.
fn sweep(count: Int, first_value: i128) -> List<Write> {
  List.filled_by(count, i => {
    address = u16(i % address_count).be_bytes()
    register = Register<Swept> { address }
    if i >= address_count { return register.change(2, [("swept", i / address_count)]) }
    register.change(2, [("swept", first_value)], concat([[0, 0, 0], address, [0xff]]))
  })
}

// Each pass over the addresses differs from the last in its command, or else in its record type.
fn alternate(count: Int) -> List<Write> {
  List.filled_by(count, i => {
    (address, pass) = (u16(i % address_count).be_bytes(), i / address_count)
    command = u8((pass + 1) / 2)
    if pass / 2 % 2 == 0 { return Register<Swept> { address }.change(command, [], [0; 6]) }
    Register<Padded> { address }.change(command, [], [0; 6])
  })
}

fn main() {
  count = Env.args()[0].to_int() else panic("the argument is a count")
  var right = 0
  for i, frame in build(sweep(count, 0)) {
    address = u16(i % address_count).be_bytes()
    if frame == concat([[2], address, address, [u8(i / address_count)]]) { right += 1 }
  }

  // A mistake at the start of each register's sweep is reported once.
  _ = build(sweep(count, 256)) catch bad {
    Console.print("{right} frames, {bad.problems.size} problems")
  }

  register = Register<Swept> { address: [] }
  frames = build(List.filled_by(count, i => register.write_values(2, [("swept", i % 256)])))
  Console.print("{frames.count(frame => frame[..3] == [2, 0x12, 0x34])} defaults")

  _ = build(alternate(count)) catch bad {
    commands = bad.problems.count(each => each.problem == :other_command(each.index - address_count))
    types = bad.problems.count(each => each.problem == :other_record_type(each.index - address_count))
    Console.print("{commands} other commands, {types} other types")
  }
}
END
stet build > build.log 2>&1 || { cat build.log; exit 1; }
test "$(timeout 60 tmp/main 1000000)" = "1000000 frames, 50000 problems
1000000 defaults
500000 other commands, 450000 other types"
