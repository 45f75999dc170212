// Sets up a sensor board, reads a register back, sweeps one of its fields, and has a bad batch
// refused. The board is simulated, so this needs no hardware.

import register_frames { Register, build }

type Mode = Int where 0 <= it <= 7   // 3 bits
type Gain = Int where 0 <= it <= 31  // 5 bits

data Control { mode: Mode, gain: Gain, enable: Bool }

// A range can also go on the record. These have 4 bits, in two's complement, and 10.
data Trim { offset: Int, rate: Int } where -8 <= offset <= 7, 1 <= rate <= 1000

// These commands and addresses would come from the chip's data sheet.
const write: u8 = 0x02
const read: u8 = 0x03
const control = Register<Control> { address: [0x20] }
const trim = Register<Trim> { address: [0x21] }

type Board { registers: Map<u8, List<u8>> = Map() }

// Your SPI driver goes here. As on a real bus, a byte comes back for each one that's sent.
fn Board.transfer(edit self, frame: [u8]) -> List<u8> {
  var reply = List.filled(frame.size, u8(0xff))
  if frame[0] == write {
    @registers[frame[1]] = frame[2..]
  } else if @registers.get(frame[1]) is some(contents) {
    reply[2..].copy_from(contents)
  }

  reply
}

fn hex(bytes: [u8]) -> Text { bytes.map(byte => Int(byte).hex(2)).join(" ") }

fn main() {
  var board = Board {}
  frames = build([
    control.write(write, Control { mode: 5, gain: 17, enable: true }),
    trim.write(write, Trim { offset: -3, rate: 1000 }),
  ])

  for frame in frames {
    Console.print("sent {hex(frame)}")
    _ = board.transfer(frame)
  }

  reply = board.transfer(control.read_request(read))
  found = control.unpack(reply)
  Console.print("read back mode {found.mode}, gain {found.gain}, enable {found.enable}")

  // Each change sets the gain, and keeps the other fields as the chip has them.
  for frame in build([0, 1, 31].map(gain => control.change(write, [("gain", gain)], reply))) {
    Console.print("swept {hex(frame)}")
    _ = board.transfer(frame)
  }

  // Numbers from a file or a sweep go in by name, and are checked along with the whole batch.
  _ = build([
    control.write_values(write, [("mode", 9), ("gain", 40), ("enable", 1)]),
    trim.write_values(write, [("offset", 0), ("rate", 0)]),
  ]) catch bad {
    for each in bad.problems { Console.print("refused {each.register}: {each.problem}") }
  }
}
