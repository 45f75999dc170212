#!/bin/sh
# A program that builds a batch proves some of the package's claims again. One that has no changes
# stores none of a change's functions, so those proofs differ from the package's own.
. test/setup.sh

cat > src/main.stet <<'END'
import bench/register_frames { Register, build }

data Switch { gain: u8, enable: Bool }

fn main() {
  switch = Register<Switch> { address: [0x20] }
  frames = build([switch.write_values(2, [("gain", Env.args().size), ("enable", 1)])])
  Console.print("{frames.size}")
}
END
stet prove > prove.log 2>&1 || { cat prove.log; exit 1; }
