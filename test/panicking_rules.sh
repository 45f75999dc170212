#!/bin/sh
# README.md says that `must not panic` finds a rule that a reply could make panic. This tries that
# from a program that imports the package.
. test/setup.sh

# Proves a program that unpacks any reply to a register with this rule.
prove_with() {
  cat > src/main.stet <<END
must not panic

import bench/register_frames { Register }

const rates = [1, 2, 4, 8, 16]

data Clocks { code: Int, power: Int } where 0 <= code <= 7, 0 <= power <= 255, $1

fn main() {
  reply = Env.args().map(word => u8.wrap(word.to_int() else 0))
  _ = Register<Clocks> { address: [] }.unpack(reply) catch _ { return }
}
END
  stet prove > prove.log 2>&1
}

expect_found() {
  if prove_with "$1"; then
    echo "the rule '$1' was proved not to panic"
    exit 1
  fi
  grep -qF "$2" prove.log || { cat prove.log; exit 1; }
}

# A condition that can't be worked out by itself is just false.
prove_with 'rates[code] / power >= 2' || { cat prove.log; exit 1; }

expect_found 'is_fast(code)
fn is_fast(code: Int) -> Bool { rates[code] >= 2 }' 'for `rates[code]`'
expect_found 'code.pow(power) <= 1000' 'This arithmetic may overflow'
expect_found 'every i in 0..code { rates[i] > 0 }' 'for `rates[i]`'
