#!/bin/sh
# Adds the package to a new program, which must build only if its register's fields have widths.
set -e

package=$PWD
work=$(mktemp -d)
trap 'rm -rf "$work"' EXIT
cd "$work"
mkdir src
head -n 1 "$package/package.stet" > package.stet
stet add "$package" bench/register_frames > added.log 2>&1

# Builds a program whose register has this field.
build_with() {
  cat > src/main.stet <<END
import bench/register_frames { Register }

type Gain = Int where 0 <= it <= 511
data Control { enable: Bool, $1 }

fn main() {
  request = Register<Control> { address: [0x20] }.read_request(0x03)
  Console.print("{request.size}")
}
END
  stet build > build.log 2>&1
}

expect_refused() {
  if build_with "$1"; then
    echo "a register with '$1' was built"
    exit 1
  fi
  grep -qF "$2" build.log || { cat build.log; exit 1; }
}

build_with 'gain: Gain' || { cat build.log; exit 1; }
test "$(tmp/main)" = 4

expect_refused 'gain: Int' 'Control.gain has no bit width.'
expect_refused 'gain: F64' 'the part `gain` is an `F64`'
expect_refused 'gain: Gain?' "A register's field has to be a Bool, or an integer with a range"
