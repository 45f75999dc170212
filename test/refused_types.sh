#!/bin/sh
# Adds the package to a new program, which must build only if its register's fields have widths
# and the package can see them.
. test/setup.sh

# Builds a program whose register is declared like this.
build_with() {
  cat > src/main.stet <<END
import bench/register_frames { Register }

type Gain = Int where 0 <= it <= 511
$1

fn main() {
  request = Register<Control> { address: [0x20] }.read_request(0x03)
  Console.print("{request.size}")
}
END
  stet build > build.log 2>&1
}

expect_refused() {
  if build_with "$1"; then
    echo "the register '$1' was built"
    exit 1
  fi
  grep -qF "$2" build.log || { cat build.log; exit 1; }
}

expect_built() {
  build_with "$1" || { cat build.log; exit 1; }
  test "$(tmp/main)" = 4
}

expect_built 'data Control { enable: Bool, gain: Gain }'

expect_refused 'data Control { enable: Bool, gain: Int }' 'Control.gain has no bit width.'
expect_refused 'data Control { enable: Bool, gain: F64 }' 'the part `gain` is an `F64`'
expect_refused 'data Control { enable: Bool, gain: Gain? }' \
  "A register's field has to be a Bool, or an integer with a range"
expect_refused 'data Control { enable: Bool, gain: Gain } where gain <= 10' \
  'Control.gain has no bit width, since its ranges give both 4 and 9 bits.'

# The error for a missing width names the field, and the condition that it advises gives it one.
expect_advice_works() {
  expect_refused "$1" "refused: $2 has no bit width"
  advice=$(sed -n 's/.*as in `\(.*\)`\.$/\1/p' build.log)
  expect_built "$(printf "$3" "$advice")"
}

expect_advice_works 'data Control { gain: Gain, mode: Int }' Control.mode \
  'data Control { gain: Gain, mode: Int } where %s'
expect_advice_works 'data Control { gain: Gain, mode: u8 } where mode is 0..=7' Control.mode \
  'data Control { gain: Gain, mode: u8 } where mode is 0..=7, %s'
expect_advice_works 'type Control = (Gain, Int)' tuple.1 \
  'type Mode = Int where %s\ntype Control = (Gain, Mode)'
expect_advice_works 'type Mode = u8 where it is 0..=7
type Control = (Gain, Mode)' tuple.1 \
  'type Mode = u8 where it is 0..=7, %s\ntype Control = (Gain, Mode)'

# For two widths, the pattern that it advises keeps all nine bits of a Gain.
expect_advice_works 'data Control { gain: Gain } where gain <= 10' Control.gain \
  'data Control { gain: Gain } where %s'
expect_advice_works 'data Control { gain: Gain } where gain == 0' Control.gain \
  'data Control { gain: Gain } where %s'
expect_advice_works 'type Low = Gain where it <= 10
type Control = (Bool, Low)' tuple.1 \
  'type Low = Gain where %s\ntype Control = (Bool, Low)'

# The error for private fields gives the line to write, and that line works.
private='type Control { enable: Bool, gain: Gain }'
lending='Control is register_frames.Record { may read, build }'
expect_refused "$private" "$lending"
expect_built "$private
$lending"

expect_refused 'type Control { enable: Bool, gain: Gain, label: Int = 0 }
Control is register_frames.Record { may read, build; skip label }' "Control.label can't be skipped"
