import ./tests/board { Bias, Gain, Mode, Octet, Wide }

fn summary<R: Record>() -> Text {
  fields_of<R>.map(field => "{field.name} {field.low}..={field.high} in {field.width}").join(", ")
}

fn refusal<R: Record>() -> Text {
  _ = R.read_fields() catch e { return e.message }
  "accepted"
}

type ByteGain = u8 where it < 1 << 5

data RulesOnTypes { mode: Mode, gain: ByteGain, enable: Bool }
expect summary<RulesOnTypes>() == "mode 0..=7 in 3, gain 0..=31 in 5, enable 0..=1 in 1"
expect summary<(Mode, Bool)>() == "0 0..=7 in 3, 1 0..=1 in 1"

data RulesOnRecord { trim: Int, rate: u16 } where -8 <= trim < 8, rate > 0, rate <= 1000
expect summary<RulesOnRecord>() == "trim -8..=7 in 4, rate 1..=1000 in 10"

// Where several ranges apply, the field's range is what they all allow.
type SlowMode = Mode where it < 5
type DistinctMode = distinct Mode
type Tally = Size where it <= 15

data Narrowed { slow: SlowMode, channel: DistinctMode, gain: ByteGain, count: Tally }
  where gain >= 2

expect summary<Narrowed>()
  == "slow 0..=4 in 3, channel 0..=7 in 3, gain 2..=31 in 5, count 0..=15 in 4"

data Sized { a: u8, b: u16, c: u32, d: u64, e: i8, f: i16, g: i32 }
expect fields_of<Sized>.map(field => field.width) == [8, 16, 32, 64, 8, 16, 32]

type AlmostU64 = u64 where it < 0xffff_ffff_ffff_ffff

data BeyondInt { serial: AlmostU64, wide: Wide }
expect fields_of<BeyondInt>.map(field => field.high) == [0xffff_ffff_ffff_fffe, (1 << 71) - 1]
expect fields_of<BeyondInt>.map(field => field.width) == [64, 72]

type NotThree = Int where 0 <= it <= 7, it != 3

data OtherRules { divider: NotThree, gain: ByteGain, enable: Bool } where enable or gain == 0
expect fields_of<OtherRules>.map(field => field.width) == [3, 5, 1]

data NoRange { mode: Mode, gain: Int }
data NoHigh { gain: Int } where gain >= 0
data NoLow { gain: Int } where gain <= 31
data AnySize { gain: Size }
data AnyWide { gain: i128 }
data WideNoHigh { gain: i128 } where gain >= 0
data WideNoLow { gain: i128 } where gain <= 31

test "a number without both limits is refused" {
  expect refusal<NoRange>()
    == "NoRange.gain has no bit width. Give it a range with both ends, in a condition of its own, as in `0 <= gain <= 7`."
  expect refusal<NoHigh>().starts_with("NoHigh.gain has no bit width.")
  expect refusal<NoLow>().starts_with("NoLow.gain has no bit width.")
  expect refusal<AnySize>().starts_with("AnySize.gain has no bit width.")
  expect refusal<AnyWide>().starts_with("AnyWide.gain has no bit width.")
  expect refusal<WideNoHigh>().starts_with("WideNoHigh.gain has no bit width.")
  expect refusal<WideNoLow>().starts_with("WideNoLow.gain has no bit width.")
}

expect refusal<(Bool, Int)>()
  == "tuple.1 has no bit width. Give it a type whose range has both ends, in a condition of its own, as in `0 <= it <= 7`."

type ByPattern = u8 where it is 0..=7

data JoinedBytes { mode: u8, gain: u8 } where mode <= 7 and gain <= 31
data Patterned { mode: ByPattern }

test "a range that can't be read isn't taken for a whole byte" {
  expect refusal<JoinedBytes>().starts_with(
    "JoinedBytes.mode has no bit width, since `mode <= 7 and gain <= 31` isn't a plain range."
  )
  expect refusal<Patterned>()
    .starts_with("Patterned.mode has no bit width, since `it is 0..=7` isn't a plain range.")
}

data Impossible { mode: Mode } where mode > 7
expect refusal<Impossible>() == "Impossible.mode has no bit width, since no value is in its range."

type Labeled { label: Int = 0, mode: Mode }

Labeled is Record { skip label }

expect refusal<Labeled>() == "Labeled.label can't be skipped, since a frame has every field."

// Whichever comes first, the tighter limit wins.
data TightFirst { trim: Int } where -5 <= trim <= 3, -8 <= trim <= 7
data TightLast { trim: Int } where -8 <= trim <= 7, -5 <= trim <= 3
data TighterType { slow: SlowMode } where 0 <= slow <= 6

expect summary<TightFirst>() == "trim -5..=3 in 4"
expect summary<TightLast>() == "trim -5..=3 in 4"
expect summary<TighterType>() == "slow 0..=4 in 3"

data Zeroed { reserved: Int = 0, cutoff: Int }
  where 0 <= reserved <= 7, 0 <= cutoff <= 31, reserved == 0

type LowGain = ByteGain where it <= 10

data Capped { mode: Mode, gain: ByteGain, enable: Bool } where gain <= 10
data CappedByType { mode: Mode, gain: LowGain, enable: Bool }
data Positive { bias: Bias, enable: Bool } where bias >= 0
data TightType { mode: Mode } where -8 <= mode <= 31
data Octets { a: Octet, b: Octet } where a <= 7, b <= 31

// The first sentence of a type's error.
fn reason<R: Record>() -> Text { refusal<R>().cut_text(". ").0 }

test "a field whose ranges give two widths is refused" {
  expect reason<Zeroed>()
    == "Zeroed.reserved has no bit width, since its ranges give both 1 and 3 bits"
  expect reason<Capped>() == "Capped.gain has no bit width, since its ranges give both 4 and 5 bits"
  expect reason<CappedByType>()
    == "CappedByType.gain has no bit width, since its ranges give both 4 and 5 bits"
  expect reason<Positive>()
    == "Positive.bias has no bit width, since its ranges give both 3 and 4 bits"
  expect reason<TightType>()
    == "TightType.mode has no bit width, since its ranges give both 3 and 6 bits"
  expect reason<Octets>() == "Octets.a has no bit width, since its ranges give both 3 and 8 bits"
}

test "the error for two widths gives the pattern that allows the same values" {
  expect refusal<Zeroed>().ends_with(
    "bits. Keep the range that has the chip's width. To allow fewer values in the same bits, use a pattern in place of a tighter range, as in `reserved is 0`."
  )
  expect refusal<Capped>().ends_with("as in `gain is 0..=10`.")
  expect refusal<(Bool, LowGain)>().ends_with("as in `it is 0..=10`.")
}

type TooSafe = Gain where it <= 10
type TooSafeLive = TooSafe where it >= 1

data DeepAmp { gain: TooSafeLive, enable: Bool }

test "a type keeps the loosest limits of the types beneath it" {
  expect reason<DeepAmp>()
    == "DeepAmp.gain has no bit width, since its ranges give both 4 and 5 bits"
}

data GainFirst { gain: Gain, level: Int } where gain <= 10
data LevelFirst { level: Int, gain: Gain } where gain <= 10

test "a type's error is that of its first field that's refused" {
  expect reason<GainFirst>()
    == "GainFirst.gain has no bit width, since its ranges give both 4 and 5 bits"
  expect reason<LevelFirst>() == "LevelFirst.level has no bit width"
}

data TwoLows { bias: i8, enable: Bool } where bias >= 0, bias >= -8

test "two low limits can give two widths, though the type supplies the high one" {
  expect reason<TwoLows>()
    == "TwoLows.bias has no bit width, since its ranges give both 7 and 8 bits"
}

// Each of these has two widths too.
data TwoHidden { trim: i8 } where trim >= -8, trim >= 0, trim != 3
data TwoBeyond { level: u8 } where level <= 1023, level <= 4095

test "any other reason to refuse a field comes before its two widths" {
  expect reason<TwoHidden>().ends_with("since `trim != 3` isn't a plain range")
  expect reason<TwoBeyond>().ends_with("since its range has values that its type can't hold")
}

data Reading { level: i16, is_ready: Bool } where 0 <= level <= 65535
data Skew { trim: u16 } where -2048 <= trim <= 2047
data Overfull { level: u8 } where level <= 1023
data Stride { step: Size } where -8 <= step <= 7
data PastBothEnds { trim: i8 } where -1000 <= trim <= 1000

test "a range isn't cut down to what its field's type can hold" {
  expect refusal<Reading>()
    == "Reading.level has no bit width, since its range has values that its type can't hold. Give it a type that holds them all, such as `Int`."
  expect refusal<Skew>().starts_with("Skew.trim has no bit width, since its range has values")
  expect refusal<Overfull>()
    .starts_with("Overfull.level has no bit width, since its range has values")
  expect refusal<Stride>().starts_with("Stride.step has no bit width, since its range has values")
  expect refusal<PastBothEnds>()
    .starts_with("PastBothEnds.trim has no bit width, since its range has values")
}

data WholeType { a: u8, b: i8 } where -1 < a < 256, -128 <= b < 128
expect summary<WholeType>() == "a 0..=255 in 8, b -128..=127 in 8"

// A sized type supplies the limit that isn't stated, as long as every rule can be read.
data HalfStated { a: i8, b: i8, c: u8 } where a <= 7, b >= -8, c >= 1
expect summary<HalfStated>() == "a -128..=7 in 8, b -8..=127 in 8, c 1..=255 in 8"

data Constant { a: Int, b: u8 } where a == 0, b == 5
expect summary<Constant>() == "a 0..=0 in 1, b 5..=5 in 3"

type OnlyHigh8 = i8 where it <= 7, it is -8..=7
type OnlyLow8 = i8 where it >= -8, it is -8..=7
type OnlyHigh16 = i16 where it <= 7, it is -8..=7
type OnlyLow16 = i16 where it >= -8, it is -8..=7
type OnlyHigh32 = i32 where it <= 7, it is -8..=7
type OnlyLow32 = i32 where it >= -8, it is -8..=7

test "half a range doesn't give a signed field a width, under a rule that can't be read" {
  for message in [
    refusal<(Bool, OnlyHigh8)>(),
    refusal<(Bool, OnlyLow8)>(),
    refusal<(Bool, OnlyHigh16)>(),
    refusal<(Bool, OnlyLow16)>(),
    refusal<(Bool, OnlyHigh32)>(),
    refusal<(Bool, OnlyLow32)>(),
  ] {
    expect message.contains("1 has no bit width, since `it is -8..=7` isn't a plain range.")
  }
}

data Beside<T> { value: T, a: Bool, b: Bool } where a or b

test "no sized type is taken for its whole width, under a rule that can't be read" {
  for message in [
    refusal<Beside<u8>>(),
    refusal<Beside<u16>>(),
    refusal<Beside<u32>>(),
    refusal<Beside<u64>>(),
    refusal<Beside<i8>>(),
    refusal<Beside<i16>>(),
    refusal<Beside<i32>>(),
  ] {
    expect message.starts_with("Beside.value has no bit width, since `a or b` isn't a plain range.")
  }
}

type NamedByte = distinct u8
type NamedPattern = distinct ByPattern

test "a type keeps what's known of the type beneath it" {
  expect summary<(Bool, NamedByte)>() == "0 0..=1 in 1, 1 0..=255 in 8"
  expect refusal<(Bool, NamedPattern)>()
    .contains("1 has no bit width, since `it is 0..=7` isn't a plain range.")
}
