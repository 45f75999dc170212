# register_frames
Builds SPI command frames from records, and unpacks replies back into them. You write a chip's register as a record, and each field's range gives its width in bits. The package only makes and reads bytes, so it works with any SPI driver.

Add it to your program with `stet add PATH/TO/THIS/FOLDER bench/register_frames`. Then:

```stet
import bench/register_frames { Register, build }

type Mode = Int where 0 <= it <= 7  // 3 bits
type Gain = Int where 0 <= it <= 31  // 5 bits

data Control { mode: Mode, gain: Gain, enable: Bool }

const control = Register<Control> { address: [0x20] }
const write: u8 = 0x02

fn main() {
  frames = build([control.write(write, Control { mode: 5, gain: 17, enable: true })])
  Console.print(frames[0].map(byte => Int(byte).hex(2)).join(" "))  // 02 20 b1 80

  found = control.unpack([0xff, 0xff, 0xb1, 0x80])
  Console.print("gain is {found.gain}")  // gain is 17

  // A Control can't hold a bad value, so numbers from a file or a sweep go in by name.
  _ = build([control.write_values(write, [("mode", 9), ("gain", 40), ("enable", 1)])]) catch bad {
    // write 0 (Control): mode = 9 is outside 0..=7; write 0 (Control): gain = 40 is outside 0..=31
    Console.print("{bad}")
  }
}
```

demo/main.stet is a longer program, which talks to a simulated board.

| Call | What it does |
|-|-|
| `Register<R> { address }` | Names a register whose contents are an R. The address is any number of bytes. |
| `register.write(command, record)` | Describes a write, for a batch. |
| `register.write_values(command, named)` | The same, from unchecked `(name, number)` pairs, one for each field. A field that has a default can be left out. A Bool's number is 0 or 1. |
| `register.change(command, named, reply)` | Describes a write of unchecked numbers for any of the fields, or none, which keeps the rest. The reply can be left out. |
| `build(writes)` | Returns a frame for each write. If any has a problem, it builds none, and fails with a `BadBatch` that lists the problems. A batch can mix registers. |
| `register.frame(command, record)` | Returns the frame for one record, and can't fail. |
| `register.read_request(command)` | Returns the command and the address, and then zeros for the chip to answer over. |
| `register.unpack(reply)` | Returns the record in a frame, or in a reply of the same length, ignoring the command, the address and the padding. It fails with a `BadReply` if the length is wrong or the values break the type's rules. |

## Leaving out defaults
A write by name can leave out any field that has a default, such as its reserved bits, just as a record can.

```stet
data Filter { reserved: Int = 0, cutoff: Int, bypass: Bool = true, bias: Int = -3 }
  where 0 <= reserved <= 3, 0 <= cutoff <= 31, -8 <= bias <= 7

const filter = Register<Filter> { address: [0x40] }

// This is the frame of `Filter { cutoff: 17 }`.
frames = build([filter.write_values(write, [("cutoff", 17)])])  // 02 40 23 d0
```

A default counts as if you had given its number by name, so it's checked when it's used, and only then. It never replaces a number that you give. A field without one still needs a number, and a name that matches no field is still a problem.

## Changing some fields
A change gets an ordinary frame, in which the fields that it doesn't name are kept. Here `spi.transfer` stands for your driver.

```stet
// Read the register, and keep the reply as bytes. It needn't unpack, so a bad field can be mended.
reply = spi.transfer(control.read_request(0x03))  // ff ff b1 7f: mode 5, gain 17, enable 0

// Change its gain.
frames = build([control.change(write, [("gain", 9)], reply)])  // 02 20 a9 00

// Or enable it, and then sweep its gain. Each change keeps what the one before it leaves.
var writes = [control.change(write, [("enable", 1)], reply)].list()
for gain in 0..=31 { writes.push(control.change(write, [("gain", gain)])) }
sweep = build(writes)  // 02 20 b1 80, 02 20 a0 80, 02 20 a1 80, ..., 02 20 bf 80
```

Kept numbers come from the batch's latest earlier write of any kind that may be to the same register, which means one to the same address with the same record type, command or both. If that write has another record type or another command, a change that keeps any field is refused, even with a reply. If there's no such write, they come from the reply, and with neither, each has no value. With a write and a reply, those have to agree on every kept field. A change never uses a default, since that could alter a field that you didn't name. A reply's command, address and padding are ignored, and so is its number for a field that you name.

- **Nothing is remembered between batches.** Once you've sent a batch, an older reply is out of date, so read the register again.
- **A batch can't tell apart twin chips,** since their registers have the same types and addresses. Give each chip its own batch.
- **A write with another record type and another command counts as being to another register.** If it's really to the same one, a change doesn't see it, and may undo it.
- **A change trusts any reply of the right length,** even all `ff` from a failed read, so long as the numbers that it keeps are allowed. Check that the read worked.
- **A change sends zeros for bits that the record doesn't declare.** Above, the reply's `7f` goes back as `00`. Give a field to any bits that the chip uses.

A change is checked as if you had given its kept numbers by name too, so the record's rules are tried on every frame. It can also have these problems:

| `Problem` | Its text |
|-|-|
| `:reply_out_of_range(field, value, low, high)` | `in the reply, rate = 0 is outside 1..=1000` |
| `:reply_forbidden(field, value)` | `in the reply, tap = 3 is forbidden by its type` |
| `:wrong_reply_size(expected, actual)` | `the reply has 3 bytes, not 4` |
| `:reply_disagrees(field, in_reply, write, left)` | `gain = 17 in the reply, but write 0 leaves 9` |
| `:other_record_type(write)` | `write 1 may be to the same register, but has another record type` |
| `:other_command(write)` | `write 1 may be to the same register, but has another command` |

With any of the last four, the change is otherwise checked only for its own names and numbers and its reply's length, and those problems come first. After a write with any problem, its register's contents are unknown until a write that gives every field has none. Meanwhile a change that keeps a field is checked only for its own names and numbers and its reply's length, so a sweep doesn't repeat one mistake.

## Frames and widths
A frame is the command byte, the address, and then the fields in declared order, most significant bit first. Zeros fill the last byte.

    command    address    mode gain    enable padding
    00000010   00100000   101  10001   1      0000000

A field takes the fewest bits that hold all of its range. The range can be on the field's type, or on the record, as in `data Trim { offset: Int, rate: Int } where -8 <= offset <= 7, 1 <= rate <= 1000`.

| Field | Bits |
|-|-|
| `Bool` | 1 |
| `Int where 0 <= it <= 31`, or `u8 where it < 32` | 5 |
| `Int where 1 <= it <= 1000` | 10. A value is sent as it is, and not as an offset from the lowest. |
| `Int where -8 <= it <= 7` | 4, in two's complement |
| `u8`, `u16`, `u32`, `u64`, `i8`, `i16` or `i32` | As its name says |
| A range that reaches past one of those types, as in `i16 where 0 <= it <= 65535`, or below 0 on a `Size` | The program isn't built, since the rule and the type give different widths. |
| Ranges that give two widths, as with `gain <= 10` on a record whose gain is a five-bit `Gain` | The program isn't built, since the tighter one would move every later field. |
| An `Int` or an `i128` that lacks either limit, a `Size` with no high limit, a float, or anything that's neither an integer nor a Bool | The program isn't built, and the error names the field. |

- **A field's ranges have to agree on its width.** Its range is what they all allow, on its record, its type and the types beneath. The lowest low limit and the highest high limit that they state mustn't take more bits than that. So `gain <= 20` is fine on a `Gain`. The size of a `u8` isn't a rule, and only supplies an end that no rule states.
- **To allow fewer values in the same bits, use a pattern.** If the data sheet gives a field five bits but allows only 0 to 10, write `where 0 <= it <= 31, it is 0..=10`. Rules that aren't plain ranges are enforced, but don't change a width.
- **Put such a rule on the field's type,** so that every value that breaks it is named. A record's own rules that aren't plain ranges are only tried once every field is fine by itself. The first that's broken is named, and then every field with its number, in declared order: ``the fields break the rule `low <= high` (low = 20, high = -3)``. A program can read those from the problem, which is `:broken_rule(rule, values)` with a `(name, number)` pair for each field.
- **Put commas between ranges.** `mode <= 7 and gain <= 31` can't be read as a range. A `u8` under such a rule is refused until it has a range of its own, so that it isn't taken for 8 bits by mistake.
- **Reserved bits** are a field like any other, which you can give a default of 0, and then leave out of a record or a write by name. To keep them clear, add `reserved is 0`, and not `reserved == 0`, which is a range of one bit.
- **A record that's declared with `type`** has to lend its fields, unless they're all `pub`, even if it never leaves its module: `Control is register_frames.Record { may read, build }`. Begin that line with `pub` if other modules use it as a register. A `data` record needs no such line.

## What's proved
The package reads your record type into a list of fields, each with a range, and then works on that list. The work on the list is proved for every register. Reading the type is proved for five sample records, and only tested for others, such as yours. A proof only rules out a panic where it says so below.

**Frames,** for any fields and values:
- A field's width is the fewest bits, at least one, that hold its range.
- A frame has the command, the address, and each value in its own bits, in order and most significant bit first. After the address, it's as long as the sum of the widths rounded up to whole bytes, and its padding is zero.
- Unpacking a frame gives the values that it was built from.
- `read_request` has the whole command and address, and then as many zero bytes as the fields take.

**Batches,** of any size:
- A batch without changes is built exactly when every value is in range and no write has another problem, such as a bad name. Each write then gets its frame. A refusal names every value that's out of range with its field, and each write's other problems, and nothing else.
- Changes in a batch don't affect the other writes' frames or problems, and any of those problems still stops the batch.
- A refusal always has a problem, and names each number that you gave a change that's out of range.
- A change's frame has the numbers that you gave it, and every field is in range.
- A field that a change keeps has its number from the batch's latest earlier frame to its address with its record type or its command, or else from the reply. That frame has both its record type and its command. If there are a frame and a reply, they agree, and if there's neither, the batch isn't built.

**Ranges,** for any rules:
- A field's range is just what its range rules all allow, in whatever order they come. Its type supplies a limit that they don't state, and never changes one that they do.
- A field has a width exactly when its range is known, isn't empty, fits its type's size and sign, and takes as many bits as the loosest limits that its rules state. It's known if both limits are stated, or if its type has a size, as `u8` does, and every rule is a plain range. For an unsigned type, the low limit of 0 counts as stated.
- Once a field has a width and its rules state both limits, more rules may have it refused, but never give it another width.

**The sample records,** which are in proved.stet, with any command, address and values:
- Three have every integer type between them, a Bool, and a refined and a distinct type. `frame` gives bits that were worked out by hand, unpacking them returns the record, and neither call panics. For one of them, a record also comes back from `write` and `build`.
- Clocks has rules that aren't ranges, on its fields' types and between its fields.
  - A reply is accepted exactly when it has the right size and its values keep every rule. `unpack` never panics.
  - A write by name is only built if every name is a field's and every rule is kept. Its frame then has the numbers that you gave. `write_values` never panics.
  - With all four names in one particular order, numbers that keep every rule are always accepted.
  - In such a write or in any reply, a rule between fields is only blamed when every field is fine by itself. It's then the only problem, and gives the first rule that's broken, and every field's name and number in declared order.
  - If a batch of one change with a reply is built, each field has the number that you gave it, or else the reply's.
  - If a batch of a record and then a change of its field low is built, you gave both the same command, and the change's frame has it.
- Filter has the ranges and defaults shown above.
  - A write by name is only built if every name is a field's and the cutoff is given. Each field then has the number that you gave it, or else its default. `write_values` never panics.
  - A good cutoff, alone or after a good bias, is always accepted, and gets the same frame as the record that gives just those.

## What's only tested
- Reading any other record type, with its defaults, and naming the rule of it that's broken. The tests include a record of 20 fields, and records and a type with 24 rules.
- Finding a field's rules, on its record, its type and the types beneath that, and knowing the size and sign of each type. So it's only tested that a type without a width stops the build, and so does one that skips a field or doesn't lend its fields.
- That a write by name is refused if it leaves out a field that has no default, other than Filter's cutoff, or if it repeats a name with the same number.
- The problems that a default can have, and that good numbers are accepted whichever defaults they leave out.
- That `build` doesn't panic on a change, or on a batch of several writes. A script builds a million changes over 50,000 addresses.
- That two writes count as having the same record type just when they do. The proofs compare a name that each write carries for its type, and don't check that name.
- That a good change is accepted, that it's sent and matched to earlier writes by the command and address that you gave, and that it keeps the rules that aren't ranges. A change's other problems are only tested too, as is when a register's contents are unknown. Random batches are compared with a plain version, and sent to simulated chips.
- Which problem is named for a bad name, a value that its type forbids or a reply's value that's out of range, the order of problems, and the wording of errors.

`frame` checks on every call that a record's numbers are in their ranges, and would panic if they weren't.

Stet doesn't build a record whose default breaks its field's own type. It can miss that if the default is computed from a type parameter, and then using that default is a panic of `write_values`. So is any other panic in working out one of your defaults, since the package doesn't catch those.

**Your own rules can panic.** They run on whatever is in a reply or given to `write_values` or `change`. Most conditions that can't be worked out, such as `a / b < 2` when b is 0, just count as broken. But a rule can panic in arithmetic on an `i128`, as in `i128(a) * i128(b) <= 1000`, in a function that it calls, whether that's yours or Stet's, as in `a.pow(b) <= 1000`, or in a closure, an `every` or an `any`. That's a panic of `unpack` or `write_values`, or for a change, of `build`. Write `must not panic` at the top of a program that unpacks the register, and `stet prove` will point out such a rule. It reports any call of `build` or `frame` too, whatever your rules are.
