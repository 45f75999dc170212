# register_frames
This package builds SPI command frames from records, and unpacks replies back into them. You write a chip's register as a record, and each field's range gives its width in bits. A batch of writes is checked as a whole, so a bad value stops it before any frame is built. The package only makes and reads bytes, so it works with any SPI driver.

## Writing and reading a register
Add the package to your program with `stet add PATH/TO/THIS/FOLDER bench/register_frames`. Put this in src/main.stet, and run it with `stet run src/main.stet`.

```stet
import bench/register_frames { Register, build }

type Mode = Int where 0 <= it <= 7   // 3 bits
type Gain = Int where 0 <= it <= 31  // 5 bits

data Control { mode: Mode, gain: Gain, enable: Bool }

const control = Register<Control> { address: [0x20] }
const write: u8 = 0x02

fn main() {
  frames = build([control.write(write, Control { mode: 5, gain: 17, enable: true })])
  Console.print(frames[0].map(byte => Int(byte).hex(2)).join(" "))

  found = control.unpack([0xff, 0xff, 0xb1, 0x80])
  Console.print("gain is {found.gain}")

  // A Control can't hold a bad value, so numbers from a file or a sweep go in by name.
  _ = build([control.write_values(write, [("mode", 9), ("gain", 40), ("enable", 1)])]) catch bad {
    Console.print("{bad}")
  }
}
```

It prints:

```text
02 20 b1 80
gain is 17
write 0 (Control): mode = 9 is outside 0..=7; write 0 (Control): gain = 40 is outside 0..=31
```

A frame is the command byte, the address, and then the fields in declared order, most significant bit first. Zeros fill the last byte.

    command    address    mode gain    enable padding
    00000010   00100000   101  10001   1      0000000

| Call | What it does |
|-|-|
| `Register<R> { address }` | Names a register whose contents are an R. The address is any number of bytes. |
| `register.write(command, record)` | Describes a write, for a batch. |
| `register.write_values(command, named)` | Describes a write of unchecked `(name, number)` pairs. A field that you leave out gets its record's default, and is a problem if it has none. A Bool's number is 0 or 1. |
| `register.change(command, named, reply)` | Describes a write of some fields, which keeps the rest. The reply can be left out. |
| `build(writes)` | Returns a frame for each write, to any mix of registers. If any has a problem, it builds none, and fails with a `BadBatch` that lists the problems. |
| `register.frame(command, record)` | Returns the frame for one record, and can't fail. |
| `register.read_request(command)` | Returns the command and the address, and then zeros for the chip to answer over. |
| `register.unpack(reply)` | Returns the record in a frame or a reply, ignoring the command, the address and the padding. It fails with a `BadReply` if the length is wrong or the values break the type's rules. |

problem.stet lists every `Problem` with its text. demo/main.stet is a longer program, which talks to a simulated board.

## How a field gets its width
A field takes the fewest bits that hold its range, and at least one. The range can be on the field's type, or on the record, as in `data Trim { offset: Int, rate: Int } where -8 <= offset <= 7, 1 <= rate <= 1000`.

| Field | Bits |
|-|-|
| `Bool` | 1 |
| `Int where 0 <= it <= 31`, or `u8 where it < 32` | 5 |
| `Int where 1 <= it <= 1000` | 10, since a value is sent as it is, and not as an offset from the lowest |
| `Int where -8 <= it <= 7` | 4, in two's complement |
| `u8`, `u16`, `u32`, `u64`, `i8`, `i16` or `i32` | As its name says |

If a field has no width, your program isn't built, and the error names the field. That happens to an `Int` or an `i128` that lacks either limit, a `Size` with no high limit, and anything that's neither an integer nor a Bool. It also happens if a range reaches past one of the sized types above, as in `i16 where 0 <= it <= 65535`, or below 0 on a `Size`.

- **A field's ranges have to agree on its width.** Its range is what they all allow, on its record, its type and the types beneath. The loosest limits that they state mustn't take more bits than that. So `gain <= 20` is fine on a `Gain`, but `gain <= 10` is refused, since it would move every later field.
- **To allow fewer values in the same bits, use a pattern,** as in `where 0 <= it <= 31, it is 0..=10`. Rules that aren't plain ranges are enforced, but don't change a width.
- **Put such a pattern on the field's type,** so that every value that breaks it is named. On a record, only the first rule that's broken is named.
- **Put commas between ranges.** `mode <= 7 and gain <= 31` can't be read as a range, so it narrows neither field. A `u8` under such a rule is refused until it has a range of its own.
- **Give reserved bits a field** with a default of 0, which you can then leave out. To keep them clear, add `reserved is 0`, and not `reserved == 0`, which is a range of one bit.
- **A record that's declared with `type` has to lend its fields,** unless they're all `pub`. Write `Control is register_frames.Record { may read, build }`, and begin that with `pub` if other modules use it as a register. A `data` record needs no such line.

## Rules between fields
A record's other rules are tried once every field is fine by itself. The first that's broken is named, and then every field with its number in declared order, as in ``the fields break the rule `low <= high` (low = 20, high = -3)``.

**A sum of `u8` fields can overflow, and the rule then counts as broken.** So `(a + b) & 0xff == sum` refuses 200, 100 and 44, though that checksum is right. Add the fields as `Int`s:

```stet
data Packet { a: u8, b: u8, sum: u8 }
  where a <= 255, b <= 255, sum <= 255, (Int(a) + Int(b)) & 0xff == sum
```

**Your own rules can panic.** They run on whatever is in a reply or given by name. Most conditions that can't be worked out, such as `a / b < 2` when b is 0, just count as broken. But a rule can panic in arithmetic on an `i128`, in any function that it calls, as in `a.pow(b) <= 1000`, or in a closure, an `every` or an `any`. That's a panic of `unpack` or `write_values`, or for a change, of `build`. Write `must not panic` at the top of a program that unpacks the register, and `stet prove` will point out such a rule. It reports any call of `build` or `frame` too, whatever your rules are.

**So can your defaults,** when `write_values` uses one. For example, Stet can miss that a default breaks its field's type if it's computed from a type parameter.

## Changing some fields
A change gets an ordinary frame, in which the fields that it doesn't name are kept. Here `spi.transfer` stands for your driver.

```stet
// Keep the reply as bytes. It needn't unpack, so a bad field can be mended.
reply = spi.transfer(control.read_request(0x03))  // ff ff b1 7f: mode 5, gain 17, enable 0
frames = build([control.change(write, [("gain", 9)], reply)])  // 02 20 a9 00

// Or enable it, and then sweep its gain. Each change keeps what the one before it leaves.
var writes = [control.change(write, [("enable", 1)], reply)].list()
for gain in 0..=31 { writes.push(control.change(write, [("gain", gain)])) }
sweep = build(writes)  // 02 20 b1 80, 02 20 a0 80, 02 20 a1 80, ..., 02 20 bf 80
```

A reply of the wrong length is always a problem. A change that keeps any field looks for the batch's latest earlier write that may be to the same register, which is one to its address with its record type, its command or both.
1. If that write has another record type or another command, the change is refused, even with a reply.
2. If that write has a problem, the register's contents are unknown until a write that gives every field has none. The change doesn't report that problem again.
3. Otherwise the kept numbers come from that write, and any reply has to agree with each of them.
4. If there's no such write, they come from the reply. With neither, each has no value, since a change never uses a default.

The change is then checked as if you had given its kept numbers by name too. Take care with these limits:
- **Nothing is remembered between batches.** Once you've sent a batch, an older reply is out of date, so read the register again.
- **A batch can't tell apart twin chips,** since their registers have the same types and addresses. Give each chip its own batch.
- **A write with another record type and another command counts as being to another register.** If it's really to the same one, a change doesn't see it, and may undo it.
- **A change trusts any reply of the right length,** even all `ff` from a failed read, so long as the numbers that it keeps are allowed. Check that the read worked.
- **A change sends zeros for bits that the record doesn't declare.** Above, the reply's `7f` goes back as `00`. Give a field to any bits that the chip uses.

## What's proved
The package reads your record type into a list of fields and their rules, and each of your writes into numbers for those fields. From there on, these are proved for every register:
- A field's width is the fewest bits that hold its range, and a field whose ranges give two widths is refused.
- A frame has the layout shown above, with the right length and zero padding. Unpacking it gives the numbers that it was built from.
- If a write gives a number that's out of range, no frame is built, and each such number is named with its field. A batch with no changes and no problems gets all its frames.
- A change's frame has the change's own numbers. Each field that it keeps has the number from the earlier write or the reply, as described above.

The proofs about reading a type and its writes cover only the five records in samples/, whose claims say how far they go. Three have every kind of field between them, one has rules that aren't ranges, and one has defaults.

No proof rules out a panic, unless its claim says so. `frame` checks on every call that a record's numbers are in range.

## What's only tested
- Reading your own record type and its writes is only tested. That includes finding its fields, rules and defaults, stopping the build when a field has no width, and telling one record type from another.
- So is the rest of a change: that `change` passes on just what you gave it, that a good one is accepted, and that it keeps the rules that aren't ranges.
- So are the other problems, such as a field that's left out or repeated, the order and wording of errors, and that `build` doesn't panic.

The tests compare random batches with a plain version, and build a batch of a million changes.
