# Reviews

## 2027-01-07, at 727eca5
I found no bug in the code. One sentence of README.md was wrong, and its list of what's proved said too much in three places. The next commit corrects those.

### What I tried
All of it was from programs that import the package.
- 152,000 random batches over 475 random record types, against a model written in Python for this review. They mixed records, writes by name, defaults, changes, replies and bad input. Every frame, every unpacked reply and every error's text matched.
- About 80 odd declarations: reversed and joined ranges, named and computed limits, ranges of more than 64 bits, claims, generic and empty records, boxed fields, and field types that are private to another module or package.
- Record types of the same name in other modules and packages, and tuples and generic records that differ in one argument. A change never mixed them up.
- A million writes and changes, with one address or 500,000, of up to 132 bytes: about 2 s, and ten times what 100,000 take. Also a record of 512 flags, and a name that's given 500,000 times.
- `stet prove` in users' programs, with records of up to 256 fields.

### What README.md had wrong
- It said that a plain condition that can't be worked out just counts as broken. That isn't so of arithmetic on an `i128`. With `data R { a: u64, b: u64 } where a < 1 << 64, b < 1 << 64, i128(a) * i128(b) <= 1000000`, a reply of all `ff` makes `unpack` panic, and so does `build` for a change with that reply. So does `i128(b) << a <= 1000` when a is 255. NOTES.md's rule 6 allows this, and `must not panic` finds it.
- In a copy of the package, `stet prove` passed with each of these slips, so README.md no longer calls them ruled out:
  - A record's first field gets 0 when it's left out and has no default.
  - A change is sent with the wrong command, or writes with different commands count as being to different registers.
  - `build` panics on more than 1,000 writes.

### For the owner to decide
README.md or NOTES.md names each of these, and each could hurt a user. The first three give a wrong frame with no warning.
1. **A chip that picks its register by the command byte.** With `data R { a: u8, b: u8 }` and an empty address, a batch writes (1, 2) with command `10`, writes (3, 4) with `11`, and changes b to 9 with `10`. The change is `10 03 09`, so register `10` gets the other one's a. Twin chips in one batch are the same case.
2. **Two record types for one register.** A batch writes that R as (1, 2), writes `0x0304` to the same address as a record of one `u16`, and changes R's b to 9. The change sends `01 09`, which puts a back to 1.
3. **A range that can't be read, over a type that has one.** With `type Byte = Int where 0 <= it <= 255`, `data R { a: Byte, b: Byte } where a <= 7 and b <= 31` packs (1, 1) as `01 01`, where a comma in place of the `and` gives 3 bits and 5. So does a limit that a function computes. With `u8` fields it's refused.
4. **A rule that panics ends the program on a bad reply,** such as all `ff` from a chip that's unplugged. That's so with `a.pow(b) <= 1000`, and with the `i128` rules above.
5. **A bad default that's computed from a type parameter panics.** With `type T = Int where 0 <= it <= 7` and `data G<n> { a: u8, b: u8, c: T = n + 1 }`, a write by name to a `G<7>` that leaves out c panics in `write_values`. By the ticket it would be refused with `c = 8 is outside 0..=7`.
6. **A change with neither a reply nor an earlier write uses no default,** so it's refused with `reserved has no value`, though the ticket says "wherever". That's the open question in NOTES.md. Refusing is the safer answer.
7. **Only the first pattern on a record is blamed.** Under `a is 0..=10, b is 0..=10`, the numbers 20 and 30 are refused for a's rule alone, though both are listed. If b is 40, and so outside its range of 0 to 31, a isn't mentioned.

## 2027-01-07, at 204e22d
I found no bug. I looked where the review above didn't, and didn't check README.md's list of what's proved again.

### What I tried
- About 100 declarations: a `where` on the field itself, fields named `it`, `size` or `_reserved`, rules with messages or comments, limits from a type parameter, and fields that are variants, arrays, Durations or Decimals. Each got the width that README.md gives, or stopped the build.
- Over 20 rules with sums, shifts, slices and conversions, on all 65,536 replies each.
- A user's library built for JavaScript, Wasm and Python, with fields of every width up to 128 bits, or 127 if unsigned. In each, 20,000 random batches and replies matched answers that were packed in Python.
- `stet release` of the package and of a user's program, and `stet prove --thorough` of 20 programs that use different calls, one of them with 40 register types. A user can't prove `never panics` of `unpack` if a rule can panic.
- A batch that's built in a constant, built twice, or built from eight tasks. A reply's buffer, a name and an address that are reused after `change`. Addresses that differ only in length or in leading zeros, and names that are empty or differ in case or spaces.
- A million bad writes are refused in about 1 s and 1.3 GB. 100,000 changes to a record of 64 flags take 1.6 s and 650 MB. Both are about ten times what a tenth as many take.

### For the owner to decide
README.md or NOTES.md allows each of these too. The first three give a wrong frame with no warning. Frames are to address `20`, and Control is README.md's.

8. **A second, tighter range moves every later field.** With `data R { reserved: Int = 0, cutoff: Int } where 0 <= reserved <= 7, 0 <= cutoff <= 31`, cutoff 17 is sent as `02 20 11`. Add `reserved == 0`, to keep the reserved bits clear, and it's `02 20 44`, since they shrink from three to one. `reserved is 0` keeps all three. Likewise, `where gain <= 10` on a record takes a bit from a five-bit `Gain`.
9. **A change trusts any reply of the right length.** Changing Control's gain to 9 with the reply `ff ff ff ff`, from a read that failed, sends `02 20 e9 80`, which sets mode 7 and enables the chip. With Filter's frame `02 40 23 d0` as the reply, it sends `02 20 29 80`.
10. **A change clears the bits that the record doesn't declare.** README.md's own example reads `b1 7f` and sends `a9 00`. If the chip uses those last seven bits, they're lost, unless they're declared as a reserved field.
11. **A good reply can be blamed for a rule that overflows.** With three `u8` fields, each `<= 255`, and the checksum `(a + b) & 0xff == sum`, `unpack` refuses ``the fields break the rule `(a + b) & 0xff == sum` (a = 200, b = 100, sum = 44)``, though 300 & 255 is 44. The sum doesn't fit a `u8`, so the rule counts as broken, and neither the message nor `stet prove` says why. Stet refuses that record when it's written by hand too.
