# Reviews

## 2027-01-07, at 727eca5
I found no bug in the code. One sentence of README.md was wrong, and its list of what's proved said too much in three places. The next commit corrects those.

### What I tried
All of it was from programs that import the package.
- 152,000 random batches over 475 random record types, against a model written in Python for this review. They mixed records, writes by name, defaults, changes, replies and bad input. Every frame, every unpacked reply and every error's text matched.
- About 80 odd declarations: reversed and joined ranges, named and computed limits, ranges of more than 64 bits, claims, generic and empty records, boxed fields, and field types that are private to another module or package.
- Record types of the same name in other modules and packages, and tuples and generic records that differ in one argument. A change never mixed them up.
- A million writes and changes, with one address or 500,000, of up to 132 bytes: about 2 s, and ten times what 100,000 take. Also a record of 512 flags, and a name that's given 500,000 times.
- `stet prove` in users' programs, with records of up to 256 fields.

### What README.md had wrong
- It said that a plain condition that can't be worked out just counts as broken. That isn't so of arithmetic on an `i128`. With `data R { a: u64, b: u64 } where a < 1 << 64, b < 1 << 64, i128(a) * i128(b) <= 1000000`, a reply of all `ff` makes `unpack` panic, and so does `build` for a change with that reply. So does `i128(b) << a <= 1000` when a is 255. NOTES.md's rule 6 allows this, and `must not panic` finds it.
- In a copy of the package, `stet prove` passed with each of these slips, so README.md no longer calls them ruled out:
  - A record's first field gets 0 when it's left out and has no default.
  - A change is sent with the wrong command, or writes with different commands count as being to different registers.
  - `build` panics on more than 1,000 writes.

### For the owner to decide
README.md or NOTES.md names each of these, and each could hurt a user. The first three give a wrong frame with no warning.
1. **A chip that picks its register by the command byte.** With `data R { a: u8, b: u8 }` and an empty address, a batch writes (1, 2) with command `10`, writes (3, 4) with `11`, and changes b to 9 with `10`. The change is `10 03 09`, so register `10` gets the other one's a. Twin chips in one batch are the same case.
2. **Two record types for one register.** A batch writes that R as (1, 2), writes `0x0304` to the same address as a record of one `u16`, and changes R's b to 9. The change sends `01 09`, which puts a back to 1.
3. **A range that can't be read, over a type that has one.** With `type Byte = Int where 0 <= it <= 255`, `data R { a: Byte, b: Byte } where a <= 7 and b <= 31` packs (1, 1) as `01 01`, where a comma in place of the `and` gives 3 bits and 5. So does a limit that a function computes. With `u8` fields it's refused.
4. **A rule that panics ends the program on a bad reply,** such as all `ff` from a chip that's unplugged. That's so with `a.pow(b) <= 1000`, and with the `i128` rules above.
5. **A bad default that's computed from a type parameter panics.** With `type T = Int where 0 <= it <= 7` and `data G<n> { a: u8, b: u8, c: T = n + 1 }`, a write by name to a `G<7>` that leaves out c panics in `write_values`. By the ticket it would be refused with `c = 8 is outside 0..=7`.
6. **A change with neither a reply nor an earlier write uses no default,** so it's refused with `reserved has no value`, though the ticket says "wherever". That's the open question in NOTES.md. Refusing is the safer answer.
7. **Only the first pattern on a record is blamed.** Under `a is 0..=10, b is 0..=10`, the numbers 20 and 30 are refused for a's rule alone, though both are listed. If b is 40, and so outside its range of 0 to 31, a isn't mentioned.
