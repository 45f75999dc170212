# Notes

## Open questions about the spec
- **Does a frame's length count the command and the address?** The spec puts them in the frame, and also says that a frame is as long as its fields. Here they come on top: one command byte, the address, and then the sum of the field widths rounded up to whole bytes.
- **How wide is an address?** The spec doesn't say, so it's given as bytes, as many as the chip takes.
- **Where does the padding go?** Here it follows the last field, in the low bits of the last byte. For a chip that wants it first, begin the record with a reserved field.
- **How does a value outside its range get into a batch?** A record can't hold one, since its own range rule forbids it. So a write can also be made from names and plain numbers, and those are what a batch refuses.
- **What if a range rule allows more than its field's type can hold,** as in `i16 where 0 <= it <= 65535`? The rule and the type give different widths, so here the type is refused. The alternative is to take the rule's width, and refuse only the values that don't fit.
- **What if a type's rule panics on a reply?** It can inside any function that it calls, even one of Stet's such as `pow`, and inside a closure, an `every` or an `any`. Then `unpack` panics, despite rule 6, and so does `write_values` on such numbers. README.md says how a user can rule that out. The alternative is to run the rules in a task of their own, for which every program would have to grant the package tasks.

## Rules that must always hold
1. Unpacking a frame that was built from a record gives me that record.
2. The chip gets the command, the address, and then my fields in declared order, most significant bit first.
3. After its command and address, a frame is as long as the sum of the field widths, rounded up to whole bytes, and its padding bits are zero.
4. If any value in my batch is outside its field's range, no frame is built, and every offending field is named with its value.
5. A type with a numeric field that lacks a width is refused. A width is never guessed.
6. A reply never gives me a record that breaks its type's rules, and never crashes my program.
7. When a batch or a reply is refused for a rule of the record, I'm told a rule that's really broken, and every field's value just as I gave it or the chip sent it.

## Other rules
- A pattern on the record, such as `level is 0..=10`, isn't a field's range. Like the record's other rules, it's tried once every field is fine by itself. The first that's broken is named, and then every field with its number, in declared order. A Bool's number is 0 or 1.
- Where several range rules apply to a field, its range is what they all allow, and its width comes from that.
- A range of a single value, such as `it == 0`, takes at least one bit.
- `Size` has no width by itself, like `Int`, though it has a limit of 2^56. So a rule may reach past the top of either, or the bottom of an `Int`. The field has the rule's width, and a value that the type can't hold is forbidden.
- A tuple can be a register. Errors call it `tuple`, and its fields are named by their positions.
- A refined or distinct type over a record, such as `Control where it.mode <= 3`, isn't a record itself, and is refused.
- A reply or a write whose values are bad names its out-of-range fields first.
- A type whose line for `Record` has a `skip` is refused, since that field wouldn't come back from its frame.
