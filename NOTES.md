# Notes

## Rules that must always hold
1. Unpacking a frame that was built from a record gives me that record.
2. The chip gets the command, the address, and then my fields in declared order, most significant bit first.
3. After its command and address, a frame is as long as the sum of the field widths, rounded up to whole bytes, and its padding bits are zero.
4. If any value in my batch is outside its field's range, no frame is built, and every offending field is named with its value.
5. A width is never guessed. A type is refused if a numeric field lacks a width, or if two range rules disagree about one. Every type that's accepted has the range that its rules all allow, and the frames that this gives.
6. A reply never gives me a record that breaks its type's rules, and never crashes my program. The one exception is a panic inside one of my own rules, which is mine: the package doesn't catch it, and so needs no grant.
7. When a batch or a reply is refused for a rule of the record, I'm told a rule that's really broken, and every field's value just as I gave it or the chip sent it.
8. A change never alters a field that I didn't name. In its frame, each has the number that the batch last sent to that register, or if it sent none, the number in my reply. It never keeps a number from a write with another record type or command, nor one that a later write to its address, with its type or its command, may have replaced.
9. Every frame that a batch builds unpacks to a record that keeps all of its type's rules.
10. A number that I give is never replaced by a default, even if it's 0 or out of range.
11. Good numbers by name that leave out some defaults give the same frame as the record that leaves out those fields.

## Other rules
- The command byte and the address come on top of the fields' length.
- An address has any number of bytes.
- Padding follows the last field, in the low bits of the last byte. For a chip that wants it first, begin the record with a reserved field.
- Unchecked values enter a batch by name, as plain numbers, since a record can't hold one that's outside its range.
- In a write by name, a field that's left out gets the default that its record declares. Without one it has no value, even if 0 would suit it.
- A default that's used counts as if I had given its number by name, for every rule here. A Bool's is 0 or 1.
- A default that's out of range or forbidden is only a problem when it's used. Its type is still a good register.
- A name that matches no field is a problem, even if every field has a number or a default.
- A range that its field's type can't hold, as in `i16 where 0 <= it <= 65535`, is refused.
- A pattern on the record, such as `level is 0..=10`, isn't a field's range. Like the record's other rules, it's tried once every field is fine by itself. The first that's broken is named, and then every field with its number, in declared order. A Bool's number is 0 or 1.
- A panic inside one of the user's own rules is a panic of `unpack` or `write_values`, or for a change, of `build`, even if it's in one of Stet's functions that the rule calls.
- A panic in working out one of the user's own defaults is theirs too. It's a panic of `write_values`, when that default is used.
- Where several range rules apply to a field, its range is what they all allow, and its width comes from that. The type is refused if the lowest low limit and the highest high limit that they state take more bits. An end that no rule states comes from the field's type.
- A field is only refused for two widths if nothing else is wrong with it. A type's error is that of its first field that's refused.
- A range of a single value, such as `it == 0`, takes at least one bit.
- `Size` has no width by itself, like `Int`, though it has a limit of 2^56. So a rule may reach past the top of either, or the bottom of an `Int`. The field has the rule's width, and a value that the type can't hold is forbidden.
- A tuple can be a register. Errors call it `tuple`, and its fields are named by their positions.
- A refined or distinct type over a record, such as `Control where it.mode <= 3`, isn't a record itself, and is refused.
- A reply or a write whose values are bad names its out-of-range fields first.
- A type whose line for `Record` has a `skip` is refused, since that field wouldn't come back from its frame.
- Two writes may be to the same register if they have the same address, and the same record type, command or both. A type that merely has the same name is another type.
- A change keeps the fields that it doesn't name from the batch's latest earlier write that may be to its register, or else from its reply. With neither, each has no value, since a change never uses a default.
- If that write has another record type or another command, a change that keeps any field is refused, even with a reply, and even if that write had a problem. It's otherwise checked only for its own names and numbers and its reply's length, and those problems come first.
- A reply's command, address and padding are ignored, and so is its number for a field that the change names. Its other numbers only count as values of the batch, for rule 4, once they're kept.
- If a change has both an earlier write and a reply, each kept field in which they differ is a problem, in declared order.
- A change is checked as if its kept numbers had been given by name too. If one that's kept from a reply is out of range or forbidden, its problem begins `in the reply, `. A record's broken rule never does.
- A change's reply of the wrong length is always a problem. If the reply has the wrong length or disagrees, the change is otherwise checked only for its own names and numbers, and those problems come first. The record's rules aren't tried, even if it names every field.
- After a write with any problem, its register's contents are unknown until a write that gives every field has no problem. Meanwhile a change that keeps any field is checked only for its own names and numbers, and its reply's length. A reply doesn't make the contents known.
- A batch's time grows in proportion to its size, however many changes and addresses it has.
