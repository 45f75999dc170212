# Notes

## Rules that must always hold
1. Unpacking a frame that was built from a record gives me that record.
2. The chip gets the command, the address, and then my fields in declared order, most significant bit first.
3. After its command and address, a frame is as long as the sum of the field widths, rounded up to whole bytes, and its padding bits are zero.
4. If any value in my batch is outside its field's range, no frame is built, and every offending field is named with its value.
5. A width is never guessed. A type is refused if a numeric field lacks a width, or if two range rules disagree about one. Every type that's accepted has the range that its rules all allow, and the frames that this gives.
6. A reply never gives me a record that breaks its type's rules, and never crashes my program. The one exception is a panic inside one of my own rules, which is mine: the package doesn't catch it, and so needs no grant.
7. When a batch or a reply is refused for a rule of the record, I'm told a rule that's really broken, and every field's value just as I gave it or the chip sent it.
8. A change never alters a field that I didn't name. In its frame, each has the number that the batch last sent to that register, or if it sent none, the number in my reply. It never keeps a number from a write with another record type or command, nor one that a later write to its address, with its type or its command, may have replaced.
9. Every frame that a batch builds unpacks to a record that keeps all of its type's rules.
10. A number that I give is never replaced by a default, even if it's 0 or out of range.
11. Good numbers by name that leave out some defaults give the same frame as the record that leaves out those fields.

## Other rules
README.md and SPEC.md give the rest.

### Types
- Padding always follows the last field. For a chip that wants it first, begin the record with a reserved field.
- The size of a type such as `u8` isn't a range rule. It only supplies an end that no rule states.
- `Size` has a limit of 2^56, which gives it no width. So a rule may reach past the top of a `Size` or an `Int`, or the bottom of an `Int`. The field has the rule's width, and a value that the type can't hold is forbidden.
- A field is only refused for two widths if nothing else is wrong with it. A type's error is that of its first field that's refused.
- A tuple can be a register. Errors call it `tuple`, and its fields are named by their positions.
- A refined or distinct type over a record, such as `Control where it.mode <= 3`, isn't a record itself, and is refused.
- A type whose line for `Record` has a `skip` is refused, since that field wouldn't come back from its frame.

### Writes and replies
- A default that's used counts as if I had given its number by name, for every rule. One that's out of range or forbidden is only a problem then, and its type is still a good register.
- A name that matches no field is a problem, even if every field has a number or a default.
- A reply or a write whose values are bad names its out-of-range fields first.
- A batch's time grows in proportion to its size, however many changes and addresses it has.

### Changes
- A change may name no fields, or all of them.
- A record type that merely has the same name as another is a different type.
- A change ignores its reply's command, address and padding, and its number for a field that the change names. The reply's other numbers only count as values of the batch, for rule 4, once they're kept.
- If a number that's kept from a reply is out of range or forbidden, its problem begins `in the reply, `. A record's broken rule never does.
- If a change has both an earlier write and a reply, each kept field in which they differ is a problem, in declared order.
- An earlier write's other record type or command is a problem even if that write had a problem too.
- If a change is refused for that, or for a reply that disagrees or has the wrong length, it's otherwise checked only for its own names and numbers and its reply's length, and those problems come first. The record's rules aren't tried, even if it names every field.
- While a register's contents are unknown, a change that keeps any field is checked only for its own names and numbers, and its reply's length. A reply doesn't make the contents known.
