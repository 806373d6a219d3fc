# The load file

A u32 is big-endian. A varint is unsigned LEB128: seven bits to a byte, lowest first, with the top bit set in all but the last.

| Part | Type | Holds |
|-|-|-|
| Header | 4 bytes | `SAT1` |
| | u32 | The dictionary's fingerprint |
| | u32 | The build's id, which all of its loads share |
| | u32, u32 | This load's number, from 1, and how many loads the build has |
| Packed arguments | varint | How many bytes of them follow |
| Sequence table | varint | How many sequences follow. They take slots 0, 1, 2… |
| Timed calls | varint | How many calls follow, at least one |
| Trailer | u32 | The CRC-32 (as in gzip) of everything before it |

**A sequence** is its number of steps, at least one, and then the steps. A step is the ticks since the step before (or since the call), the opcode, and a tag for each of the command's arguments. Tag 0 is a constant. Any other tag names a parameter, and the parameters are ordered by their first use. All of these are varints.

**A call** is two varints: the ticks since the call before (or since tick 0), and then either 2 × opcode for a single command, or 2 × slot + 1 for a sequence.

**The packed arguments** are one run of bits, highest first, padded with zeros to a whole byte. The table's constants come first, in order, and then each call's values. A value is stored as its distance from the low end of its range, in the fewest bits that hold the whole range. So `-30..30` takes six bits, and `5..5` takes none. Choices count from 0. A parameter's range is the overlap of the ranges of the arguments that it fills.

**Order.** Commands run in order of their ticks. At one tick they run in the order of their calls, and then of their steps.

**The fingerprint** is the CRC-32 of one line for each command, in order of opcode, such as `35 EXPOSE ms:1..5000: filter:0..1:red,green` and a newline. It covers what gives the bytes their meaning. It leaves out limits, states, `needs` and `sets`, so that old loads can be checked against new rules.
