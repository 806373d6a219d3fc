# Notes

## Open questions
- **When are the ground contacts?** SPEC.md's inputs don't include them. So each load is filled as far as it safely can be, and the build prints the ticks that it covers. Nothing checks that there's a contact in time to send the next one.
- **May the satellite run two commands at one tick?** Assumed yes, one after the other. The activity that started first goes first, then the one that's listed first, and a sequence's steps keep their order.
- **What state does the week start in?** Assumed the safe state, since last week's last load ended there.
- **Do commands take time?** Assumed not: a state changes at its command's tick. To cover a slow move, end its sequence with a later command.
- **Should `check` pass part of a build?** Assumed yes, so that a load can be checked alone before it's sent. Without `--activities`, missing loads at the start or the end only show as "1 of 2 loads checked", and the exit code is 0.

## Rules that must always hold
1. Every load leaves the equipment in its safe state, so nothing is left on if the next one never arrives.
2. The loads run exactly the commands that I asked for, with my arguments, at my ticks. None is lost, added or moved.
3. An argument outside its allowed range stops the build. It's never clamped or cut to fit.
4. No load needs more sequence slots, call slots or bytes than the satellite has.
5. No activity is cut in two, and each load has finished before the next one starts.
6. The check never passes a load that's damaged, unsafe, too large or made for other commands.
7. A build gives me all of its loads or none, and never mixes them with older ones.

## Other rules
- A load may end only where every earlier activity has finished, the equipment is safe, and the next activity is at a later tick. An activity lasts from its call's tick to its last step.
- If the activities between two such places don't fit in one load, the build stops. It never adds commands to make things safe, and never unrolls a sequence to save a slot.
- The build also stops if the week ends unsafe, if a command's `needs` isn't met, or if there are no activities.
- Lines end with LF or CR LF. A character that only some editors show as a line break, such as a lone CR or U+2028, is refused in the middle of a line, even in a comment.
- Only the first mistake is reported. A mistake in a sequence counts even if nothing calls it.
- A sequence can't call another, its steps are listed in order of time, and it has to use each of its parameters.
- A parameter that fills several arguments has to suit them all. If they have choices, they need the same list.
- An activity that's listed twice runs twice.
- Arguments are signed 64-bit numbers, ticks run from 0 to 2^63 - 1, and opcodes have 16 bits. Ticks are decimal, and other numbers may also be written as 0x1F, with no sign.
- An option that's given twice is refused.
- The same inputs always give the same bytes.
- The folder that holds `--out` has to exist. An empty `--out` is replaced by a new folder, so it can't be `.` or a link.
