# Notes

## Rules that must always hold
1. Every load leaves the equipment in its safe state, so nothing is left on if the next one never arrives.
2. The loads run exactly the commands that I asked for, with my arguments, at my ticks. None is lost, added or moved. With `--until`, those are the commands up to my tick and none after it, and every activity that isn't in the loads is counted as left out.
3. An argument outside its allowed range stops the build. It's never clamped or cut to fit.
4. No load needs more sequence slots, call slots or bytes than the satellite has.
5. A build never cuts an activity in two, and each load has finished before the next one starts.
6. The check never passes a load that's damaged, unsafe, too large or made for other commands. Only a whole build is called "exactly those requested".
7. A build gives me all of its loads or none, never mixes them with older ones, and never changes who may use my folder.
8. Given contacts, no load is built or passed unless it can be sent whole in one contact, after the load before has finished and before its own first tick. With `--send-after`, no sending or backup uses that tick or an earlier one.
9. Contacts only change where the week is split. If any safe split can be sent, my week is built, in the fewest loads.

## Other rules
These are the rules that neither SPEC.md nor README.md gives.

### Reading the inputs
- Lines end with LF or CR LF. A character that only some editors show as a line break, such as a lone CR or U+2028, is refused in the middle of a line, even in a comment.
- Arguments are signed 64-bit numbers, ticks run from 0 to 2^63 - 1, and opcodes have 16 bits. Ticks are decimal, and other numbers may also be written as 0x1F, with no sign.
- A sequence can't call another, its steps are listed in order of time, and it has to use each of its parameters. A mistake in it counts even if nothing calls it.
- A parameter that fills several arguments with choices needs them all to have the same list.
- An activity that would end after the last possible tick is a malformed line, so it's refused even if `--until` leaves it out.
- A week with no activities is refused.
- A line that's listed twice counts twice: an activity runs twice, and a contact is its own backup.
- An option that's given twice is refused.

### Time
- The satellite may run two commands at one tick, one after the other. The activity that started first goes first, then the one that's listed first, and a sequence's steps keep their order.
- Commands take no time: a state changes at its command's tick. To cover a slow move, end its sequence with a later command.
- An activity lasts from its call's tick to its last step. So a load's first tick is that of its first call, even if that sequence's first command comes later.

### Splitting and saving
- A load may end only where every earlier activity has finished, the equipment is safe, and the next activity is at a later tick.
- If the activities between two such places don't fit in one load, the build stops. It never adds commands to make things safe, and never unrolls a sequence to save a slot.
- The same inputs always give the same bytes.
- The folder that holds `--out` has to exist.
- An empty `--out` is replaced in one step by a folder with the same rights, so a shell that's already in it has to enter it again. Its times and its other extended attributes aren't kept.

### Which refusal is given
- Only the first mistake is reported.
- Every file is read first, with the contacts last. Then `--until` is applied, and only then is the week or a load judged. So `check` prints no timeline if the contacts have a mistake, or if the tick is inside an activity or before them all.
- If several activities run across the `--until` tick, the one that starts first is named.
- If some activities are left out, an unsafe end is blamed on the `--until` tick even if they wouldn't have made it safe.
- A week that's refused without contacts gets the same refusal with a valid contacts file, even if an earlier activity has no contact.
- The activity that "no contact can carry" is the first after the longest start of the week that can be split and sent. That start ends where a load may end.
- With `--activities`, part of a build is refused for being one only if nothing else is wrong. So a part that lacks some of the requested commands is told which is the first.
- Without `--activities`, part of a build passes `check`: missing loads at the start or the end only show as "1 of 2 loads checked", and the exit code is 0.
