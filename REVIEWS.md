# Reviews

## 2027-01-07, at e4a9c4a
**No bug found.**

### Tried
- 20,000 random missions against a model and an encoder written for this review, with and without `--contacts` and `--until`. They had tied and unsorted ticks, ticks near 2^63, arguments of 0 to 64 bits, shared parameters, and over 64 sequences in a load. About half built. The bytes, splits, sending, timelines and counts left out all agreed, and so did the reason for each refusal.
- 8,000 altered loads with a corrected checksum, none of which caused a panic. Loads that were cut short, joined, repeated or from two builds were refused.
- `--until` at and beside an activity's end, at 0 and the last tick, given twice, and written in odd ways.
- Inputs from links and pipes, a week replaced during a build, and a timeline fed back in as activities. `--out` as a link, a file, a full folder and a folder inside another build.
- Two builds at once, and a build that's killed, 20 times each. There was always one whole build or none.
- Size: 1,000,000 activities with 1,000 contacts built in 4 s and 1 GB. 50,000 loads, or 10,000 sequences, took under 2 s. The slowest were unlikely inputs: all 65,536 commands (9 s), and 100,000 contacts with 100,000 activities (20 s).

### For the owner to decide
Each of these was seen, and could hurt an operator. They use the example mission unless they say otherwise.
1. **A text file that's cut short is accepted if what's left is valid.** Without the dictionary's last line, `sets heater=$level`, the week `5 HEATER level=high` builds, and `check` says that it ends safe with `heater=off`. Nothing warns that no command sets that state. A week that's cut from `kbps=2048` to `kbps=204` builds too.
2. **Part of a build passes `check`, now even with `--activities`.** Build the whole week, and check only load 1 with `--activities` and `--until 86399`. It exits with 0 and says "exactly those requested" and "activities left out: 4", though that build's load 2 runs those four. The only sign is "1 of 2 loads checked".
3. **Nothing builds just the rest of a week.** After `--until 3800` has been sent, the whole week's load 1 covers ticks 3000 to 9541. It holds four activities that have already run and one that hasn't, so the operator is back to trimming a copy by hand.
4. **`--until` refuses a tick that's inside an activity or unsafe** (the open question in NOTES.md). That includes an activity that has run no command yet: a call at tick 100 whose only step is `+50` refuses `--until 120`, though leaving it out would give exactly the commands up to that tick.
5. **Activities may overlap or repeat without a warning,** as long as their `needs` are met. With `IMAGE roll=-30` at tick 100 and `IMAGE roll=30` at 105, both are exposed at roll 30. A line that's pasted twice runs twice, and a contact that's pasted twice shows a backup that doesn't exist.
6. **An empty `--out` loses its group.** A shared folder with mode 2770 came back as 750, in the builder's own group, so the other operators couldn't read the loads.
7. **Two builds can share an id,** which is a CRC-32. By chance that's one pair in four billion, but it's easy on purpose. Take one call slot and a command `SET` with `arg v 0..0xFFFFFFFFFF`, and call it at ticks 1 and 2, with `v=0` in one week and `v=0x410671DB01` in another. Load 1 of one and load 2 of the other pass as "2 of 2 loads checked". `--activities` catches it.
