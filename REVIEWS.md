# Reviews

## 2027-01-07, at e4a9c4a
**No bug found.**

### Tried
- 20,000 random missions against a model and an encoder written for this review, with and without `--contacts` and `--until`. They had tied and unsorted ticks, ticks near 2^63, arguments of 0 to 64 bits, shared parameters, and over 64 sequences in a load. About half built. The bytes, splits, sending, timelines and counts left out all agreed, and so did the reason for each refusal.
- 8,000 altered loads with a corrected checksum, none of which caused a panic. Loads that were cut short, joined, repeated or from two builds were refused.
- `--until` at and beside an activity's end, at 0 and the last tick, given twice, and written in odd ways.
- Inputs from links and pipes, a week replaced during a build, and a timeline fed back in as activities. `--out` as a link, a file, a full folder and a folder inside another build.
- Two builds at once, and a build that's killed, 20 times each. There was always one whole build or none.
- Size: 1,000,000 activities with 1,000 contacts built in 4 s and 1 GB. 50,000 loads, or 10,000 sequences, took under 2 s. The slowest were unlikely inputs: all 65,536 commands (9 s), and 100,000 contacts with 100,000 activities (20 s).

### For the owner to decide
Each of these was seen, and could hurt an operator. They use the example mission unless they say otherwise.
1. **A text file that's cut short is accepted if what's left is valid.** Without the dictionary's last line, `sets heater=$level`, the week `5 HEATER level=high` builds, and `check` says that it ends safe with `heater=off`. Nothing warns that no command sets that state. A week that's cut from `kbps=2048` to `kbps=204` builds too.
2. **Part of a build passes `check`, now even with `--activities`.** Build the whole week, and check only load 1 with `--activities` and `--until 86399`. It exits with 0 and says "exactly those requested" and "activities left out: 4", though that build's load 2 runs those four. The only sign is "1 of 2 loads checked".
3. **Nothing builds just the rest of a week.** After `--until 3800` has been sent, the whole week's load 1 covers ticks 3000 to 9541. It holds four activities that have already run and one that hasn't, so the operator is back to trimming a copy by hand.
4. **`--until` refuses a tick that's inside an activity or unsafe** (the open question in NOTES.md). That includes an activity that has run no command yet: a call at tick 100 whose only step is `+50` refuses `--until 120`, though leaving it out would give exactly the commands up to that tick.
5. **Activities may overlap or repeat without a warning,** as long as their `needs` are met. With `IMAGE roll=-30` at tick 100 and `IMAGE roll=30` at 105, both are exposed at roll 30. A line that's pasted twice runs twice, and a contact that's pasted twice shows a backup that doesn't exist.
6. **An empty `--out` loses its group.** A shared folder with mode 2770 came back as 750, in the builder's own group, so the other operators couldn't read the loads.
7. **Two builds can share an id,** which is a CRC-32. By chance that's one pair in four billion, but it's easy on purpose. Take one call slot and a command `SET` with `arg v 0..0xFFFFFFFFFF`, and call it at ticks 1 and 2, with `v=0` in one week and `v=0x410671DB01` in another. Load 1 of one and load 2 of the other pass as "2 of 2 loads checked". `--activities` catches it.

## 2027-01-07, second review, at f47c94a
**No bug found.** This one looked where the review above didn't.

### Tried
- 60,000 copies of the example mission with altered text, against a reader and a timeline written for this review. They had typos, lines that were moved, repeated or commented out, keywords as names, huge numbers, invisible and look-alike characters, CR LF, and one file pasted after another. The two refused the same 40,307, and gave the same commands and states for the 18,810 that built. The other 883 were refused for room or contacts, which that model didn't judge.
- Old loads against a changed dictionary: lower limits, other safe states and `needs`, a shifted range, swapped opcodes or choices, and reordered commands. Each passed or failed as it should.
- Loads with hundreds of sequences and with over 8,192, where a call takes more bytes. With a contact that could carry anything, the files were the same as without `--contacts`.
- Odd paths (255 bytes, not UTF-8, a newline, `..`, a trailing slash, a linked parent), empty options, and options among the loads.
- A pipe that stalls for 75 s, closed or full standard output, a file size limit of 0, 3,000 loads with a limit of 256 open files, several umasks, and a group-shared parent folder.
- Other kinds of size: 2,000 states, 256 arguments, a sequence of 604,800 steps, 500,000 activities at one tick, and 10,000,000 commands. Each took under 2 s. Only long lists of choices were costly (point 9).

### For the owner to decide
Each of these was seen. The numbers go on from the list above.

8. **A follow-on build can be told to send before the earlier build has run.** With the example's contacts, `--until 86399` gives a load that's sent by KIRUNA at ticks 1200 to 1221, and runs until 9541. Now build the week's last four lines with the same contacts. That load is to be sent by KIRUNA at 1200 to 1220, with 3 backups, and `check` passes it. The satellite holds one load, and all four contacts end before 9541, so any of them would clash with the first. README.md allows this ("Load 1 may be sent from tick 0"), but doesn't tell operators to trim the contacts too.
9. **A parameter with many choices takes memory for every load.** Take the example's limits, a command `AIM` with `arg target T0 T1 … T9999`, a sequence whose one step is `+0 AIM target=$target`, and 100,000 calls of it. `build` takes 11 s and 6.4 GB to write under 1 MB, and `check` takes as much memory. With `0..9999` it's 0.3 s and 44 MB. With 20 such sequences in each of 1,000 loads, it was 26 s and 15 GB. All of these finished, and 1,000 choices with 10,000 calls take only 69 MB, so it matters only for a large catalog of targets.
10. **A heading that's commented out gives its steps to the sequence above,** if their times are in order. With these sequences, `100 WARM` also runs the heater on high for 880 ticks, with no warning:

        sequence WARM
          +0   HEATER level=low
          +10  HEATER level=off
        # sequence BAKE
          +20  HEATER level=high
          +900 HEATER level=off

11. **`check --activities` passes an activity that's cut in two.** With one call slot, build `100 CLOSE_SHUTTER` and `110 POINT_AT_SUN` as two loads. They pass as "exactly those requested" against one call of a sequence with those two steps. The commands and ticks do match, but only `build` holds to the first half of NOTES.md's rule 5.
12. **An empty `--out` that another user owns is refused,** even with mode 777. The message is `can't save the loads: it already exists`, with exit code 2. README.md and the help only ask for a new or empty folder, so the operator isn't told what's wrong.
