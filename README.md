# satload

An imaging satellite has room for only part of its week's schedule, and can only be sent more during a brief contact with the ground. satload is a command for the operators who prepare that schedule. It packs the week into binary files that fit on board, and it splits the week only where it's safe to stop, so the equipment is left safe even if the next file never arrives. It can also read those files back, show what they'll do, and check them.

## The words that it uses

- A **tick** is the satellite's unit of time. Every time is a whole number of ticks, counted from 0.
- A **command** is one thing that the satellite can do, such as `CAMERA power=on`. The **dictionary** lists the commands and the values that their arguments allow.
- A **sequence** is a named list of commands that can be used many times. Each of its steps is timed from the sequence's start.
- A **call** tells the satellite to run one sequence or one command at a given tick. Each line of the week's schedule is an **activity**, and becomes one call.
- A **load** is one binary file for the satellite. It holds some calls and the sequences that they use. The satellite holds one load at a time, and has a limited number of bytes for it, and of **slots** for its sequences and its calls.
- A **state** is something about the equipment that commands change, such as whether the camera is on. The dictionary gives each state a safe value, and the equipment is in its **safe state** when they all have it. The week starts in the safe state, and every load has to end in it.

## Building and checking a week

The folder [example/](example) has a whole mission. Run this page's commands from the top of the project. The first one below compiles the program as tmp/main, and the second builds the example's week.

    stet build
    tmp/main build example/dictionary.txt example/sequences.txt example/week.txt --out tmp/loads

`build` writes the loads to a new or empty folder, so remove tmp/loads before you run it again. It lists each load with the room that it takes, and [FORMAT.md](FORMAT.md) describes their bytes.

    file          first tick  last tick  sequences  calls   bytes
    load-001.bin        3000       9541        2/2    5/6  87/128
    load-002.bin       90000      95541        2/2    4/6  83/128

The build stops and writes nothing if an argument is out of range, a command doesn't find a state that it needs, the week ends unsafe, or no safe split fits the satellite.

`check` needs only the dictionary and the loads.

    tmp/main check example/dictionary.txt tmp/loads/*.bin

It expands one load, or consecutive ones, into a timeline of commands, and tracks the states. It fails if a load is damaged, too large or unsafe. Some lines are left out here.

    load 1 of 2
      3000  HEATER level=low               -> heater=low
      3600  POINT_AT_EARTH roll=-12        -> pointing=earth
      3600  CAMERA power=on                -> camera=on
      …
      ends safe: camera=off shutter=closed pointing=sun radio=off heater=off

    Passed: 2 of 2 loads checked, each within the limits and ending safe.

If you give it the sequences and the activities too, it also fails unless the loads run exactly those and are all of their build's loads.

    tmp/main check example/dictionary.txt tmp/loads/*.bin --sequences example/sequences.txt --activities example/week.txt

It then prints one more line.

    The commands and ticks are exactly those requested.

The exit code is 1 if an input or a load is refused, and 2 for a wrong command line or a file that can't be read or written. It's 101 if standard output can't be written, or 141 for a closed pipe, and a build has saved its loads by then. A panic also gives 101.

## The inputs

The three inputs are text files, in which `#` starts a comment.

The dictionary gives the satellite's limits, its states and its commands.

    limit sequence_slots 2          # different sequences in one load
    limit call_slots 6              # activities in one load
    limit bytes 128                 # the size of its file

    state camera off on safe=off

    command CAMERA 0x20             # a name and an opcode
      arg power off on              # an argument with choices
      sets camera=$power            # or a fixed value, as in camera=on
    command EXPOSE 0x23
      arg ms 1..5000                # a whole number, with both ends allowed
      needs camera=on               # refused at any other time

Some command has to set each state, or it would always look safe. The first state that none sets is refused, as in `dictionary.txt:11: no command sets heater`, once the dictionary has no other mistake.

In the sequences, each heading gives a name and its parameters. The steps follow it, with times that count from the sequence's start.

    sequence SNAP ms
      +0  CAMERA power=on
      +60 EXPOSE ms=$ms
      +70 CAMERA power=off

The activities may come in any order. Each gives a tick, and calls a sequence or one command.

    3600 SNAP ms=40
    9000 CAMERA power=off

## Ground contacts

A contact is a time when a ground station can reach the satellite. To plan the sending of each load, give either command `--contacts FILE`. Each line has a contact's first and last tick (both included), a station, and a rate of at least 1 byte per tick. Contacts come in any order, and may overlap or share a station.

    1200 1800 KIRUNA 4

Sending a load takes its file's size divided by the rate, rounded up, in consecutive ticks of one contact. Contacts are never joined, but one may carry several loads. The satellite holds one load at a time, so sending comes after the previous load's last tick, and before this load's first. Load 1 may be sent from tick 0, unless it [follows an earlier build](#a-follow-on-build).

Sending starts as early as it can, and uses the contact where it ends soonest, or on a tie the one that's listed first. The others that could carry the load are its backups.

    tmp/main build example/dictionary.txt example/sequences.txt example/week.txt --out tmp/planned --contacts example/contacts.txt
    tmp/main check example/dictionary.txt tmp/planned/*.bin --contacts example/contacts.txt

`build` takes the fewest loads that can all be sent, so a load may stop before it's full. Ties go to the most activities in the first load, then in the second, and so on.

    file          first tick  last tick  sequences  calls   bytes  station  send from  send to  backups
    load-001.bin        3000       3800        1/2    4/6  65/128  KIRUNA        1200     1216        1
    load-002.bin        9000      95541        2/2    5/6  88/128  TROLL         7000     7043        0

If no split can be sent, it writes nothing, and names the first activity that's out of reach, as in `example/week.txt:3: no contact can carry the activity at tick 3000`.

`check` applies the same rule to any loads, however they were built. It needs them from load 1 on, and fails at the first that can't be sent. Otherwise its verdict ends by saying how to send each load.

    load 1: send by KIRUNA from tick 1200 to 1216
    load 2: send by TROLL from tick 7000 to 7043

## Part of a week

Both commands take `--until TICK`, for when only the first days are approved. The tick is written as in the activities.

    tmp/main build example/dictionary.txt example/sequences.txt example/week.txt --out tmp/early --until 86399
    tmp/main check example/dictionary.txt tmp/early/*.bin --sequences example/sequences.txt --activities example/week.txt --until 86399

`build` writes loads that run the week's commands up to and including that tick, and nothing after it. They're a whole build of their own, with or without `--contacts`. The last line counts the other activities and gives the earliest one's tick, or is `activities left out: 0`.

    file          first tick  last tick  sequences  calls   bytes
    load-001.bin        3000       9541        2/2    5/6  87/128
    activities left out: 4, from tick 90000

Every input is still read whole, so a malformed line or an argument out of range is refused wherever it is. Beyond that, what's left out isn't judged: it takes no room and no contact, and its `needs` don't have to be met.

`check` takes `--until` only with `--activities`. It fails unless the loads are a whole build that runs exactly that part of the week, and otherwise ends with the same line.

No activity is cut in two, and the last load still has to end safe. So either command refuses a tick that's before every activity or inside one, and `build` stops if the equipment isn't safe there:

    example/week.txt: there are no activities up to tick 999
    example/week.txt:7: can't stop at tick 9100: this activity runs from tick 9000 to 9541
    example/week.txt:3: can't stop at tick 3690: HEATER at tick 3000 leaves heater=low, and the safe state is heater=off

It never goes back to an earlier tick. If nothing is left out, an unsafe end is the week's own mistake, and is reported as it is without the option.

## A follow-on build

The program knows nothing of earlier builds, except for what you tell it by `--send-after TICK`. Without that, it may plan to send load 1 over a load that's still running.

Both commands take the option, but only with `--contacts`. The tick is written as in the activities. Load 1 is then sent after it, just as if a load before it had ended there, and the split, the backups and the refusals follow from that.

Give it the earlier build's last tick, and list only the activities that are left. The build above runs until tick 9541. The example's contacts then come too early or too late, so this adds one:

    tail -n 4 example/week.txt > tmp/rest.txt
    (cat example/contacts.txt; echo 50000 50600 TROLL 2) > tmp/contacts.txt
    tmp/main build example/dictionary.txt example/sequences.txt tmp/rest.txt --out tmp/later --contacts tmp/contacts.txt --send-after 9541
    tmp/main check example/dictionary.txt tmp/later/*.bin --contacts tmp/contacts.txt --send-after 9541

    file          first tick  last tick  sequences  calls   bytes  station  send from  send to  backups
    load-001.bin       90000      95541        2/2    4/6  83/128  TROLL        50000    50041        0

The loads don't record the tick, so `check` needs it too.

## A shared folder

An empty `--out` keeps its owner, group and mode, and on Linux its access lists. Its loads get the group and the mode that any new file there would. Where that can't be done, the folder is left untouched, and the exit code is 2:

    loads: can't save the loads and keep this folder as it is: name a new folder inside it

That happens if the folder is another user's, if you aren't in its group, or if you can't write in it or beside it. It also happens for `.`, a link, a mount point, or a name of over 238 bytes. Give `--out loads/week-2` instead.

## Limits to know about

- Activities that overlap pass if their `needs` are met. In the example mission, `IMAGE roll=-30` at tick 100 and `IMAGE roll=30` at tick 105 both expose at roll 30.
- If a sequence's heading is commented out, its steps go to the sequence above, as long as they're valid there.
- Apart from a state that nothing sets, text that's lost from any input goes unnoticed if what's left is valid. That could be a `needs` line, one of two `sets` lines for a state, an activity, or the last digit of `kbps=2048`.
- `check --activities` compares commands and ticks, so it passes loads that cut an activity in two. It's `build` that keeps activities whole.
- A sequence's parameter with thousands of choices takes memory for every load, which can add up to gigabytes. A parameter that's a number doesn't.

## What is proved and what is only tested

`stet prove --thorough` checks the proofs, and `stet test --thorough --scripts` runs the tests.

### Proved, for every input

The proofs cover runs that finish, and don't rule out a panic. They speak of a load as this program reads it. That it reads the bytes as FORMAT.md says is only tested.

#### Reading the inputs
- A dictionary is only accepted if each of its states is set by some command.
- Each line of the activities becomes one timed call, with the tick, name and values that are written there, and there are no other calls. Calls at one tick keep the order of their lines.
- Each line of a sequence becomes one step, in order, with the time, command, constants and parameters that are written there.
- Each line of the contacts becomes one contact, in order, as it's written.

#### Expanding and splitting the week
- A timeline has each step of each call exactly once, at the call's tick plus the step's time, with the step's constants and the call's values, and has nothing else. It's in order of tick, then of call, then of step.
- Every command in a timeline has its arguments in the dictionary's ranges, whether it came from text or from a load. A sequence's parameter has to suit every argument that it fills. Once its digits are read, a number is used as it is or refused, and never clamped.
- With or without contacts, each activity goes whole into one load, in order, and a load only ends when all of its activities have finished. That proof stops before the loads are turned into bytes.

#### Checking loads
- A file is read as a load only if its checksum is right and it has this dictionary's fingerprint. It's only unpacked if it's within the byte limit, and its timeline is only printed if it's within all three limits.
- A load that has been read passes by itself exactly when it's within all three limits and, starting from the safe state, meets every command's `needs` and ends safe.
- Several loads pass together exactly when each does, they have the same build id and total, their numbers are consecutive, and each finishes before the next one's first call. They needn't be all of a build's loads.
- `check` only says "Passed" for loads that passed. It only says "exactly those requested" if those same loads are all of their build's, and expand to the activities' commands, arguments and ticks, in the same order. With `--until`, those are the activities that are kept.

#### With `--contacts`
- Loads pass the check of sending exactly when they start at load 1 and some contact can carry each. A load then arrives whole in one contact, after every command of the earlier loads and before any of its own calls. No others are saved or said to have passed.
- No contact could finish sending a load sooner than the chosen one, and none that's listed earlier could finish as soon. The backups count exactly the other contacts that could carry it.
- With `--send-after`, no sending or backup uses that tick or an earlier one.

#### With `--until`
- Loads are only saved or said to have passed if none of their commands is after the tick.
- The activities that start after the tick are left out, and the others are kept whole. What's kept has exactly the week's commands up to the tick. Without the option, the whole week is kept.
- The tick itself is refused exactly when it's before every activity or inside one. A build can still stop at another tick, such as one where the equipment isn't safe.

### Checked on every build

Measuring a load, writing its bytes and planning around contacts aren't proved. So each build reads its own bytes back before it saves them. It checks that the loads fit, end safe, run exactly the requested commands and, given contacts, can be sent. It's proved that nothing is saved unless the build passes these checks. If one fails, the program panics.

### Only tested

- The files that are read are those on the command line, and loads may be listed in any order.
- Text is split into the right lines and words, and the digits of an argument, a rate or an option are read correctly. An argument that's unknown or given twice is refused.
- The dictionary is read as it's written, each sequence gets the lines below its heading, and valid input is accepted.
- A week is built whenever it can be split, in the fewest loads, and each activity is still whole in its file. Generated weeks are compared with a model that tries every split, on a mission with two states, `needs`, and pairs of arguments and parameters. The sizes that the split is planned with are compared with the encoder's, and a week of 355,000 commands is compared with awk.
- With contacts, a week is built whenever a safe split can be sent, in the fewest loads and with ties broken as above, and otherwise gets the right refusal. Random weeks are compared with a model that tries every split and sends a tick at a time, with and without `--send-after`. The search is also tried on every pattern of up to eight stops.
- `--until` gives the same files as a week that's trimmed by hand, and their calls and the count left out add up to the week's activities. Random weeks are compared with the model, as is the refusal of an unsafe stop, and three days of the large week are compared with awk.
- A week of 100,000 activities builds in seconds, with 1,000 contacts or one that lasts all week.
- Several loads' timelines are joined in turn, each once. It's proved that joining them loses no command and invents none.
- The bytes and the fingerprint follow FORMAT.md, the checksum notices a flipped bit or a cut, and malformed files are refused.
- The saved files hold the bytes that were checked, and a build's id depends on all of its loads. It has 32 bits, so two builds could share one.
- A kill, a power cut, a failing disk or a second build leaves all of a build's loads or none.
- An empty `--out` keeps its rights or is left untouched. Owners, groups, modes and umasks are drawn on a simulated disk, and a shared folder and access lists are tried on a real one.
- The exit codes are right, and so is what's printed, including the timeline, its states and the count left out.
