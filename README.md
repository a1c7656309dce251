# Goblin Census Tape Room

This program shows how sorting worked when memory was tiny. It sorts a census of goblins, made up or
your own, on four simulated tape drives whose reels spin in your terminal. You can throw the big red
switch whenever you like. That wipes working memory, and the sort resumes from its latest checkpoint
when the power comes back.

## A first sort
Build the program, and sort 21 made-up goblins with room in memory for four and two power cuts:

    $ mkdir -p out tmp
    $ stet build -o out/tape-room
    $ out/tape-room sort tmp/first --no-animation --goblins 21 --seed 7 --memory 4 --power-cuts 2
    Power on: 21 goblins to sort, with room in memory for 4.
    Dealing sorted runs onto A, B and C.
    Power cut! Working memory is wiped, with 2 goblins in it.
    Power on: resuming from checkpoint 11.
    Power cut! Working memory is wiped, with 1 goblin in it.
    Power on: resuming from checkpoint 14.
    Phase 1 of 3: merging A, B and C onto D (4 + 3 + 2 runs, 3 dummy).
    Phase 2 of 3: merging D, A and B onto C (2 + 2 + 1 runs, 1 dummy).
    Phase 3 of 3: merging C, D and A onto B (1 + 1 + 1 runs).
    The sorted census is on B.
    Roll call: 21 goblins, in order, and each exactly once.
    $ out/tape-room list tmp/first | head -3
    name	number	clan	trade	age	teeth	shinies
    Blixibelly	6	Mouldwarp	rat catcher	42	38	1887
    Crukellug	19	Gnawbone	trap tinker	6	35	1440

The report follows the four stages of a *polyphase merge*:

1. The census is written on tape D, in *blocks* that each hold a quarter of a memoryful.
2. It's read back a memoryful at a time, and each is sorted into a *run*. Runs are dealt onto A, B and
   C in generalised Fibonacci proportions: 1 1 1, then 2 2 1, 4 3 2, 7 6 4 and so on. *Dummy* runs,
   which take up no tape, make up the numbers.
3. Each *phase* merges runs from three tapes onto the fourth until one of the three is empty. That
   tape then takes the next phase's output.
4. When one run is left, a *roll call* reads it through and checks it against the census.

The folder that you name is the *room*. It has a file for each tape, and for each of the two *cards*
on which checkpoints are saved in turn. So killing the program, or a real power cut, is one more way to
throw the switch, and the same command resumes.

Name a new room for each sort. Once a sort has shown its room or printed "Power on", the room keeps
that job, however the sort is stopped. Options that you leave out come from the job, and any that
disagree are refused as "another sort". A sort that's killed before then may leave no trace.

`--memory` is a multiple of 4, from 4 to 4,096. It only limits the sorting machine, and the program's
other buffers don't grow with the census. A million made-up goblins take about a tenth of a second, and
ten million about a second, in 4 MB of memory.

`sort --help` lists the options. The exit code is 2 for a wrong command line, and 1 for other failures,
apart from the first known limit below.

## Watching a sort
Leave out `--no-animation`, in a terminal of at least 80 by 24:

    out/tape-room sort tmp/room

| Key | What it does |
|-|-|
| Space | Throws the switch, off or on |
| t | Throws it halfway through the next checkpoint, which tears that checkpoint |
| - and + | Changes the speed |
| p | Pauses |
| q | Quits |

Under the drives are the goblins in working memory. Under those is a bar chart of each tape, on which a
run is a rising slope. Amber blocks were written after the latest checkpoint, so a power cut loses
them. Blue ones are kept only so that the work can be done again.

## Sorting your own census
The `census` command prints an unsorted census, in the form that your own file needs:

    $ out/tape-room census --goblins 21 > tmp/goblins.tsv
    $ out/tape-room sort tmp/mine --no-animation --census tmp/goblins.tsv --by age --output tmp/sorted.tsv
    Power on: 21 goblins to sort, with room in memory for 2,000.
    Dealing sorted runs onto A, B and C.
    The sorted census is on A.
    Roll call: 21 goblins, in order, and each exactly once.
    Saved 21 goblins.

After the heading, each line has seven tab-separated fields. Name, clan and trade are UTF-8 text that
isn't empty and has no control character, and the others are 1 to 18 digits. A line has at most 200
bytes before its LF or CRLF. A byte order mark and empty lines after the heading are ignored. The first
bad line is named, and no room is made.

The order is by the `--by` column, which is `name` unless you choose another, then by name, then by
number, and then as in the file. Text goes by its bytes, and digits by their value. `list` prints each
line as it was written. A million take about five seconds, and on tape each takes 8 bytes more than the
file's longest line.

Resuming needs `--census` again until a checkpoint has the whole census on tape. After that, leave it
out if the file is gone. A room knows its file by the SHA-256 of its bytes, and refuses any other.

If the file changes while it's being read, the sort says so and exits with 1, or lists one version
whole. That's the first version, unless the change keeps the file's size and time. A file that shows the
same mix of versions to every reading, such as one left half written, passes for a version of its own.

The roll call doesn't need the file. It checks the order, the count and a sum of the goblins' hashes, so
a goblin who's out of order, or just lost or repeated, is always caught. The chance of missing one who's
been altered or replaced is 1 in 2^128, taking SHA-256 to be random. That only guards against accidents,
since someone who can forge a card can change the sum too.

## Saving the sorted census
Once a sort of either kind has finished, `--output` saves just what `list` prints. However the program
is stopped, the file is either as it was or the whole sorted census. The room doesn't remember the
option, and a finished room saves without sorting again, so you can retry a save that failed.

The file's folder has to exist, or be the room. The file can't be your unsorted census or one of the
room's own six files, and one that can't be used is refused at the start, where that can be told.

A file that's already there is replaced, with one exception. A room can't know a census that you've
edited, so **in a file's room with `--census` left out, `--output` refuses any file that's already
there,** unless it's empty, or the room is finished and the file holds just what `list` prints. The
refusal changes nothing. Give `--census`, or another name.

A killed sort may leave a hidden file, such as `.sorted.tsv.….saving~`, beside the output or a card.
**Any file with such a name may be removed** by the next sort that uses that output or room, even one
that's then refused. Only the `--census` file always stays, by whatever name or link you give it.

## Known limits
- A sort that can't print its report, as on a full disk, exits with 101 and not 1.
- The animation shows SORTED before it saves. If you quit in between, it exits with 0 and saves nothing.
- `--output` only spares the files of its own room, so it can replace another room's tape or card.
- If the output is a link, an error may name only the file that it leads to.
- Some outputs that can't be used, such as a 256-byte name in a new room, only fail after the sort.
- The tapes and a new output don't take a private census's permissions.
- `list` reads a card's whole file into memory, however large that file is.

## What's proved
`stet prove` proves these rules for every input. The proofs don't say that a sort ends, or that it never
crashes. They also leave out the command line, and most of how tapes and cards are kept in files.

For both kinds of census:
- A `list`, a save, or a sort with no animation only succeeds once a roll call has passed. Such a sort
  with `--output` only says "Saved", and only succeeds, once the save has.
- The sort never writes over the blocks that its latest checkpoint relies on, or over that card.
- A checkpoint's tapes are synced to the disk before it's begun, and it's synced before it's relied on.
- A checkpoint that's cut short at any byte is rejected in favour of the previous one.
- A sort only resumes from the newest whole checkpoint, and only starts afresh if every tape is blank.
  It only powers up once its room has a checkpoint, or a card with its job.
- The bytes that are made for a card or a block read back as what went in, and the buffer on their way
  to a tape's file loses and misplaces none.
- The counts of runs are always in generalised Fibonacci proportions, and the last phase leaves one run.
- Sorting a run loses and repeats no goblin.
- Between steps, working memory never holds more goblins than `--memory`. NOTES.md says what counts.
- The sort reads each tape in sequence from where it resumed. It only rewinds one that it has read to
  its end, which is checked each time.

For made-up goblins:
- If the roll call passes, the goblins that it checked are the census, in order, each exactly once.
- Each run that's dealt is in order.
- Each step of a merge moves the goblins that it takes to its output, in order and exactly once. After a
  power cut, the merge takes up each block just where the checkpoint left it.
- The fast code makes up the same goblins as a plain version does, and each one's line has its fields.

For your own census:
- A room that has a checkpoint only takes a file with the SHA-256 that it remembers.
- While the file is being written on tape, no checkpoint is begun until it's been checked for changes.

## What's only tested
`stet test --scripts` runs the tests, and the scripts that try the built program.

- **That a sort passes its roll call, however often the power fails, isn't proved from end to end.** Tests
  compare it with a plain sort after a power cut at every step of a small sort, after repeated cuts, and
  after killing the built program again and again as it sorts a million.
- That the roll call checks the whole tape, and that `list` prints just those who passed, is only tested.
- The proofs order made-up names by a number that stands for each. A test tries every name to show that
  those numbers sort as names do.
- For your own census, checking and hashing the file, noticing changes, the order, the merge and what
  the roll call catches are only tested. So is that your file is never changed.
- That each block and card reaches the right place in the right file is only tested. Tests kill the
  program, cut the power and fail the disk at each file operation. They also check that no checkpoint is
  finished after a sync in the background has failed.
- Opening a room is only tested: that it spares someone's own files, finds the job and the checkpoint
  that are on the disk, and never refuses a sound room.
- Damage is checked for as the sort runs, as is whether the tapes have the runs that are counted. Tests
  garble cards and blocks, and forge both with good checksums.
- That `--output` saves what `list` prints, whole or not at all, is tested under kills, power losses and
  disk faults, and with two sorts saving at once. Which files it refuses is only tested too.
- The animation, and rooms from earlier releases, are only tested.

## The code
| In src/ | What it has |
|-|-|
| main, sort_options, admission | The command line, and whether a room takes a sort |
| batch, animation | The two ways to run a sort |
| machine, tape, cards | The sort, a step at a time, and how it reads and writes tapes and cards |
| polyphase, ledger | Run counts and tape positions |
| inputs, made_up_inputs, own_inputs | The blocks that a merge reads from, for each kind of census |
| any_census, any_goblin | The choice between the kinds, in dealing runs and in showing a goblin |
| goblin, census | A goblin made up plainly, and many made up at once |
| runs, merge, fast_merge | Sorting a run of made-up goblins, and their plain and fast merges |
| own_goblin, own_record | The user's goblins: their lines and order, and their runs and merge |
| source, census_file, fingerprint | The user's file, and what a room remembers of it |
| census_lines, census_changes, in_use | Splitting that file, noticing changes, and keeping saves from removing it |
| names, record, block, checkpoint | The formats of a name, a made-up goblin, a block and a card |
| first_release | The first release's format of a goblin |
| inspection | The checks on a card or a block that the sort has read |
| hardware, folder, tape_file, early_sync | Tapes and cards, and the files that stand for them |
| roll_call, made_up_roll_call, own_roll_call, discrepancy | The final check, for each kind of census, and what it can find |
| sorted_list, listing, output | The sorted list, its lines, and the `--output` file |
| gremlin, report | Random power cuts, and what's reported |
| room, reels, strips, view | The room that a visitor sees |
| proofs/ | Lemmas for the modules of the same names |

A module's tests are in the .tests file of the same name. main, own_census, saving and stopping test
whole commands, and forged_cards tests cards that lie. The tests' helpers are in scenes, fakes and
own_fakes, and old-rooms/ has rooms that earlier releases made.
