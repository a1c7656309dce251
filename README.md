# Goblin Census Tape Room

An animated machine room that sorts a goblin census, made up or your own, by polyphase merging on four
simulated tape drives. Throw the big red switch whenever you like. Working memory is wiped, and
power-up resumes from the latest checkpoint.

## Running it
Build it with `stet release -o out/tape-room`. Then, in a terminal of at least 80 by 24:

    out/tape-room sort tmp/room

| Key | What it does |
|-|-|
| Space | Throws the switch, off or on |
| t | Throws it halfway through the next checkpoint, which tears that checkpoint |
| - and + | Changes the speed |
| p | Pauses |
| q | Quits. The same command resumes, as it does after the program is killed |

The folder that you name holds the four tapes and the two checkpoint cards, so killing the program, or
a real power cut, is one more way to throw the switch. Name a new one for each
sort. With animation off, a million made-up goblins take about a tenth of a second, and ten million
about a second, in 4 MB of memory:

    out/tape-room sort tmp/big --no-animation --power-cuts 20
    out/tape-room list tmp/big | head
    out/tape-room census --goblins 5

`--power-cuts` lets a gremlin throw the switch for you, `list` prints the final tape, and `census`
prints goblins unsorted. `sort` also takes `--goblins`, `--seed` and `--memory`, which is how many
goblins fit in working memory.

Once a sort has shown its room or printed "Power on", the room keeps that job, however the sort is
stopped. Options that you leave out come from the job, and any that disagree are refused as "another
sort". A sort that's killed before then may leave no trace, so the next one starts afresh.

The exit code is 2 for a wrong command line, and 1 for any other failure but the first known limit below.

## Sorting your own census
    out/tape-room census > tmp/goblins.tsv
    out/tape-room sort tmp/mine --census tmp/goblins.tsv --by age

The file has the heading that `census` prints, and then a goblin on each line, in seven tab-separated
fields. Name, clan and trade are UTF-8 text that isn't empty and has no control character, and the
others are 1 to 18 digits. A line has at most 200 bytes before its LF or CRLF. A byte order mark and
empty lines after the heading are ignored. The first bad line is named, and no room is made.

The order is by the `--by` column, which is `name` unless you choose another, then by name, then by number, and then as in the file. Text goes
by its bytes, and digits by their value. `list` prints each line as it was written. A million take
about five seconds. On tape, each goblin takes 8 bytes more than the file's longest line.

Resuming needs `--census` again until a checkpoint has the whole census on tape. After that, leave it
out if the file is gone. A room knows its file by the SHA-256 of its bytes, and refuses any other.

If the file changes while it's being read, the sort says so and exits with 1, or lists one version
whole. That's the first version, unless the change keeps the file's size and time. The file is read
twice before the room is touched, and both readings have to agree. So a mix would only pass if the
file showed that same mix to every reading, as one does that has been left half written.

Without the file, the roll call checks that the final tape is strictly in order, that it has the
right number of goblins, and that a sum of their hashes is the file's. So a goblin who's out of
order, or just lost or repeated, is always caught. **The chance of missing one who's been altered or
replaced is 1 in 2^128,** taking SHA-256 to be random. That's for accidents: someone who can forge a
card can change the sum too.

## Saving the sorted census
    out/tape-room sort tmp/mine --census tmp/goblins.tsv --by age --output tmp/sorted.tsv

Once the sort has finished, `--output` saves just what `list` prints, and the report ends with a line
such as `Saved 240 goblins.` It works for made-up goblins too, with or without animation. The room
doesn't remember it, so add, change or drop it when you resume. A finished room saves without sorting
again.

A file that's already there is replaced, except as below. However the program is stopped, the file is either as it was
or the whole sorted census. Its folder has to exist, or be the room, and it can't be your unsorted
census or one of the room's own six files. A file that can't be used is refused before the room is
touched, where that can be told. If saving fails later, the room stays finished, so you can try again.

A room can't know a census that you've edited. So **in a file's room, with `--census` left out,
`--output` refuses any file that's already there,** unless it's empty, or the room is finished and the
file already holds just what `list` prints. The refusal comes at the start, and changes nothing. Give
`--census`, or another name.

A killed sort may leave a hidden file, such as `.sorted.tsv.….saving~`, beside the output or a card.
The `--census` file always stays, by whatever name or link you give it. But **any other file with such
a name may be removed** by the next sort that uses that output or room, even one that's then refused.

## Working memory
`--memory` is a multiple of 4, from 4 to 4,096, and is the sorting machine's alone. The program also has a 64 KB buffer for each tape's file, a
few more for your files, the roll call's sheets, and the goblins that the bar charts show. None of
these grows with the census, and the sort gains nothing from them: the machine gets one block at a
time, in sequence, and its runs are no longer than `--memory`.

## What you're watching
1. The census is written on tape D.
2. It's read back a memoryful at a time, and each is sorted into a *run*. Runs are dealt onto A, B
   and C in generalised Fibonacci proportions: 1 1 1, then 2 2 1, 4 3 2, 7 6 4, 13 11 7 and so on.
   *Dummy* runs, which take up no tape, make up the numbers.
3. Each *phase* merges a run from each of three tapes onto the fourth, again and again, until one of
   the three is empty. A checkpoint is saved, and the empty tape takes the next phase's output.
4. When one run is left, a roll call reads it through and checks it against the census.

Under the drives are the goblins in working memory. Under those is a bar chart of each tape, on
which a run is a rising slope. Amber blocks were written after the latest checkpoint, so a power cut
loses them. Blue ones are kept only so that the work can be done again.

## Known limits
- A sort that can't print its report, as on a full disk, exits with 101 and not 1.
- The animation shows SORTED before it saves. If you quit in between, it exits with 0 and saves nothing.
- `--output` only spares the files of its own room, so it can replace another room's tape or card.
- If the output is a link, an error may name only the file that it leads to.
- Some outputs that can't be used, such as a 256-byte name in a new room, only fail after the sort.
- The tapes and a new output don't take a private census's permissions, so others may be able to read them.
- `list` reads a card's whole file into memory, however large that file is.

## What's proved
These rules share three gaps:
- The proofs are about calls that return. They don't say that a sort ends, or that it never panics.
- They start below the command line. That each command runs the proved code with your options, and
  fails when that does, is only tested.
- They're about tapes and cards as the machine sees them. That each block and card goes to the right
  place in the right file, and is read back from there, is only tested.

**The answer, for made-up goblins**
- **If the roll call passes, the goblins that it checked are the census, in order, each exactly once.**
  A `list`, or a sort with no animation, only succeeds once the roll call has passed. The roll call
  reads the final tape in batches, called *sheets*, and each has just what's in the tape's next
  blocks. That the sheets together are the whole tape is only tested. "In order" is by a number that
  stands for each name, and a test tries every name to show that those numbers sort as names do.
- **Each step of a merge** takes at least one goblin, adds those that it takes to its output exactly
  once and in order, and never runs ahead of a tape's next block. It's only ever given blocks that are
  in order, whatever is on the tapes.
- **A checkpoint says just how much of each block has been merged,** and after a power cut the merge
  takes the block up from there. It moves on from a block just when it has emptied it.
- **Each run that's dealt is in order,** and sorting it loses and repeats no goblin.
- **The fast code makes up the same goblins as a plain version.** Packing a goblin for tape loses
  nothing, and the line that's made for a goblin has that goblin's fields.

**The answer, for your own census**
- **Sorting a run loses and repeats no goblin.** That it's in order is only tested.
- **A room that has a checkpoint only takes a file with the SHA-256 that it remembers,** and while the
  file is being written on tape, no checkpoint is begun until the file has been checked for changes.
  Hashing the file, and that the check finds changes, are only tested.
- **A `list`, or a sort with no animation, only succeeds once the roll call has passed.** What that
  roll call catches is only tested.

The rest holds for both kinds of census.

**Saving**
- **A save only succeeds if its own roll call has passed.** With `--output` and no animation, a sort
  only says "Saved", and only succeeds, once a save has succeeded. What's in the file, and that a save
  which fails never leaves part of a list there, are only tested.

**Runs**
- **The run counts are always in generalised Fibonacci proportions,** counting dummies and what this
  phase has merged. A phase's output starts with no runs, and the last phase leaves exactly one. That
  the tapes have the runs that are counted is checked at run time.

**Checkpoints and tapes**
- **The machine never writes over what its latest checkpoint relies on:** the blocks between that
  checkpoint's tape positions, or its card.
- **A sort only powers up once its room has a checkpoint, or a card with its job.** That *job card* is
  synced when it's punched, reads back as the job, and is never taken for a checkpoint, or punched in
  a room that has one. That the next sort finds it there is only tested.
- **The tapes are synced to the disk before a card is begun,** and the card is synced before it counts
  as the latest. A sort with no animation also syncs its tapes early, in the background. That no card
  is finished after one of those *early syncs* has failed is only tested.
- **Power-up only resumes from the newest whole card,** and the next checkpoint goes on the other one.
  It only starts afresh if every tape is blank. That it never refuses a sound room is only tested.
- **A card that's cut short at any byte is rejected in favour of the previous one.** That one which is
  garbled in any other way is rejected too is only tested.
- **The bytes that are made for a card, a block or a made-up goblin read back as what went in.** No
  bytes on a tape can crash the check of a block's checksum and header.
- **A tape's buffer loses and misplaces no byte that's written.** All that it holds goes to the file
  before a read or a sync. A sync is only skipped if this run of the program has written nothing since
  the last one that worked.

**Memory**
- **Between steps, working memory never holds more goblins than `--memory`.** NOTES.md says what
  doesn't count as working memory.
- **The machine reads each tape in sequence,** from where power-up left it, and only rewinds one that
  it has read to its end.

## What's only tested, or checked at run time
- **That a sort does pass its roll call,** however often the power fails, isn't proved from end to
  end. The proofs above are each about one step, and none follows a run across its blocks, or a goblin
  from tape to tape. Tests compare the final tape with a plain sort after a power cut at every step of
  a small sort, after repeated cuts, and after killing the built program again and again as it sorts a
  million.
- **Damage** is checked for at run time. Each block has a checksum, and the sort also checks that its
  goblins are in order and that it agrees with the tape positions and run counts. On a card, those have
  to fit the census and each other. Tests garble cards and blocks, and forge both with good checksums.
- That a tape has been read to its end is checked at run time, before it's reused.
- **That the files survive** a simulated kill, power loss or failing disk is tested at each file
  operation of a small sort, with and without early syncs, and with one fault after another. That
  includes a card whose sync failed, whether or not the disk got it.
- **That a room keeps its job** is tested by stopping a sort as it begins, with keys, signals, power
  losses and disk faults.
- Reading a tape's file is only tested, and so is opening a room: that it spares someone's own files,
  and that the checkpoint which it finds is the one on the disk.
- That `list` prints the lines of just those goblins who passed the roll call is only tested. A script
  checks that the built program prints what the first release did, byte for byte.
- **Your own census** is tested against a plain sort, in every order: with a power cut at each step,
  under disk faults, with forged blocks and cards, and with the file changed at each step of its
  reading. Checking the file, the order, the merge and that your file is never changed are only
  tested. So is a change that keeps the file's size and time, at each file operation.
- **That `--output` saves what `list` prints, whole or not at all,** is tested under kills, power
  losses and disk faults, with a damaged tape, with two sorts saving at once, and by killing the built
  program as it saves a million. That it spares your census and the room's files is only tested too,
  with a census at each hidden name that a sort uses. So is the rule for when `--census` is left out,
  with generated edits of the list.
- Tapes in the first release's format, and the animation, are only tested.

## The code
| In src/ | What it has |
|-|-|
| goblin, census | A goblin made up plainly, and many made up at once |
| names, record, block, checkpoint | The formats of a name, a packed goblin, a tape block and a card |
| census_file, fingerprint | Reading the user's file, and what a room remembers of it |
| own_goblin, own_record, own_roll_call | The user's goblins: their lines and order, their runs and merge, and their final check |
| any_goblin | A goblin of either kind, to be shown |
| polyphase, ledger | Run counts and tape positions |
| machine, inputs, tape | The sort, a step at a time |
| inspection | The checks on a card or a block that the sort has read |
| runs, merge, fast_merge | Sorting a run, and the plain and fast merge loops |
| hardware, folder, tape_file, early_sync | Tapes and cards, and the files that stand for them |
| roll_call, listing | The final check, and the lines of a list |
| output | Checking the `--output` file, and saving a list in it |
| gremlin, report | Random power cuts, and what's reported |
| room, reels, strips, view | The room that a visitor sees |
| main, batch, animation | The command line, and the two ways to run a sort |
| proofs/ | Lemmas for the modules of the same names |
