# Goblin Census Tape Room

An animated machine room that sorts a made-up goblin census by polyphase merging on four simulated
tape drives. Throw the big red switch whenever you like. Working memory is wiped, and power-up
resumes from the latest checkpoint.

## Running it
Build it with `stet release -o out/tape-room`. Then, in a terminal of at least 80 by 24:

    out/tape-room sort tmp/room

| Key | What it does |
|-|-|
| Space | Throws the switch, off or on |
| t | Throws it halfway through the next checkpoint, which tears that checkpoint |
| - and + | Changes the speed |
| p | Pauses |
| q | Quits. The same command resumes, as it does after the program is killed |

The folder that you name holds the four tapes and the two checkpoint cards. Name a new one for each
sort. With animation off, a million goblins take about a tenth of a second, and ten million about a
second, in 4 MB of memory:

    out/tape-room sort tmp/big --no-animation --power-cuts 20
    out/tape-room list tmp/big | head
    out/tape-room census --goblins 5

`--power-cuts` lets a gremlin throw the switch for you, `list` prints the final tape, and `census`
prints goblins unsorted. `sort` also takes `--goblins`, `--seed` and `--memory`, which is how many
goblins fit in working memory.

## What you're watching
1. The census is written on tape D.
2. It's read back a memoryful at a time, and each is sorted into a *run*. Runs are dealt onto A, B
   and C in generalised Fibonacci proportions: 1 1 1, then 2 2 1, 4 3 2, 7 6 4, 13 11 7 and so on.
   *Dummy* runs, which take up no tape, make up the numbers.
3. Each *phase* merges a run from each of three tapes onto the fourth, again and again, until one of
   the three is empty. A checkpoint is saved, and the empty tape takes the next phase's output.
4. When one run is left, a roll call reads it through and checks it against the census.

Under the drives are the goblins in working memory. Under those is a bar chart of each tape, on
which a run is a rising slope. Amber blocks were written after the latest checkpoint, so a power cut
loses them. Blue ones are kept only so that the work can be done again.

## What's proved
The proofs are about calls that return. They don't say that a sort ends, or that it never panics.

**The answer**
- **If the roll call passes, the goblins that it heard are the census, in order, each exactly once.**
  A `list`, or a sort with no animation, only succeeds once the roll call has passed. Each sheet of
  the roll call is proved to get just what's in the final tape's next blocks. That those sheets
  together are the whole tape is only tested, since the prover can't follow reads that are made beside
  other cores. "In order" is by a name's code, and a test tries every name to show that codes sort as
  names do.
- **Each call of the merge,** fast or plain, takes at least one goblin, adds those that it takes to
  its output exactly once and in order, and never runs ahead of a tape's next block. It's only ever
  given blocks that are in order, whatever is on the tapes.
- **The ledger says just how much of each block has been merged,** and a block that's read after a
  power cut is taken up from there. A block is passed just when it's been emptied.
- **Each run that's dealt is in order,** and sorting it loses and repeats no goblin.
- **The fast census makes up the goblins that the plain code does,** packing a goblin loses nothing,
  and each record's line in a list has its fields.
- **The run counts are always in perfect proportions,** counting dummies and what this phase has
  merged. A phase's output starts with no runs, and the last phase leaves exactly one.

**Checkpoints and tapes**
- **The machine never writes over what its latest checkpoint relies on:** the blocks between that
  checkpoint's tape positions, or its card. The tapes are synced before a card is begun, and the card
  is synced before it counts as the latest. A card isn't finished until the early syncs have been
  asked whether any failed.
- **Power-up only resumes from the newest whole card,** and only if that's in the slot that the
  machine will spare. It only starts afresh if every tape is blank. A card that's cut short at any
  byte is rejected in favour of the previous one. That power-up never refuses a sound room is only
  tested.
- **A card, a block and a record each read back as they were written.** No bytes on a tape can crash
  the check of a block's checksum and header.
- **A tape's file is only given the bytes that were written, each in its place.** Each is written or
  held back, and those that are held back are written before a read or a sync. A sync is only skipped
  if this run of the program has written nothing since the last one that worked.

**Memory**
- **Between steps, working memory never holds more goblins than `--memory`.** NOTES.md says what
  doesn't count as working memory.
- **The machine reads each tape in sequence,** from where power-up left it, and only rewinds one that
  it has read to its end.

## What's only tested, or checked at run time
- **That a sort does pass its roll call,** however often the power fails, isn't proved from end to
  end. The proofs above are each about one step, and none follows a run across its blocks, or a goblin
  from tape to tape. Tests compare the final tape with a plain sort after a power cut at every step of
  a small sort, after repeated cuts, and after killing the built program again and again as it sorts a
  million.
- **Damage** is checked for at run time. Each block has a checksum, and the sort also checks that its
  goblins are in order and that it agrees with the ledger. A card's positions and run counts have to
  fit the census and each other. Tests garble cards and blocks, and forge both with good checksums.
- That a tape has been read to its end is checked at run time, before it's reused.
- **That the files survive** a simulated kill, power loss or failing disk is tested at each file
  operation of a small sort, with and without early syncs, and with one fault after another. That
  includes a card whose sync failed, whether or not the disk got it.
- Reading a tape's file is only tested, and so is opening a room: that it spares someone's own files,
  and that the checkpoint which it finds is the one on the disk.
- That `list` prints the lines of just those goblins who passed the roll call is only tested. A script
  checks that the built program prints what the first release did, byte for byte.
- Tapes in the first release's format, and the animation, are only tested.

## The code
| In src/ | What it has |
|-|-|
| goblin, census | A goblin made up plainly, and many made up at once |
| names, record, block, checkpoint | The formats of a name, a packed goblin, a tape block and a card |
| polyphase, ledger | Run counts and tape positions |
| machine, inputs, tape | The sort, a step at a time |
| inspection | The checks on a card or a block that the sort has read |
| runs, merge, fast_merge | Sorting a run, and the plain and fast merge loops |
| hardware, folder, tape_file, early_sync | Tapes and cards, and the files that stand for them |
| roll_call, listing | The final check, and the lines of a list |
| gremlin, report | Random power cuts, and what's reported |
| room, reels, strips, view | The room that a visitor sees |
| main, batch, animation | The command line, and the two ways to run a sort |
| proofs/ | Lemmas for the modules of the same names |
