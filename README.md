# Goblin Census Tape Room

An animated machine room that sorts a made-up goblin census by polyphase merging on four simulated
tape drives. Throw the big red switch whenever you like. Working memory is wiped, and power-up
resumes from the latest checkpoint.

## Running it
Build it with `stet release -o out/tape-room`. Then, in a terminal of at least 80 by 24:

    out/tape-room sort tmp/room

| Key | What it does |
|-|-|
| Space | Throws the switch, off or on |
| t | Throws it halfway through the next checkpoint, which tears that checkpoint |
| - and + | Changes the speed |
| p | Pauses |
| q | Quits. The same command resumes, as it does after the program is killed |

The folder that you name holds the four tapes and the two checkpoint cards. Name a new one for each
sort. With animation off, a million goblins take about a second, and 3 MB of memory:

    out/tape-room sort tmp/big --no-animation --power-cuts 20
    out/tape-room list tmp/big | head
    out/tape-room census --goblins 5

`--power-cuts` lets a gremlin throw the switch for you, `list` prints the final tape, and `census`
prints goblins unsorted. `sort` also takes `--goblins`, `--seed` and `--memory`, which is how many
goblins fit in working memory.

## What you're watching
1. The census is written on tape D.
2. It's read back a memoryful at a time, and each is sorted into a *run*. Runs are dealt onto A, B
   and C in generalised Fibonacci proportions: 1 1 1, then 2 2 1, 4 3 2, 7 6 4, 13 11 7 and so on.
   *Dummy* runs, which take up no tape, make up the numbers.
3. Each *phase* merges a run from each of three tapes onto the fourth, again and again, until one of
   the three is empty. A checkpoint is saved, and the empty tape takes the next phase's output.
4. When one run is left, a roll call reads it through and checks it against the census.

Under the drives are the goblins in working memory. Under those is a bar chart of each tape, on
which a run is a rising slope. Amber blocks were written after the latest checkpoint, so a power cut
loses them. Blue ones are kept only so that the work can be done again.

## What's proved
- **The machine never writes over what its latest checkpoint relies on:** the blocks between that
  checkpoint's tape positions, or its card. The tapes are synced before a card is begun, and the card
  is synced before it counts as the latest. That a tape has been read to its end is checked at run
  time, before it's reused.
- **A card that's cut short at any byte is rejected** in favour of the previous one, and a whole one
  reads back as it was written and takes over.
- **The run counts are always in perfect proportions,** counting dummies and what this phase has
  merged. A phase's output starts with no runs, and the last phase leaves exactly one.
- **Each call of the inner merge loop** adds the goblins that it takes to its output exactly once,
  and keeps them in order if its buffers were.
- No bytes on a tape can crash the block decoder.

## What's only tested, or checked at run time
- **That the final tape is in order and has every goblin exactly once** isn't proved from end to
  end. The roll call checks it at the end of every sort and during every `list`. Tests compare it
  with a plain sort after a power cut at every step of a small sort, after repeated cuts, and after
  killing the built program again and again as it sorts a million.
- Tests also check that tapes are read in sequence, that working memory stays within its size, that
  checksums catch a garbled card or block, and that the files survive a simulated kill, power loss
  or failing disk at each file operation of a small sort.
- The animation is only tested.

## The code
| In src/ | What it has |
|-|-|
| goblin, block, checkpoint | The formats of a record, a tape block and a card |
| polyphase, ledger | Run counts and tape positions |
| machine, merge, tape | The sort, a step at a time |
| hardware, folder | Tapes and cards, and the files that stand for them |
| roll_call, gremlin, report | The final check, random power cuts, and what's printed |
| room, reels, strips, view | The room that a visitor sees |
| main, batch, animation | The command line, and the two ways to run a sort |
