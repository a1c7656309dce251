# Goblin Census Tape Room

An animated machine room that sorts a made-up goblin census by polyphase merging on four simulated
tape drives. Throw the big red switch whenever you like. Working memory is wiped, and power-up
resumes from the latest checkpoint.

## Running it
Build it with `stet release -o out/tape-room`. Then, in a terminal of at least 80 by 24:

    out/tape-room sort tmp/room

| Key | What it does |
|-|-|
| Space | Throws the switch, off or on |
| t | Throws it halfway through the next checkpoint, which tears that checkpoint |
| - and + | Changes the speed |
| p | Pauses |
| q | Quits. The same command resumes, as it does after the program is killed |

The folder that you name holds the four tapes and the two checkpoint cards. Name a new one for each
sort. With animation off, a million goblins take about a tenth of a second, and ten million under a
second, in 4 MB of memory:

    out/tape-room sort tmp/big --no-animation --power-cuts 20
    out/tape-room list tmp/big | head
    out/tape-room census --goblins 5

`--power-cuts` lets a gremlin throw the switch for you, `list` prints the final tape, and `census`
prints goblins unsorted. `sort` also takes `--goblins`, `--seed` and `--memory`, which is how many
goblins fit in working memory.

## What you're watching
1. The census is written on tape D.
2. It's read back a memoryful at a time, and each is sorted into a *run*. Runs are dealt onto A, B
   and C in generalised Fibonacci proportions: 1 1 1, then 2 2 1, 4 3 2, 7 6 4, 13 11 7 and so on.
   *Dummy* runs, which take up no tape, make up the numbers.
3. Each *phase* merges a run from each of three tapes onto the fourth, again and again, until one of
   the three is empty. A checkpoint is saved, and the empty tape takes the next phase's output.
4. When one run is left, a roll call reads it through and checks it against the census.

Under the drives are the goblins in working memory. Under those is a bar chart of each tape, on
which a run is a rising slope. Amber blocks were written after the latest checkpoint, so a power cut
loses them. Blue ones are kept only so that the work can be done again.

## What's proved
- **The machine never writes over what its latest checkpoint relies on:** the blocks between that
  checkpoint's tape positions, or its card. The tapes are synced before a card is begun, and the card
  is synced before it counts as the latest. That a tape has been read to its end is checked at run
  time, before it's reused. That the files do what the machine asks of them is only tested.
- **A card that's cut short at any byte is rejected** in favour of the previous one, and a whole one
  reads back as it was written and takes over.
- **The run counts are always in perfect proportions,** counting dummies and what this phase has
  merged. A phase's output starts with no runs, and the last phase leaves exactly one.
- **Each call of the plain merge loop** adds the goblins that it takes to its output exactly once,
  and keeps them in order if its buffers were. A census of under 2^32 goblins is merged by a faster
  loop instead, which is only tested against this one.
- No bytes on a tape can crash the check of a block's checksum and header.

## What's only tested, or checked at run time
- **That the final tape is in order and has every goblin exactly once** isn't proved from end to
  end. The roll call checks it at the end of every sort and during every `list`. Tests compare it
  with a plain sort after a power cut at every step of a small sort, after repeated cuts, and after
  killing the built program again and again as it sorts a million.
- **The fast code** that merges, sorts a run, makes up goblins, packs them and writes their lines is
  compared with plain versions on generated inputs. A script checks that the built program prints
  what the first release did, byte for byte, and a test resumes rooms that the first release left.
- Tests also check that tapes are read in sequence, that working memory stays within its size, that
  checksums catch a garbled card or block, and that the files survive a simulated kill, power loss
  or failing disk at each file operation of a small sort. That sort is too small to sync its tapes
  early, so another test checks that no card is finished after an early sync fails.
- The animation is only tested.

## The code
| In src/ | What it has |
|-|-|
| goblin, census | A goblin made up plainly, and many made up at once |
| names, record, block, checkpoint | The formats of a name, a packed goblin, a tape block and a card |
| polyphase, ledger | Run counts and tape positions |
| machine, inputs, tape | The sort, a step at a time |
| runs, merge, fast_merge | Sorting a run, and the plain and fast merge loops |
| hardware, folder, tape_file, early_sync | Tapes and cards, and the files that stand for them |
| roll_call, listing | The final check, and the lines of a list |
| gremlin, report | Random power cuts, and what's reported |
| room, reels, strips, view | The room that a visitor sees |
| main, batch, animation | The command line, and the two ways to run a sort |
