# Notes

## Open questions about the spec
- **Where does the census come from?** The spec only speaks of made-up goblins, so the program makes
  them up from a seed, and doesn't read a census of the user's. They're first written on the fourth
  tape, which is then reused, so that there are only ever four tapes.
- **Does the room outlive the program?** The spec doesn't say. The tapes and checkpoints are files in
  a folder, so killing the program, or a real power cut, is one more way to throw the switch.
- **Is working memory only the sorting machine's?** It's taken to be. The file that stands for each
  tape is read and written through a buffer of 64 KB, which counts as part of the drive: the machine
  still gets one block at a time. The roll call has six sheets of about 2,000 goblins in hand. So the
  whole program holds some 40,000 goblins, whatever the census's size. If "a few thousand" is meant
  of the whole program, the buffers and the sheets have to shrink, which would make it slower.

## Rules that must always hold
1. However often the power fails, the final tape is in order and holds every goblin exactly once.
2. Nothing that the latest checkpoint relies on is overwritten.
3. A checkpoint that was torn while it was being written is rejected, and the previous one is used.
4. Runs are dealt in generalised Fibonacci proportions, padded with dummies, so that each phase
   empties an input and the last one leaves a single run.
5. Working memory holds a few thousand goblins at most, and tapes are only read in sequence.
6. A damaged tape is reported. It's never passed off as a sorted census.

## Other rules
- Goblins are sorted by name, and namesakes by their census number.
- Working memory is four blocks, so `--memory` is a multiple of 4, and at most 4,096. It doesn't count
  the block that's passing a head, or the scratch space for sorting one run.
- A checkpoint is saved about six times for each census's worth of blocks written, even in the middle
  of a run. There's also one on each side of a change of phase, so neither card relies on a tape by
  the time it's reused.
- A room keeps the job that it began. Options that are left out come from its checkpoint, and options
  that disagree with it are refused.
- A room whose tapes have been written, but which has no readable checkpoint, is refused and left as
  it is.
- A folder with no readable checkpoint is also refused and left as it is if it lacks one of a room's
  six files and has anything in another, which may be someone's own.
- `sort` refuses a folder in which a card's file is over 1 MB.
- Odd checkpoints go in `checkpoint-2`, and even ones in `checkpoint-1`. `sort` refuses a room whose
  latest has been moved to the other file.
- A room from the first release, whose tapes have 32 bytes for each goblin, can be resumed and listed.
  The first release refuses a room once a later one has saved both of its cards.
- A tape's file is written over when the tape is reused, so it may have stale blocks past its end.
- A block with a good checksum is still damaged if its goblins are out of order or have no names, or if
  it disagrees with the ledger. A forgery that looks sound is reported where it first shows, which may
  be a later block, another tape or the roll call.
- If the latest card has a good checksum, but says what no sort could have, the room is refused.
  Emptying that card's file goes back to the previous one.
- A `sort` that resumes begins by saving both cards again as new files, so it needs a little room on
  the disk even in a finished room. `list` needs none.
- A sort keeps every other command out of its room.
- `list` needs all six of a room's files, and names one that's missing. `sort` makes it again, empty.
- `list` checks the tape as it prints, so a damaged one gives part of a list and then an error.
- The animation needs a terminal for its input and its output. Its bar charts read the tapes once, on
  entering, apart from the machine and its memory.
- On the screen, a count that doesn't fit is left out, and "…" marks the place.
- The exit code is 2 for a wrong command line, and 1 for any other failure.
