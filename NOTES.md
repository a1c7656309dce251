# Notes

## Open questions about the spec
None.

## Rules that must always hold
1. However often the power fails, the final tape is in order and holds every goblin exactly once. For
   the user's own census, that's each line as often as the file had it, and never a mix of two versions.
2. Nothing that the latest checkpoint relies on is overwritten.
3. A checkpoint that was torn while it was being written is rejected, and the previous one is used.
4. Runs are dealt in generalised Fibonacci proportions, padded with dummies, so that each phase
   empties an input and the last one leaves a single run.
5. Working memory holds a few thousand goblins at most, and tapes are only read in sequence. The
   program's other buffers never grow with the census, and the sort gains nothing from them.
6. A damaged tape is reported. It's never passed off as a sorted census.
7. The user's file is never changed or removed, within the limits that README.md gives.
8. However the program is stopped, the `--output` file is either as it was or the whole sorted census.
9. Once a sort has shown its room or printed "Power on", the room keeps its job, however the sort is
   stopped.

## Other rules
### Sorting
- Made-up goblins are sorted by name, and namesakes by their census number.
- Working memory is four blocks. It doesn't count the block that's passing a head, the scratch space for
  sorting one run, the buffers for files and the roll call, or the goblins that the bar charts show.
- A checkpoint is saved about six times for each census's worth of blocks written, even in the middle
  of a run. There's also one on each side of a change of phase, so neither card relies on a tape by
  the time it's reused.
- A tape's file is written over when the tape is reused, so it may have stale blocks past its end.
- A file's sort has the gremlin that a made-up census has with seed 1.

### Rooms
- A sort keeps every other command out of its room.
- Until the first checkpoint is whole, the job is on a *job card* in `checkpoint-1`. That isn't a
  checkpoint: it has no number, it's drawn as blank, and a file's room needs `--census` to resume from
  it, even for no goblins.
- `--goblins` or `--seed` in a file's room, and `--census` in a made-up one, are another sort.
- A room with no readable checkpoint is refused and left as it is if its tapes have been written. So is
  one that lacks one of its six files and has anything in another, which may be someone's own.
- `sort` refuses a folder in which a card's file is over 1 MB.
- Odd checkpoints go in `checkpoint-2`, and even ones in `checkpoint-1`. `sort` refuses a room whose
  latest has been moved to the other file.
- A `sort` that resumes begins by saving both cards again as new files, so it needs a little room on
  the disk even in a finished room. `list` needs none.
- `list` needs all six of a room's files, and names one that's missing. `sort` makes it again, empty.
- A room from the first release, whose tapes have 32 bytes for each goblin, can be resumed and listed.
  The first release refuses a room once a later one has saved both of its cards.

### Damage
- A block with a good checksum is still damaged if its goblins are out of order or have no names, or if
  it disagrees with the ledger. A forgery that looks sound is reported where it first shows, which may
  be a later block, another tape or the roll call.
- If the latest card has a good checksum, but says what no sort could have, the room is refused.
  Emptying that card's file goes back to the previous one.
- `list` checks the tape as it prints, so a damaged one gives part of a list and then an error. In a
  file's room, a forged line that's well formed and in order is printed, and only shows at the end.

### The user's own census
- The whole file is checked before the room is touched, so a bad file is reported as bad even if the
  room has another sort.
- The control characters are U+0000 to U+001F and U+007F to U+009F. A CR only ends a line if an LF
  follows it. An empty file, or one that begins with an empty line, is bad at line 1.
- A file that's one of the room's own six, by any name, is refused.
- A census that has a save's hidden name, or has several hard links, is sorted under a read lock on one
  byte far past its end, which keeps saves from removing it. One with a hidden name is refused if it
  can't be locked.
- `--census` naming a file that's gone is refused, even once the whole census is on tape.
- No checkpoint relies on a line from a changed file. So after "changed while it was being read",
  putting the first version back lets the sort resume. If it had said "Power on", the later version is
  another sort.

### `--output`
- The census and the room's own six files are refused by any name, and those six even before they're made.
- In a file's room with `--census` left out, README.md's rule is checked again just before the save
  replaces the file. So one that has been written in the meantime stays, and the sort fails.
- Under that rule, a file that can't be compared with the list is refused too, and the error says why:
  it can't be read, the final tape is damaged, or the room lacks one of the six files that `list` needs.
- A symbolic link stays, and the file that it leads to is replaced. One that leads nowhere is refused.
- A file that's replaced keeps its permissions. The user has to be allowed to write it and its folder.
- The hidden file of a save that was stopped beside another save of the same file may never be removed.

### The animation
- It needs a terminal for its input and its output. If it's refused for want of one, it begins no job.
- Its bar charts read the tapes once, on entering, apart from the machine and its memory.
- For the user's own census, a bar's height is its goblin's rank among all those on the chart, so bars
  may shift as tapes are written.
- A count that doesn't fit is left out, and a name that doesn't fit is cut short. "…" marks the place.
- It saves once, after its first roll call, however often the switch is thrown later. The "Saved" line
  is at the top of the screen, and is printed again on quitting. A save that fails ends the animation.
