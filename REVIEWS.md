# Reviews

## 2027-01-06, at ed27514
Two small bugs, both in how a failure is reported. No sort gave a wrong list, and no save left part
of one.

### Bugs, worst first
1. **A sort that can't print its report exits with 101.**
   - Input: `tape-room sort room --no-animation -n 5 > /dev/full`, as with a log on a full disk.
   - Right answer: exit 1. NOTES.md has 2 for a wrong command line and "1 for any other failure".
     `list` and `census` do exit with 1 here, and say that the disk is full.
   - What it did: it printed "The program couldn't write its standard output." and exited with 101,
     which is also a panic's code. The room is finished, and any `--output` file is saved.
2. **A folder that's given as the census is called a pipe.**
   - Input: `mkdir goblins; tape-room sort room --no-animation --census goblins`.
   - Right answer: an error that's true, such as that it's a folder or isn't a regular file.
   - What it did: it rightly exited with 1, but said
     `"goblins": it's a pipe, a socket or a device that can't be used here`.

### For the owner to decide
Each of these was seen, and the ticket or NOTES.md allows it, or may.
- **An edited census can be saved over, and the edit is lost.** Run
  `sort room --no-animation --census g.tsv`, add a goblin to g.tsv, and run
  `sort room --no-animation --output g.tsv`. It says "Saved", and the new goblin is gone. It would have
  been refused without the edit, or with `--census`. Should rule 8, "The user's file is never
  changed", cover this?
- **`--output` can replace another room's tape or card.** After `sort b --output a/tape-a`, `list a`
  says that tape A is damaged. Only the sort's own room is spared, even if it's inside the other.
- **Ctrl-C during a save with no animation leaves a large hidden file** beside the output: 47 MB for
  a million goblins. It stays until the next save there.
- **In a room that doesn't exist yet, an output name of 256 bytes only fails at the save,** after the
  whole sort. Anywhere else it's refused at the start. Is that one that "can be told at the start"?

### What was tried
- About 8,000 random sorts of both kinds against a plain sort, by every column, with ties, repeated
  lines, leading zeros, odd Unicode, mixed line endings and 200-byte lines. Each was first run up to
  four times with a kill or a disk error set for a random system call. About 1,800 also had a tape or
  a card picked to be garbled or cut short. Each gave the right list, or reported the damage.
- A disk error at each open, write, sync, rename, lock and close of a finished room's save. The file
  was always old or whole. An empty hidden file stayed if a close failed just as the save began, before
  anything was written. That isn't counted as a bug, since a real disk is unlikely to do it.
- A census that's rewritten, replaced, cut, added to or deleted during its sort, and then put back.
  Bad lines, a second heading, and the program piped into itself.
- Outputs that are links, loops, pipes, devices, the census or odd names. A file size limit, two sorts
  saving in one file, a rival in the room, a room inside a room, and the earlier releases' rooms.
- Up to 16,777,216 goblins, `--memory` 4 and 4,096, a million identical long lines, and a slow reader.
  Memory stayed under 7 MB. The slowest was a million of one's own with 1,000 power cuts, at 27 s.
- The animation on a terminal: wide and combining names, tearing, pausing, suspending, resizing,
  quitting early, an output folder that vanishes, and 0, a million and 2^56 goblins.
- Not tried: file permissions, since the review ran as root, and a real loss of power.
