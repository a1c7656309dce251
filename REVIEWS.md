# Reviews

## 2027-01-06, at ed27514
Two small bugs, both in how a failure is reported. No sort gave a wrong list, and no save left part
of one.

### Bugs, worst first
1. **A sort that can't print its report exits with 101.**
   - Input: `tape-room sort room --no-animation -n 5 > /dev/full`, as with a log on a full disk.
   - Right answer: exit 1. NOTES.md has 2 for a wrong command line and "1 for any other failure".
     `list` and `census` do exit with 1 here, and say that the disk is full.
   - What it did: it printed "The program couldn't write its standard output." and exited with 101,
     which is also a panic's code. The room is finished, and any `--output` file is saved.
2. **A folder that's given as the census is called a pipe.**
   - Input: `mkdir goblins; tape-room sort room --no-animation --census goblins`.
   - Right answer: an error that's true, such as that it's a folder or isn't a regular file.
   - What it did: it rightly exited with 1, but said
     `"goblins": it's a pipe, a socket or a device that can't be used here`.

### For the owner to decide
Each of these was seen, and the ticket or NOTES.md allows it, or may.
- **An edited census can be saved over, and the edit is lost.** Run
  `sort room --no-animation --census g.tsv`, add a goblin to g.tsv, and run
  `sort room --no-animation --output g.tsv`. It says "Saved", and the new goblin is gone. It would have
  been refused without the edit, or with `--census`. Should rule 8, "The user's file is never
  changed", cover this?
- **`--output` can replace another room's tape or card.** After `sort b --output a/tape-a`, `list a`
  says that tape A is damaged. Only the sort's own room is spared, even if it's inside the other.
- **Ctrl-C during a save with no animation leaves a large hidden file** beside the output: 47 MB for
  a million goblins. It stays until the next save there.
- **In a room that doesn't exist yet, an output name of 256 bytes only fails at the save,** after the
  whole sort. Anywhere else it's refused at the start. Is that one that "can be told at the start"?

### What was tried
- About 8,000 random sorts of both kinds against a plain sort, by every column, with ties, repeated
  lines, leading zeros, odd Unicode, mixed line endings and 200-byte lines. Each was first run up to
  four times with a kill or a disk error set for a random system call. About 1,800 also had a tape or
  a card picked to be garbled or cut short. Each gave the right list, or reported the damage.
- A disk error at each open, write, sync, rename, lock and close of a finished room's save. The file
  was always old or whole. An empty hidden file stayed if a close failed just as the save began, before
  anything was written. That isn't counted as a bug, since a real disk is unlikely to do it.
- A census that's rewritten, replaced, cut, added to or deleted during its sort, and then put back.
  Bad lines, a second heading, and the program piped into itself.
- Outputs that are links, loops, pipes, devices, the census or odd names. A file size limit, two sorts
  saving in one file, a rival in the room, a room inside a room, and the earlier releases' rooms.
- Up to 16,777,216 goblins, `--memory` 4 and 4,096, a million identical long lines, and a slow reader.
  Memory stayed under 7 MB. The slowest was a million of one's own with 1,000 power cuts, at 27 s.
- The animation on a terminal: wide and combining names, tearing, pausing, suspending, resizing,
  quitting early, an output folder that vanishes, and 0, a million and 2^56 goblins.
- Not tried: file permissions, since the review ran as root, and a real loss of power.

## 2027-01-06, at ccc2a8b
A second review of the same code, which looked where the first didn't. Three more bugs, all in narrow
cases, though two of them can lose the user's census. The first review's findings still stand.

### Bugs, worst first
1. **A file's sort that's cut before its first checkpoint resumes as a made-up one.**
   - Input: `tape-room census -n 9 > g.tsv; tape-room sort room --census g.tsv`. Throw the switch in
     the first half second, and quit. Then run
     `tape-room sort room --no-animation --output sorted.tsv`.
   - Right answer: exit 1 with "resuming needs --census again", as it gives if the switch is thrown a
     second later. README.md says "Resuming needs `--census` again until a checkpoint has the whole
     census on tape", and that ticket (0cabcda) adds "without it the sort says so and exits 1".
   - What it did: it said "a torn checkpoint is rejected; starting from the beginning", sorted a
     million made-up goblins, saved them in sorted.tsv and exited with 0. With `--output g.tsv`, they
     replaced the user's unedited census, against rule 8.
2. **A census that has the name of the output's hidden file is deleted, even by a refused sort.**
   - Input: kill `tape-room sort room --no-animation --census g.tsv --output out.tsv` just before its
     save is renamed, which leaves a whole list in `.out.tsv.d914e03d42dbc2ec.saving~`. Then give that
     file as `--census`, with `--output out.tsv` again. Any census under that name will do.
   - Right answer: the census stays, whether the sort runs or is refused. Rule 8 is "The user's file is
     never changed", which has to outrank "The next save there removes it".
   - What it did: in a new room, it saved out.tsv and the census was gone. In the first room, it exited
     with 1 and "this room has another sort", saved nothing, and the census was gone all the same.
3. **An output that's a link isn't named in its error.**
   - Input: `echo old > target.tsv; ln -s target.tsv out.tsv`. In a finished room of 5,000 goblins,
     run `(ulimit -f 8; tape-room sort room --no-animation --output out.tsv)`.
   - Right answer: the ticket's "error that names FILE", which is out.tsv.
   - What it did: it rightly exited with 1, but said only `"target.tsv": it's too large`. A read-only
     target is refused at the start in the same way, with `"target.tsv": access is denied`.

### For the owner to decide
Each of these was seen, and the ticket or NOTES.md allows it, or may.
- **The animation looks finished about 2.5 seconds before it saves,** at the usual speed. It shows
  SORTED and "The sorted census is on D", but `q` then saves nothing. It exits with 0, as any early `q`
  or Ctrl-C does, and says to resume but not that the file wasn't saved. So `sort … && next` goes on
  with the old file.
- **A private census gets public copies.** With a census of mode 600 and a umask of 022, the tapes,
  which have its lines as plain text, and a new output are all 644.
- **`list` reads a card's whole file into memory.** A card that had grown to 2 GB took 2 GB, where
  `sort` refuses one over 1 MB.

### What was tried
- About 3,800 simulated power losses, made by replaying the built program's own writes and dropping
  unsynced 512-byte sectors of the tapes and cards at random, up to three losses in a row. Each
  resumed to the right list.
- About 8,000 rooms, stopped at any stage, with a card forged under a good checksum, two files swapped,
  files from an earlier or later copy, or tapes from another sort. Each saved the right list, or exited
  with 1 and kept the old file. None panicked or hung.
- The reported phases, run counts and dummies for 1 to 400 runs, against a separate model.
- File modes on the census, output, room and their folders, as root with its power to override them
  dropped. Links, pipes and folders in place of a room's files.
- About 650 spellings of the room and the output, with names that aren't UTF-8, control characters,
  `..`, linked folders and /dev/fd. Odd option values, closed standard streams, few file handles, a
  small stack, one core, no locks, and a sync that stalls for 70 seconds.
- The animation: 60 visits with random keys, gremlins, and names with bidirectional and invisible
  characters, each then resumed to the right list. Signals and keys in the middle of a save, a terminal
  that closes, sizes from 0 by 0 to 1,000 by 500, and dumb terminals.
- Not tried: files that another user owns, a disk that ignores case, and a real loss of power.

## 2027-01-07, at ec7b80e
A third review of the same code, which looked where the other two didn't. Two more bugs, both in narrow
cases, though the first gives a wrong list with no warning. The earlier findings still stand.

### Bugs, worst first
1. **A census that's changed as it's first read can be sorted as a mix of two versions.** The change
   has to keep the file's size and time.
   - Input: two versions that differ in their first and last goblins, with the second written over
     the first as the sort begins.

         tape-room census -n 1000000 > v1.tsv
         sed '2s/^./X/; $s/^./X/' v1.tsv > v2.tsv
         cp -p v1.tsv g.tsv
         tape-room sort room --no-animation --census g.tsv --output out.tsv &
         sleep 0.1; dd if=v2.tsv of=g.tsv bs=1M conv=notrunc; touch -r v1.tsv g.tsv; wait

   - Right answer: "the census changed while it was being read", or the list of v1.tsv. Rule 7 and
     that ticket (0cabcda) say "never a mix of two versions". README.md allows only that such a change
     "may give the later version".
   - What it did: it passed the roll call, said "Saved" and exited with 0, six times out of six.
     out.tsv has `Agityfang 1`, who's only in v1.tsv, and `Xogpick 1000000`, who's only in v2.tsv.
     Writing through a memory map whose pages had been written before did the same, with no need to put
     the time back. The mix was seen with the early change on line 2 or 1,000. On line 2,001, the
     change was caught.
2. **A stopped save's hidden file is never removed if another save was under way beside it.**
   - Input: finish rooms `a` and `b` with `-n 5000000`. Run
     `tape-room sort a --no-animation --output out.tsv`, and suspend it as it saves. Run the same for
     `b`, and stop that with Ctrl-C as it saves. Let the first finish, and then save in out.tsv again.
   - Right answer: no hidden file. NOTES.md says "The next save there removes it".
   - What it did: `.out.tsv.d914e03d42dbc2ec-2.saving~`, of 22 MB, was still there after four more
     saves, two from each room. Each of those exited with 0.

### For the owner to decide
Each of these was seen, and the ticket, README.md or NOTES.md allows it, or may.
- **A change like that in bug 1 can also give the later version whole,** with exit 0, if it's only to
  lines that haven't been read yet. README.md says so, but that ticket allows only a failure or "the
  census as it first was".
- **Someone else's writable file in a sticky folder, such as /tmp, only fails at the save,** after the
  whole sort. The file is kept. Is that one that "can be told at the start"?
- **Going back to the first release can ruin a room.** Resume one of its rooms with this release, kill
  that once it has saved just one card, run the first release, and kill that at its first write. This
  release then says "tape D is damaged". NOTES.md only has the first release refuse after both cards.

### What was tried
- About 13,400 rooms, each passed among this release and four earlier builds, with up to five runs set
  to be killed at a random write, sync or resize. All 8,000 that only moved to newer releases gave the
  right list. So did the rest, except for one that went back to the first release, as above.
- 500 jobs of both kinds, against the release before `--output`: the same output, errors and exit codes.
  Ten million made-up goblins, and a million from a file, took the same time in both.
- 450 million goblins with five power cuts, for nine-digit numbers and tapes over 4 GB. It took 75
  seconds, and `sort -c` found the list in order.
- 1,200 races of five sorts and a `list` for one new room, with different jobs and shared outputs. Each
  command gave the right list or was refused, and none left a stray file.
- Outputs with another owner or group, ACLs, attributes or hard links, and in /dev/shm, /dev and /proc.
  A census that's touched, renamed, moved onto the output or given another mode as it's read. A room
  that's deleted during its sort, or whose files are swapped for copies: both are reported.
- The animation in tmux, with emoji sequences, flags, Indic, Thai and Hangul names, and names of only
  digits or spaces. A million of one's own, animated to the end with a gremlin and saved, in 5 MB.
- Not tried: running as another user (root dropped its powers instead), a disk that ignores case, and a
  real loss of power.
