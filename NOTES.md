# Notes

## Open questions about the spec
- **Where does the census come from?** The spec only speaks of made-up goblins, so the program makes
  them up from a seed, and doesn't read a census of the user's. They're first written on the fourth
  tape, which is then reused, so that there are only ever four tapes.
- **Does the room outlive the program?** The spec doesn't say. The tapes and checkpoints are files in
  a folder, so killing the program, or a real power cut, is one more way to throw the switch.

## Rules that must always hold
1. However often the power fails, the final tape is in order and holds every goblin exactly once.
2. Nothing that the latest checkpoint relies on is overwritten.
3. A checkpoint that was torn while it was being written is rejected, and the previous one is used.
4. Runs are dealt in generalised Fibonacci proportions, padded with dummies, so that each phase
   empties an input and the last one leaves a single run.
5. Working memory holds a few thousand goblins at most, and tapes are only read in sequence.
6. A damaged tape is reported. It's never passed off as a sorted census.
