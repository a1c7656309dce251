# Goblin Census Tape Room

Sorts a made-up goblin census by polyphase merging on four simulated tape drives.
