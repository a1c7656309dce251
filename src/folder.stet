// Keeps a room's hardware in a folder, with a file for each tape and each card.
import io
import system { Disk }
import ./checkpoint { Checkpoint, Slot }
import ./hardware { Hardware }
import ./ledger { Job }
import ./polyphase { Drive }
import ./tape_file { PieceSize, TapeFile, sync_contents }

const tape_names = ["tape-a", "tape-b", "tape-c", "tape-d"]
const card_names = ["checkpoint-1", "checkpoint-2"]
const file_names = tape_names[..] + card_names

// A card is about a hundred bytes, so a file that's larger than this is something else.
const max_card_size = 1 << 20

// Keeps other commands out of the room at `path` until it's dropped. Readers may share a room.
pub type RoomLock { path: Path, lock: io.Lock }

// A room's open files. Whoever opens them has the room's lock, and keeps it while they're open.
pub shared type Folder { room: io.Folder, tapes: List<TapeFile>, cards: List<io.File> }

pub data InUse {}

pub InUse is Shown {
  fn text(self) -> LogLine { "someone else is in this room" }
}

pub data NotARoom { file_name: Text }

pub NotARoom is Shown {
  fn text(self) -> LogLine {
    "this folder isn't a whole room, and a sort would overwrite {@file_name}"
  }
}

pub data CensusInRoom { file_name: Text }

pub CensusInRoom is Shown {
  fn text(self) -> LogLine {
    "the census is this room's {@file_name}, which a sort would overwrite"
  }
}

fn lock_room(room: io.Folder, path: Path, is_shared: Bool) -> RoomLock {
  lock = room.lock(wait: 0s, shared: is_shared) catch io.Error { reason: :busy, .. } {
    fail InUse {}
  }

  RoomLock { path, lock }
}

// A room that's about to be sorted in. None of its files has been made or changed yet. `latest` is
// its newest whole checkpoint, and `job` is the one that it has begun.
pub type Unopened {
  room: io.Folder,
  cards: List<List<u8>>,
  pub readonly latest: Checkpoint?,
  pub readonly job: Job?,
}

pub fn lock_to_sort(path: Path) -> (RoomLock, Unopened) {
  room = io.Folder.open_or_create(path)
  lock = lock_room(room, path, is_shared: false)
  cards = card_names.map(name => read_or_blank(room, name))
  latest = checkpoint.latest(cards[0], cards[1])
  job = latest?.ledger.job else job_on_card(room, cards[checkpoint.job_slot])
  (lock, Unopened { room, cards, latest, job })
}

// A job card only counts while every tape is blank.
fn job_on_card(room: io.Folder, card: [u8]) -> Job? {
  job = try checkpoint.job_on(card)
  if first_written(room, tape_names) is none { job } else { none }
}

// Fails if the census is one of the room's files, by whatever name or link it was reached.
pub fn Unopened.refuse_own_file(self, census: system.Stat) {
  for name in file_names {
    if @room.stat(name) is some(stat) and stat.is_same_file(census) {
      fail CensusInRoom { file_name: name }
    }
  }
}

// Whether the path leads to one of a room's files, or to where one will be made.
pub fn is_room_file(path: Path, room: Path) -> Bool {
  file_names.any(
    name => io.is_within(path, "{room}/{name}") or io.is_same_file(path, "{room}/{name}")
  )
}

// Creates whatever is missing.
pub fn Unopened.open(take self, piece_size: PieceSize = tape_file.usual_piece_size) -> Folder {
  if @job is none { refuse_strange_files(@room) } else { renew_cards(@room, @cards) }

  Unopened { room, .. } = take self
  tapes = tape_names.map(name => TapeFile.new(room.open_to_write(name), piece_size))
  cards = card_names.map(name => room.open_to_write(name))
  Folder { room, tapes, cards }
}

// After a failed sync, a card may read as whole though the disk doesn't have it, or as wiped though
// the disk does, and syncing it again may save nothing. So before a sort is resumed, each card is
// swapped for a copy that's known to be on the disk.
fn renew_cards(room: io.Folder, cards: [List<u8>]) {
  for slot, name in card_names { room.save(name, cards[slot]) }
}

fn read_or_blank(room: io.Folder, name: Str) -> List<u8> {
  room.read(name, max_card_size) catch io.Error { reason: :missing, .. } { [] }
}

// A sort makes all of a room's files before it writes in any. So while one is missing, whatever is
// in another may be someone's own.
fn refuse_strange_files(room: io.Folder) {
  if file_names.all(name => room.exists(name)) { return }
  if first_written(room, file_names) is some(file_name) { fail NotARoom { file_name } }
}

// The name of the first of these files that has anything in it.
fn first_written(room: io.Folder, names: [Str]) -> Text? {
  for name in names {
    if room.stat(name) is some(stat) and stat.size > 0 { return name }
  }

  none
}

// Returns none if nothing has been written in the room, which may not have all its files yet.
pub fn lock_to_read(path: Path) -> RoomLock? {
  room = io.Folder.open_to_read(path) catch io.Error { reason: :missing, .. } { return none }
  lock = lock_room(room, path, is_shared: true)
  if first_written(room, file_names) is none { return none }
  lock
}

// Opens the files that the room has now, whether or not a sort has them open.
pub fn RoomLock.open_to_read(self) -> Folder {
  room = io.Folder.open_to_read(@path)
  cards = card_names.map(name => room.open(name))
  tapes = tape_names.map(name => TapeFile.new(room.open(name)))
  Folder { room, tapes, cards }
}

// Returns a second handle on each tape of a room that's open to sort.
pub fn open_tapes_to_sync(path: Path) -> List<io.File> {
  room = io.Folder.open_to_read(path)
  tape_names.map(name => room.open(name))
}

pub Folder is Hardware {
  fn is_blank(self, drive: Drive) -> Bool { @tapes[drive].is_blank() }

  fn read_block(edit self, drive: Drive, index: Size, edit bytes: [u8]) -> Bool fails io.Error {
    @tapes[drive].read(index * bytes.size, edit bytes)
  }

  fn write_block(edit self, drive: Drive, index: Size, bytes: [u8]) fails io.Error {
    @tapes[drive].write(index * bytes.size, bytes)
  }

  fn sync_tapes(edit self) -> Hardware.sync_tapes {
    claim if result is :ok(:synced) {
      every tape in @tapes { not tape.needs_sync }
    }

    for edit tape in @tapes {
      tape.sync() catch e { return :ok(:failed(e)) }
    }

    :ok(:synced)
  }

  fn read_card(self, slot: Slot) -> List<u8> {
    @cards[slot].read_exact(0, @cards[slot].size()) else fail @cards[slot].error(:changed)
  }

  fn punch_card(edit self, slot: Slot, at: Size, bytes: [u8]) fails io.Error {
    write_last(@cards[slot], at, bytes)
  }

  fn sync_card(edit self, slot: Slot) -> Hardware.sync_card {
    claim if result is :ok(:synced) {
      slot < @cards.size and Disk.sync(@cards[slot].handle) returned :done
    }

    sync_contents(@cards[slot]) catch e { return :ok(:failed(e)) }
    :ok(:synced)
  }

  // A handle whose sync has failed refuses every change, so this opens another.
  fn wipe_card(edit self, slot: Slot) fails io.Error {
    @room.open_to_write(card_names[slot], create: false, durable: false).resize(0)
  }
}

// Writes the bytes in place of everything from `at` on.
fn write_last(file: io.File, at: Size, bytes: [u8]) {
  // Emptying a file gives up its place on the disk, which is slow, so this leaves a byte to write
  // over. One byte is too short to be taken for a card.
  kept = at + min(bytes.size, 1)
  if file.size() > kept { file.resize(kept) }
  file.write_at(at, bytes)
}
