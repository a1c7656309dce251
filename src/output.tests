import file_details { chmod, make_hard_link, make_symlink }
import system { FakeDisk }
import ./fakes { FakeHardware, open_to_sort }
import ./hardware { Hardware }

with Hardware = FakeHardware {}, Fs, Disk, FileInfo, FileControl = FakeDisk.new()

fn make_room() { _ = open_to_sort("rooms/one") }

fn chosen(name: Path) -> Choice { choose(name, "rooms/one", io.stat("goblins.tsv")) }

fn nobody() -> Ledger {
  Ledger { ..Ledger.new(ledger.Job { goblins: 0, memory: 4, seed: 1 }), stage: :finished }
}

fn save_nobody(choice: Choice) {
  (lock, _) = folder.lock_to_sort("rooms/one")
  choice.for_room(lock).save(nobody())
}

test "a file may be old, new, or in a room that isn't made yet, and choosing it changes nothing" {
  io.save("old.tsv", "last year's")
  names: List<Path> = ["old.tsv", "tape-a", "rooms/one/new.tsv", "/here/rooms//one/new.tsv"]
  choice = chosen(names[each(0..names.size)])
  expect io.list_names(".") == ["old.tsv"] and io.read_text("old.tsv") == "last year's"

  make_room()
  save_nobody(choice)
  expect io.read_text(choice.path) == "name\tnumber\tclan\ttrade\tage\tteeth\tshinies\n"
}

test "a file that can't be used is refused by name" {
  if each(false, true) { make_room() }
  io.make_folders("locked")
  chmod("locked", 0o555)
  io.save("read-only.tsv", "")
  chmod("read-only.tsv", 0o444)
  make_symlink("gone.tsv", "dangling")
  names: List<Path> = [
    "nowhere/new.tsv", "rooms/one/deeper/new.tsv", "rooms/one/new.tsv/", "rooms/one/new.tsv/.",
    "rooms/one", "rooms", "locked", "locked/new.tsv", "read-only.tsv", "read-only.tsv/new.tsv",
    "dangling", "/dev/null",
  ]

  for name in names {
    _ = chosen(name) catch e {
      expect "{e}".contains(name.display())
      continue
    }

    panic("{name} was accepted")
  }
}

test "a room's own file is refused, even before it's made" {
  if each(false, true) { make_room() }
  expect chosen("rooms/one/tape-a") fails Unusable.room_file("rooms/one/tape-a")
  expect chosen("./rooms//one/checkpoint-2") fails Unusable.room_file(_)
}

test "a room's file and the census are refused by any name" {
  make_room()
  io.save("goblins.tsv", "goblins")
  expect chosen("goblins.tsv") fails Unusable.census("goblins.tsv")
  target: Path = if each(false, true) { "goblins.tsv" } else { "rooms/one/tape-d" }
  if each(false, true) { make_symlink(target, "link") } else { make_hard_link(target, "link") }
  expect chosen("link") fails Unusable(:census(_) | :room_file(_))
}

test "so is a name that only leads to one by the time of the save" {
  Fs.ignores_case = true
  io.save("goblins.tsv", "goblins")
  (shouted, linked) = (chosen("rooms/one/TAPE-A"), chosen("link"))
  make_room()
  make_symlink("goblins.tsv", "link")
  expect save_nobody(shouted) fails Unusable.room_file(_)
  expect save_nobody(linked) fails Unusable.census(_)
  expect io.read_text("rooms/one/tape-a") == "" and io.read_text("goblins.tsv") == "goblins"
}
