// The file that `--output` names, in which the sorted census is saved.
import file_changes
import io
import ./folder { RoomLock }
import ./hardware { Hardware }
import ./ledger { Ledger }
import ./sorted_list

// A file that could be used when the sort began. `census` is the file that `--census` named.
pub type Choice { path: Path, room: Path, census: io.Stat? }

// That file, for a sort that has locked its room.
pub type Output { choice: Choice, room: read RoomLock }

pub type Unusable =
  | not_file(path: Text)
  | room_file(path: Text)
  | census(path: Text)
  | taken(path: Text)
  | unchecked(path: Text, cause: LogLine)

pub Unusable is Shown {
  fn text(self) -> LogLine {
    match self {
      :not_file(path) => "{path}: the output has to be a regular file"
      :room_file(path) => "{path}: the output can't be one of the room's own files"
      :census(path) => "{path}: the output can't be the census that's being sorted"
      :taken(path) => {
        "{path}: it's already there, and may be your census, so give --census or another name"
      }
      :unchecked(path, cause) => {
        "{path}: it's already there, and can't be checked ({cause}), so give --census or another name"
      }
    }
  }
}

// Fails if it can already be told that the file can't be used. It leaves every file as it was.
pub fn choose(path: Path, room: Path, census: io.Stat?) -> Choice {
  if not is_place_for_file(path, room) { fail Unusable.not_file(path.display()) }
  choice = Choice { path, room, census }
  choice.refuse_protected()

  // A save can't be tried in a room that hasn't been made yet.
  is_in_new_room =
    not io.exists(room) and path.name() is some(name) and io.is_within("{room}/{name}", path)
  if not is_in_new_room { rehearse(path) }
  choice
}

// Whether it's a regular file, or a free name that could be one once the room has been made.
fn is_place_for_file(path: Path, room: Path) -> Bool {
  if io.stat_no_follow(path) is not none { return io.stat(path)?.kind == :file }
  is_folder_name = ["/", "/.", "/.."].any(ending => path.display().ends_with(ending))
  not is_folder_name and not io.is_within(room, path)
}

fn Choice.refuse_protected(self) {
  if folder.is_room_file(@path, @room) { fail Unusable.room_file(@path.display()) }
  if @census is some(census) and io.stat(@path) is some(stat) and stat.is_same_file(census) {
    fail Unusable.census(@path.display())
  }
}

type Rehearsed {}

// Begins a save and gives it up, which finds a folder that's missing or a lack of permission.
fn rehearse(path: Path) {
  file_changes.save_by_writer(path, (edit _draft) => fail Rehearsed {}) catch Rehearsed(_) {}
}

pub fn Choice.for_room(self, room: RoomLock) -> Output { Output { choice: self, room } }

// With `--census` left out, any file may be the user's census, edited since. So a file's room only
// replaces one that has nothing to lose. The room is left as it is.
pub fn Output.refuse_possible_census(self, ledger: Ledger) {
  path = @choice.path
  if ledger.job.own is none or @choice.census is not none { return }
  if io.stat(path) is not some(stat) or stat.size == 0 { return }
  is_list = {
    ledger.stage is :finished
      and with Hardware = @room.open_to_read() { sorted_list.is_in(path, ledger) }
  } catch e {
    fail Unusable.unchecked(path.display(), "{e}")
  }

  if not is_list { fail Unusable.taken(path.display()) }
}

// The list is written beside the file, and only takes its place if the roll call passes.
pub fn Output.save(self, finished: Ledger) {
  claim if succeeds { sorted_list.write(finished) returned _ }

  // The name may lead somewhere else by now, as room/TAPE-A does on a disk that ignores case.
  @choice.refuse_protected()
  file_changes.save_by_writer(@choice.path, (edit draft) => {
    sorted_list.write(finished, edit draft)

    // The file may have been written since the sort began, so this comes as late as it can.
    @refuse_possible_census(finished)
  })
}
