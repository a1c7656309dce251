// Marks the user's census as in use, so that no save takes it for a leftover and removes it.
import file_details
import file_trees
import io
import system { Disk }

// A save, of the output or of a card, removes a file that has its hidden file's name, unless this
// byte of it is locked. `file_changes.create_temp` documents the number.
const in_use_byte = 1 << 62

// Holds that lock while the file is open, if the file may have such a name. No other is locked, as
// that could get in an editor's way.
pub fn keep_from_saves(file: io.File, path: Path) {
  is_hidden = has_hidden_name(path) catch _ { true }  // If it can't be told, it may have.
  if not is_hidden and file_details.metadata_of(file).links <= 1 { return }

  // Without the lock, a hard link's other name may go, but the one that was given stays.
  if Disk.lock(file.handle, in_use_byte, 1, :shared) is :failed(reason) and is_hidden {
    fail file.error(reason)
  }
}

fn has_hidden_name(path: Path) -> Bool {
  real = io.real_path(path)
  file_trees.is_unfinished(real.cut_last('/').1 else real)
}
