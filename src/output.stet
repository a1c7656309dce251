// The file that `--output` names, in which the sorted census is saved.
import file_changes
import ./ledger { Ledger }
import ./roll_call

// The list is written beside the file, and only takes its place if the roll call passes.
pub fn save(path: Path, finished: Ledger) {
  file_changes.save_by_writer(path, (edit draft) => roll_call.write(finished, edit draft))
}
