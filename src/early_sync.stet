// Syncs the tapes on another thread while the machine works, so that a checkpoint's own sync finds
// little left to do. It never stands in for that sync.
import cores
import io
import ./polyphase { Drive }
import ./tape_file

pub locked port Crew = cores.Crew<Drive>

// `tapes` has handles of its own. `failure` is the first that any sync has had.
pub port type Handles { tapes: List<io.File>, failure: io.Error? = none }

pub locked port Syncs = Handles

pub fn Handles.new(take tapes: List<io.File>) -> Handles { Handles { tapes } }

pub fn Handles.sync(edit self, drive: Drive) {
  if @failure is none {
    tape_file.sync_contents(@tapes[drive]) catch e { @failure = e }
  }
}

pub fn Handles.failure_so_far(edit self) -> io.Error? { @failure }

// Returns false if the last sync is still under way.
pub fn start(drive: Drive) -> Bool { Crew.start(drive) }

// Waits for a sync that's under way, and fails if any has failed. A system may report lost data to
// just one sync, so call this after a checkpoint's own sync, and before its card is finished.
pub fn finish() {
  if Syncs.failure_so_far() is some(failure) { fail failure }
}
