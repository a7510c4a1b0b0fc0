// The daemon's folder, and whether it's still this daemon's.
import error
import io
import ./protocol
import ./strays { Mark }

// The lock doesn't keep a second daemon out of a folder that has been removed or replaced. But that
// daemon has to make a socket of its own, which this one can tell from the one that it made.
pub type Home { pub readonly folder: Path, pub readonly mark: Mark, socket: io.Stat }

// Call this once the daemon is listening.
pub fn Home.new(folder: Path) -> Home {
  claim if succeeds { result.folder == folder }

  socket = io.stat(protocol.socket_in(folder)) else fail error.other("the socket has been removed")
  mark = Mark.of(io.stat(folder) else fail error.other("the folder has been removed"))
  Home { folder, mark, socket }
}

pub fn Home.require_own(self) {
  // Offers still have to end while the folder is away, or the disk is failing.
  found = (io.stat(protocol.socket_in(@folder)) catch _ { return }) else return
  if not found.is_same_file(@socket) {
    fail error.other(
      "{@folder.display()} is no longer this daemon's, since its socket was replaced"
    )
  }
}
