// Starts the daemon's parts, and stops them at a signal.
import error
import file_details
import io
import net
import semaphore
import sockets
import system
import tasks
import unix
import zone
import ./home { Home }
import ./progress { Progress, Tracker }
import ./protocol
import ./register_command { RegisterCommand }
import ./server { Server }
import ./store { Held, Latest, Writing }
import ./updater

const shutdown_grace = 10s

pub fn run(folder: Path, command: RegisterCommand, head_office_user: Int?) {
  // The daemon starts from the book that's in the folder where it saves.
  claim before Held.new(held) {
    last store.load(folder) returned loaded and identical(held, loaded)
  }

  claim before Server.serve(serving, _) { serving.home.folder == folder }

  // Head office is the user that was named, or else the daemon's own.
  claim before Server.serve(serving, _) {
    if head_office_user is some(named) {
      serving.head_office_user == named
    } else {
      last Process.user returned own and serving.head_office_user == own
    }
  }

  // For a name that ends in . or .., `make_folder` fails with `invalid`, and not with `exists`.
  if not io.exists(folder) {
    file_details.make_folder(folder, 0o750) catch io.Error { reason: :exists, .. } {}
  }

  // The system releases the lock however this process ends, so it's never left stale.
  _lock = io.lock("{folder}/lock", 0s) catch io.Error { reason: :busy, .. } {
    fail error.other("another daemon is using {folder.display()}")
  }

  local = zone.local(system.time_zone())
  book = store.load(folder)
  listener = net.listen_at(protocol.socket_in(folder))
  file_details.chmod(protocol.socket_in(folder), 0o660)
  home = Home.new(folder)
  server = Server { home, head_office_user: head_office_user else Process.user(), local }

  with Latest = Held.new(book), Writing = semaphore.Semaphore.new(1), Progress = Tracker.new() {
    _ = sockets.until_signal([:term, :int, :hup], shutdown_grace, () => {
      // The last side starts first, so `status` is right from the first request.
      (_, failure) = tasks.race(
        () => server.serve(listener),
        () => {
          updater.run(home, command, local) catch e { return some(e) }
          none
        },
      )

      if failure is some(e) { fail e }
    })
  }
}
