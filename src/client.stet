// Sends one request to the daemon.
import error
import json
import net
import streams
import system
import tasks
import ./protocol { Reply, Request }
import ./refusal { refuse }

const timeout = 1m

// Fails only if nothing was sent.
pub fn ask(folder: Path, request: Request) -> Reply {
  line = "{json.encode(request)}\n"
  if line.size > protocol.max_request_bytes { fail refuse("the request is over 16 MiB") }

  tasks.limit_waits(timeout, () => {
    daemon = net.connect_at(protocol.socket_in(folder)) catch e {
      fail error.other("can't reach a daemon in {folder.display()}: {e}")
    }

    exchange(daemon, line) catch e { :failed("the daemon didn't answer: {e}") }
  })
}

fn exchange(daemon: net.Conn, line: Str) -> Reply {
  daemon.add(line)
  var lines = streams.LineReader.new(system.no_limit)
  if not daemon.next_line(edit lines) { fail error.other("it hung up") }
  json.decode<Reply>(lines.line())
}
