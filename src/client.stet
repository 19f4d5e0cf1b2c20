// Asks the daemon one thing.
import error
import json
import net
import streams
import system
import tasks
import ./peers
import ./protocol { Reply, Request }

// A script shouldn't hang on a daemon that has been stopped.
const patience = 10s

pub fn ask(folder: Path, request: Request) -> Reply {
  claim before net.Conn.add(_, _) { peers.is_trusted_daemon returned true }

  tasks.limit_waits(patience, () => {
    daemon = net.connect_at("{folder}/socket")
    if not peers.is_trusted_daemon(daemon) { fail error.other("it's another user's") }

    // The daemon may have refused and hung up already. Its reason can still be read.
    daemon.add(json.encode(request) + "\n") catch error.Error { cause: :gone, .. } {}
    var lines = streams.LineReader.new(system.no_limit)
    if not daemon.next_line(edit lines) { fail error.other("it hung up") }
    json.decode<Reply>(lines.line())
  })
}
