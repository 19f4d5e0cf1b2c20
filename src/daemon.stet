// Listens on the socket, and gives each client a task of its own.
import error
import io
import net
import sockets
import streams
import tasks
import ./journal { Journal }
import ./peers
import ./protocol { Refusal, Reply, max_request_bytes }
import ./service { Requests, Service }

// Serves until a signal asks it to stop.
pub fn serve(folder: Path, history_folder: Path?, stall_after: Duration) {
  io.make_private_folders(folder)

  // The system releases the lock however this process ends, so it's never left stale.
  _lock = io.lock("{folder}/", 0s) catch io.Error { reason: :busy, .. } {
    fail error.other("another daemon is already serving {folder.display()}")
  }

  listener = net.listen_at("{folder}/socket")
  _ = sockets.until_signal([:int, :term], 5s, () => {
    var journal = Journal.new(history_folder)

    // A history that was only half read would be saved in place of the whole.
    history = tasks.uncanceled(forever, () => journal.load())
    with Requests = Service.new(stall_after, history) {
      tasks.cancel_when(
        () => journal.keep_saving(),
        () => {
          tasks.workers(tasks.unlimited, next: () => listener.next_client(), work: serve_client)
        },
      )

      journal.finish()
    }
  })
}

spec fn has_lost_reply() -> Bool {
  any Net.write(_, _) returned outcome { outcome is not :sent }
}

fn serve_client(client: net.Conn) {
  claim before Requests.answer(_, _) { peers.is_trusted_client(client) returned true }

  // Once a reply is lost, the client is told that no more will come, and none does. A later one
  // would be taken for the answer to an earlier request.
  claim before Net.write(_, _) { not has_lost_reply() }
  claim before net.Conn.next_line(_) { not has_lost_reply() or Net.shutdown called }

  if not peers.is_trusted_client(client) { return refuse(client, "this board is another user's") }

  sender = peers.find_sender(client) catch e { return refuse(client, e.message()) }
  var lines = streams.LineReader.new_fail_fast(max_request_bytes), is_heard = true
  loop {
    // A line that was cut short, as when its sender dies, is a failure here and is never read.
    has_line = client.next_line(edit lines) catch e {
      if is_heard and e.cause is :long_line(..) {
        refuse(client, "a request can't be over {max_request_bytes} bytes")
      }

      return
    }

    if not has_line { return }

    // A line that was read ahead takes no wait, so other clients and signals get their turn here.
    if not tasks.yield_now() { return }

    // A client may leave without its replies, or stop reading them. Its reports still count.
    reply = Requests.answer(lines.line(), sender)
    if is_heard { is_heard = send(client, reply) }
  }
}

fn refuse(client: net.Conn, reason: Str) { _ = send(client, :refused(Refusal { reason })) }

// Returns false if the client has gone or is too slow, and then tells it to expect nothing more.
fn send(client: net.Conn, reply: Reply) -> Bool {
  if Net.write(client, reply.encode() + "\n") is :sent { return true }
  Net.shutdown(client)
  false
}
