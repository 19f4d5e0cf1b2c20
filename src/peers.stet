// Who is at the other end of the socket.
import net
import sockets
import unix
import ./processes { Sighting }

const root_user = 0

// Root is let in, so that a step that's run with sudo can report.
fn may_use(client_user: Int, daemon_user: Int) -> Bool {
  client_user == daemon_user or client_user == root_user
}

pub fn is_trusted_client(connection: net.Conn) -> Bool {
  claim any Sockets.peer_credentials(_) returned answer {
    if answer is :known(peer) {
      any Process.user returned own { result == (peer.user == own or peer.user == 0) }
    } else {
      not result
    }
  }

  Sockets.peer_credentials(connection) is :known(peer) and may_use(peer.user, Process.user())
}

pub fn is_trusted_daemon(connection: net.Conn) -> Bool {
  claim any Sockets.peer_credentials(_) returned answer {
    if answer is :known(peer) {
      any Process.user returned own { result == (peer.user == own or own == 0) }
    } else {
      not result
    }
  }

  Sockets.peer_credentials(connection) is :known(peer) and may_use(Process.user(), peer.user)
}

// The process that opened a connection, and the one that ran it.
pub data Sender { own: Sighting, parent: Sighting }

pub fn find_sender(connection: net.Conn) -> Sender {
  :known(peer) = Sockets.peer_credentials(connection) else panic("a trusted peer is known")
  own = Sighting.of(peer.process)
  Sender {
    own,
    parent: if own is :seen(process) { processes.find_parent(process.pid) } else { own },
  }
}

test "a board is for its own user and root" {
  expect may_use(1000, 1000) and may_use(0, 1000)
  expect not may_use(1001, 1000) and not may_use(1000, 0)
}
