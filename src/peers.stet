// Who may be at the other end of the socket.
import net
import sockets
import unix
import ./processes { Pid }

const root_user = 0

// Root is let in, so that a step that's run with sudo can report.
fn may_use(client_user: Int, daemon_user: Int) -> Bool {
  client_user == daemon_user or client_user == root_user
}

pub fn is_trusted_client(connection: net.Conn) -> Bool {
  Sockets.peer_credentials(connection) is :known(peer) and may_use(peer.user, Process.user())
}

pub fn is_trusted_daemon(connection: net.Conn) -> Bool {
  Sockets.peer_credentials(connection) is :known(peer) and may_use(Process.user(), peer.user)
}

// Returns none if the peer is outside this process's PID namespace.
pub fn pid_of(connection: net.Conn) -> Pid? {
  :known(peer) = Sockets.peer_credentials(connection) else return none
  Pid.of(peer.process)
}

test "a board is for its own user and root" {
  expect may_use(1000, 1000) and may_use(0, 1000)
  expect not may_use(1001, 1000) and not may_use(1000, 0)
}
