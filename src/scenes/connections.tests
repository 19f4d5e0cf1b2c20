// Clients that are another user's, slow to read or refused.
import json
import net
import sockets { Credentials }
import tasks
import server/scenarios { CommandResult, run_command }
import ../main { from_script, machine_with_script, read_replies, script_pid, tree, with_daemon }
import ../protocol { Query, Request }

with Machine = machine_with_script()

type Seconds = Int where 0 <= it <= 200

test "neither the daemon nor a client deals with another user" with scenarios {
  with_daemon(() => {
    root = Credentials { process: script_pid, user: 0, group: 0 }

    // The client checks first, and then the daemon.
    Sockets.peer_credentials.answer_next(:known(root))
    Sockets.peer_credentials.answer_next(:known(Credentials { ..root, user: 1000 }))
    expect run_command("finish a")
      == CommandResult { exit_code: 1, stderr: "board: this board is another user's\n" }

    Sockets.peer_credentials.answer_next(:unknown)
    expect run_command("finish a").exit_code == 3
    expect tree("").children.is_empty()
  })
}

test "a client that's slow to read a long status isn't left waiting for the rest" with scenarios {
  with_daemon(() => {
    daemon = net.connect_at("run/socket")
    for n in 0..200 {
      daemon.add(`{"type":"finish","task":"` + "{n}".pad_start(255, 'x') + `"}` + "\n")
    }

    expect read_replies(daemon, 200).size == 200
    daemon.add(`{"type":"status"}` + "\n")
    _ = tasks.sleep(1m)
    expect read_replies(daemon, 1).is_empty()
  })
}

test "however long a client pauses, its replies come in step or it's hung up on" (pause: Seconds)
    with scenarios {
  with_daemon(() => {
    // Each of these is refused by its name. Together, the refusals are more than the socket holds.
    names = List.filled_by(300, n => "{n}".pad_start(200, 'x'))
    daemon = net.connect_at("run/socket")
    daemon.add(names.map(name => json.encode(Request.status(Query { task: name })) + "\n").join(""))
    _ = tasks.sleep(1s * pause)

    replies = read_replies(daemon, names.size)
    for at, reply in replies {
      expect reply is :refused(why) and why.reason.ends_with(names[at])
    }

    expect pause >= 30 or replies.size == names.size
  })
}

test "a refusal is shown even if the daemon hangs up before the request is all sent"
    with scenarios {
  with_daemon(() => {
    expect run_command("report {"x".repeat(300_000)}")
      == CommandResult { exit_code: 1, stderr: "board: a request can't be over 65536 bytes\n" }
  })
}

test "a command tells why its connection was refused, however much it has sent" with scenarios {
  with_daemon(() => {
    user = each(0, 1000)
    name = "x".repeat(each(1, 60_000, 70_000, 300_000))
    root = Credentials { process: script_pid, user: 0, group: 0 }
    Sockets.peer_credentials.answer_next(:known(root))
    Sockets.peer_credentials.answer_next(:known(Credentials { ..root, user }))

    // If the user is let in, the daemon then fails to look its process up.
    Machine.process.answer_next(:failed(:too_many))
    refused = run_command(from_script("finish {name}"))
    expect refused.exit_code == 1
    expect refused.stderr.contains(if user == 0 { "can't check on" } else { "another user's" })
  })
}
