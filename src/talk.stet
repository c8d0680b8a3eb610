// Handles one connection: it reads each request, and sends the replies.
import net
import server/listener
import ./calls
import ./protocol { Reply, Request }
import ./refusal { Refusal }

const max_line_size = 1 << 20

pub const options: listener.Options = listener.Options {
  shutdown_timeout: 4s,
  files_per_connection: 0,
  memory_per_connection: 8 * max_line_size,
}

pub fn handle_connection(edit connection: listener.Connection) {
  loop {
    connection.mark_idle()  // A shutdown doesn't wait for a connection that is between requests.
    line = connection.read_line(max_line_size)
    request = protocol.parse(line) catch bad {
      connection.send(protocol.reply_line(bad.id, protocol.bad_request(bad.problem)))

      // With no id, the client may be speaking another protocol, so its later lines mustn't run.
      if bad.id is none { return }
      continue
    }

    reply = respond(edit connection, request) catch Refusal(refusal) { protocol.refused(refusal) }
    connection.send(protocol.reply_line(request.id, reply))
  }
}

fn respond(edit connection: listener.Connection, request: Request) -> Reply {
  match request.call.value {
    :start(call) => calls.plan_start(call)
    :model(call) => calls.show_model(call.house)
    :fit(call) => calls.fit(call.house, progress => {
      connection.send(protocol.reply_line(request.id, :progress(progress)))
    })
    :history(call) => calls.save_history(call)
  }
}

pub fn send_goodbye(socket: net.Conn, reason: listener.EndReason) {
  problem = match reason {
    :too_long => protocol.bad_request("a line may have at most {max_line_size} bytes")
    :full => protocol.refused(:busy)
    :draining | :idle | :stopped(_) | :closed | :aborted => return
  }

  _ = Net.write(socket, protocol.reply_line(none, problem))
}
