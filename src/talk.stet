// Handles one connection: it reads each line, carries out the request, and sends the reply.
import net
import shared_state
import tasks
import server/listener
import ./protocol
import ./refusal { Refusal }
import ./report
import ./state { Shared }

const max_line_size = 4096

pub const options: listener.Options = listener.Options {
  files_per_connection: 0,
  idle_timeout: 1h,  // A script may run a long measurement between two requests.
  read_timeout: 60s,
  shutdown_timeout: 4s,
  limits: tasks.Limits { cpu: :per_slice(10s), memory: 16 << 20 },
}

pub fn handle_connection(edit connection: listener.Connection) {
  loop {
    connection.mark_idle()  // A shutdown doesn't wait for a connection that is between requests.
    line = connection.read_line(max_line_size)
    answer(edit connection, line) catch Refusal(reason) {
      connection.send("ERR {reason.words()}\n")

      // The client may be speaking some other protocol.
      if reason is :unknown_command { return }
    }
  }
}

fn answer(edit connection: listener.Connection, line: [u8]) {
  request = protocol.parse(line) else return
  lines = match request {
    :query(query) => shared_state.read(Shared, state => report.answer(state.bench.rack, query))
    :action(action) =>
      shared_state.change(Shared, (state, tx) => state.act(edit tx, action, Clock.monotonic()))
  }

  connection.send(lines + "OK\n")
}

// The listener calls this whenever a connection ends, unless handle_connection returned normally.
pub fn send_goodbye(socket: net.Conn, reason: listener.EndReason) {
  match reason {
    :full => _ = Net.write(socket, "ERR full\n")
    :too_long => _ = Net.write(socket, "ERR too_long\n")
    :draining | :idle | :stopped(_) | :closed | :aborted => {}
  }
}
