// Handles one connection: it reads each line, carries out the request, and sends the reply.
import net
import shared_state
import tasks
import server/listener
import ./clients { ClientId, doorbell }
import ./protocol
import ./refusal { Refusal }
import ./state { Shared }
import ./timer

const max_line_size = 4096

pub const options: listener.Options = listener.Options {
  files_per_connection: 0,
  idle_timeout: 1h,  // A script may run a long measurement between two requests.
  read_timeout: 60s,
  shutdown_timeout: 4s,
  limits: tasks.Limits { cpu: :per_slice(10s), memory: 16 << 20 },
}

// However a connection ends, its Session is dropped, and that runs the cleanup.
unique type Session { id: ClientId } cleanup leave(id)

fn leave(id: ClientId) {
  shared_state.change(Shared, (state, _) => state.clients.leave(id))
}

pub fn handle_connection(edit connection: listener.Connection) {
  session = Session { id: shared_state.change(Shared, (state, _) => state.clients.join()) }
  loop {
    mail = shared_state.change(Shared, (state, _) => state.clients.take_mail(session.id))
    connection.send(mail.text)
    connection.mark_idle()  // A shutdown doesn't wait for a connection that is between replies.

    // A watcher may only listen. TCP keepalive drops a dead one.
    if mail.is_watching { connection.idle_timeout = forever }
    match mail.next {
      :close => return
      :wait_for_walk => wait_for_mail(edit connection, session.id)
      :read_request => serve_request(edit connection, session.id) catch Refusal(reason) {
        connection.send("ERR {reason.words()}\n")

        // The client may be speaking some other protocol.
        if reason is :unknown_command { return }
      }
    }
  }
}

// Carries out the next request, or returns early if mail comes first.
fn serve_request(edit connection: listener.Connection, id: ClientId) {
  line = connection.read_line_or(max_line_size, doorbell(id), () => has_mail(id)) else return
  request = protocol.parse(line) else return

  // STOP doesn't wait, since it's the way out if the server can't keep up with its walks.
  if request is :query(_) | :action(_) { timer.wait_for_due_steps() }
  if tasks.is_canceled() { fail listener.EndReason.draining }

  now = Clock.monotonic()
  shared_state.change(Shared, (state, tx) => state.carry_out(edit tx, id, request, now))
}

// A script that has closed its sending side still gets its reply, so that doesn't end the wait.
fn wait_for_mail(edit connection: listener.Connection, id: ClientId) {
  connection.flush()
  while connection.wait_for(doorbell(id), 1s, () => has_mail(id)) is not :condition_met {
    if listener.is_draining() { fail listener.EndReason.draining }

    // After a close, `wait_for` no longer looks at the socket. TCP keepalive breaks it if the
    // script has really gone.
    if Net.peek(connection.socket) is :broken { fail listener.EndReason.aborted }
  }
}

fn has_mail(id: ClientId) -> Bool {
  shared_state.read(Shared, state => state.clients.has_mail(id))
}

// The listener calls this whenever a connection ends, unless handle_connection returned normally.
pub fn send_goodbye(socket: net.Conn, reason: listener.EndReason) {
  match reason {
    :full => _ = Net.write(socket, "ERR full\n")
    :too_long => _ = Net.write(socket, "ERR too_long\n")
    :draining | :idle | :stopped(_) | :closed | :aborted => {}
  }
}
