// Handles one connection: it reads each line, carries out the request, and sends the reply.
import net
import shared_state
import tasks
import server/listener
import ./clients { ClientId, doorbell }
import ./protocol { Request }
import ./refusal { Refusal }
import ./state { Shared }
import ./timer

const max_line_size = 4096
const max_silence = 1h  // A script may run a long measurement between two requests.
const request_limits: tasks.Limits = tasks.Limits { cpu: :per_slice(10s), memory: 16 << 20 }

pub const options: listener.Options = listener.Options {
  files_per_connection: 0,
  idle_timeout: max_silence,
  shutdown_timeout: 4s,

  // A reset would lose the replies that are still on their way. So a slow reader may go on sending
  // after its connection has ended, and the limits are each request's and not the connection's.
  close_wait: max_silence,
  limits: tasks.Limits { cpu: :per_slice(forever) },
}

// However a connection ends, its Session is dropped, and that runs the cleanup.
unique type Session { id: ClientId } cleanup leave(id)

fn leave(id: ClientId) {
  shared_state.change(Shared, (state, _) => state.clients.leave(id))
}

pub fn handle_connection(edit connection: listener.Connection) {
  session = Session { id: shared_state.change(Shared, (state, _) => state.clients.join()) }

  // Returning closes the connection in good order, so the earlier replies still arrive.
  converse(edit connection, session.id) catch tasks.StopReport(_) {}
}

fn converse(edit connection: listener.Connection, id: ClientId) {
  loop {
    mail = shared_state.change(Shared, (state, _) => state.clients.take_mail(id))
    connection.send(mail.text)
    connection.flush()      // The next request may take long, or never finish.
    connection.mark_idle()  // A shutdown doesn't wait for a connection that is between replies.

    // A watcher may only listen. TCP keepalive drops a dead one.
    if mail.is_watching { connection.idle_timeout = forever }
    match mail.next {
      :close => return
      :wait_for_walk => wait_for_mail(edit connection, id)
      :read_request => serve_request(edit connection, id) catch Refusal(reason) {
        connection.send("ERR {reason.words()}\n")

        // The client may be speaking some other protocol, or have more such requests in line.
        if reason is :unknown_command | :too_costly { return }
      }
    }
  }
}

// Carries out the next request, or returns early if mail comes first.
fn serve_request(edit connection: listener.Connection, id: ClientId) {
  line = connection.read_line_or(max_line_size, doorbell(id), () => has_mail(id)) else return
  request = protocol.parse(line) else return
  carry_out(request_limits, id, request)
}

// A request that passes a limit is refused. One that panics or is cut short by a shutdown fails
// with a StopReport. Neither has changed anything.
fn carry_out(limits: tasks.Limits, id: ClientId, request: Request) {
  // Mail is Frozen, and a request isn't charged for what it leaves in the outboxes.
  tasks.isolated(limits, count_frozen: false, () => {
    // STOP doesn't wait, since it's the way out if the server can't keep up with its walks.
    if request is :query(_) | :action(_) { timer.wait_for_due_steps() }
    if tasks.is_canceled() { fail listener.EndReason.draining }

    now = Clock.monotonic()
    shared_state.change(Shared, (state, tx) => state.carry_out(edit tx, id, request, now))
  }) catch tasks.StopReport(stop) {
    // If the stop came after the commit, the request stands and its reply is in the mail.
    if stop.had_side_effect { return }
    if stop.reason is :cpu | :memory { fail Refusal.too_costly }
    fail stop
  }
}

// A script that has closed its sending side still gets its reply, so that doesn't end the wait.
fn wait_for_mail(edit connection: listener.Connection, id: ClientId) {
  while connection.wait_for(doorbell(id), 1s, () => has_mail(id)) is not :condition_met {
    if listener.is_draining() { fail listener.EndReason.draining }

    // After a close, `wait_for` no longer looks at the socket. TCP keepalive breaks it if the
    // script has really gone.
    if Net.peek(connection.socket) is :broken { fail listener.EndReason.aborted }
  }
}

fn has_mail(id: ClientId) -> Bool {
  shared_state.read(Shared, state => state.clients.has_mail(id))
}

// The listener calls this whenever a connection ends, unless handle_connection returned normally.
pub fn send_goodbye(socket: net.Conn, reason: listener.EndReason) {
  match reason {
    :full => _ = Net.write(socket, "ERR full\n")
    :too_long => _ = Net.write(socket, "ERR too_long\n")
    :draining | :idle | :stopped(_) | :closed | :aborted => {}
  }
}
