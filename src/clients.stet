// What each connection has yet to be sent. Only a connection's own task writes to its socket, so
// its lines stay in order and a slow one delays nobody else.
import shared_state { Queue, Table, Tx, Visitor }
import tasks

const max_backlog = 4 << 20  // A watcher that falls more bytes behind than this is disconnected.
const mail_added = tasks.Notify.new()

pub type ClientId = distinct Int

pub fn doorbell(id: ClientId) -> tasks.Notify { mail_added.derive(Int(id)) }

data Client {
  outbox: Queue<Frozen<Text>> = Queue(),
  backlog: Int = 0,       // The number of bytes in the outbox.
  awaited: Text? = none,  // The radio whose walk has to end before the next request is read.
  is_watching: Bool = false,
  fell_behind: Bool = false,
}

fn Client.visit_tables(edit self, edit visitor: Visitor) { @outbox.visit(edit visitor) }

pub type Clients { rows: Table<ClientId, Client> = Table(), next_id: Int = 0 }

pub fn Clients.new() -> Clients { Clients {} }

pub fn Clients.visit_tables(edit self, edit visitor: Visitor) {
  @rows.visit_with_rows(edit visitor, Client.visit_tables)
}

pub fn Clients.join(edit self) -> ClientId {
  id = ClientId(@next_id)
  @next_id += 1
  @rows.put(id, Client {})
  id
}

pub fn Clients.leave(edit self, id: ClientId) { @rows.remove(id) }

pub fn Clients.send(edit self, edit tx: Tx, id: ClientId, text: Str) {
  @post(edit tx, id, Frozen.of(text))
}

fn Clients.post(edit self, edit tx: Tx, id: ClientId, take text: Frozen<Text>) {
  edit client = @rows.at_to_edit(id)
  if client.fell_behind { return }
  client.backlog += text.size
  client.outbox.push_back(text)
  tx.wake_all(doorbell(id))
}

pub fn Clients.watch(edit self, id: ClientId) { @rows.at_to_edit(id).is_watching = true }

// Sends these lines to the watchers, with a star before each so that it can't pass for a reply.
pub fn Clients.announce(edit self, edit tx: Tx, lines: Str, except: ClientId? = none) {
  watchers = @rows.keys_where((id, client) => client.is_watching and id != except)
  if watchers.is_empty() { return }

  notice = Frozen.of(lines.lines().map(line => "* {line}\n").join(""))
  for id in watchers {
    if @is_too_slow(id) { @cut_off(edit tx, id) } else { @post(edit tx, id, notice) }
  }
}

pub fn Clients.is_too_slow(self, id: ClientId) -> Bool { @rows.at(id).backlog > max_backlog }

// The client is told why, and is sent nothing after that.
pub fn Clients.cut_off(edit self, edit tx: Tx, id: ClientId) {
  @send(edit tx, id, "ERR too_slow\n")
  @rows.at_to_edit(id).fell_behind = true
}

pub fn Clients.await_walk(edit self, id: ClientId, radio: Str) {
  @rows.at_to_edit(id).awaited = radio
}

// The reply goes in each outbox at once, since another walk may begin before a client's task runs.
pub fn Clients.answer_waiters(edit self, edit tx: Tx, radio: Str, reply: Str) {
  text: Frozen<Text> = Frozen.of(reply)  // It can be long, so the waiters share one copy.
  for id in @rows.keys_where((_, client) => client.awaited == radio) {
    @rows.at_to_edit(id).awaited = none
    @post(edit tx, id, text)
  }
}

// What the connection does once it has sent its mail.
pub type Next = read_request | wait_for_walk | close

pub data Mail { text: Text, next: Next, is_watching: Bool }

pub fn Clients.has_mail(self, id: ClientId) -> Bool { not @rows.at(id).outbox.is_empty() }

pub fn Clients.take_mail(edit self, id: ClientId) -> Mail {
  edit client = @rows.at_to_edit(id)
  var text = ""
  while client.outbox.pop_front() is some(lines) { text.add(lines.value) }
  client.backlog = 0
  next: Next = if client.fell_behind {
    :close
  } else if client.awaited is none {
    :read_request
  } else {
    :wait_for_walk
  }

  Mail { text, next, is_watching: client.is_watching }
}
