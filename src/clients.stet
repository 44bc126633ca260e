// What each connection has yet to be sent. Only a connection's own task writes to its socket, so
// its lines stay in order and a slow one delays nobody else.
import shared_state { Queue, Table, Tx, Visitor }
import tasks

const mail_added = tasks.Notify.new()

pub type ClientId = distinct Int

pub fn doorbell(id: ClientId) -> tasks.Notify { mail_added.derive(Int(id)) }

// `awaited` is the radio whose walk has to end before the client's next request is read.
data Client { outbox: Queue<Text> = Queue(), awaited: Text? = none }

fn Client.visit_tables(edit self, edit visitor: Visitor) { @outbox.visit(edit visitor) }

pub type Clients { rows: Table<ClientId, Client> = Table(), next_id: Int = 0 }

pub fn Clients.new() -> Clients { Clients {} }

pub fn Clients.visit_tables(edit self, edit visitor: Visitor) {
  @rows.visit_with_rows(edit visitor, Client.visit_tables)
}

pub fn Clients.join(edit self) -> ClientId {
  id = ClientId(@next_id)
  @next_id += 1
  @rows.put(id, Client {})
  id
}

pub fn Clients.leave(edit self, id: ClientId) { @rows.remove(id) }

pub fn Clients.send(edit self, edit tx: Tx, id: ClientId, text: Str) {
  @rows.at_to_edit(id).outbox.push_back(text)
  tx.wake_all(doorbell(id))
}

pub fn Clients.await_walk(edit self, id: ClientId, radio: Str) {
  @rows.at_to_edit(id).awaited = radio
}

// The reply goes in each outbox at once, since another walk may begin before a client's task runs.
pub fn Clients.answer_waiters(edit self, edit tx: Tx, radio: Str, reply: Str) {
  for id in @rows.keys_where((_, client) => client.awaited == radio) {
    @rows.at_to_edit(id).awaited = none
    @send(edit tx, id, reply)
  }
}

// What the connection does once it has sent its mail.
pub type Next = read_request | wait_for_walk

pub data Mail { text: Text, next: Next }

pub fn Clients.has_mail(self, id: ClientId) -> Bool { not @rows.at(id).outbox.is_empty() }

pub fn Clients.take_mail(edit self, id: ClientId) -> Mail {
  edit client = @rows.at_to_edit(id)
  var text = ""
  while client.outbox.pop_front() is some(lines) { text.add(lines) }
  Mail { text, next: if client.awaited is none { :read_request } else { :wait_for_walk } }
}
