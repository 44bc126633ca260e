import sim
import ./samples
import ./timer

fn new_house() -> State { State { bench: Bench.new(Rack.new(samples.house())) } }

fn State.carry_out_line(edit self, client: ClientId, line: Str) {
  var tx = Tx.for_test()
  request = protocol.parse(line) else panic("the line isn't blank")
  @carry_out(edit tx, client, request, Clock.monotonic())
}

fn State.flood_watchers(edit self, bytes: Size) {
  var tx = Tx.for_test()
  @clients.announce(edit tx, "x".repeat(bytes))
}

test "a watcher's request isn't carried out if its only answer is that it's too slow" {
  var house = new_house()
  watcher = house.clients.join()
  house.carry_out_line(watcher, "WATCH")
  for _ in 0..2 { house.flood_watchers(5 << 20) }

  house.carry_out_line(watcher, "PLACE phone hall")
  expect house.clients.take_mail(watcher).text.ends_with("x\nERR too_slow\n")
  expect house.bench.rack.inserted == new_house().bench.rack.inserted
}

test "however far behind a watcher is, its request takes effect exactly if it's told OK" {
  var house = new_house()
  watcher = house.clients.join()
  house.carry_out_line(watcher, "WATCH")
  request = each(
    "LOSS mesh laptop 60",
    "PLACE laptop hall",
    "WALK laptop hall 9 garden",
    "STOP phone",
    "POWER mesh 3",
  )
  if request == "STOP phone" { house.carry_out_line(watcher, "WALK phone hall 9 garden") }
  _ = house.clients.take_mail(watcher)

  // A notice has 3 more bytes than its line, so this ends just under, at or just over the limit.
  house.flood_watchers((4 << 20) - each(4, 3, 2))
  for _ in 0..each(0, 1, 2) { house.flood_watchers(1) }

  before = (copy house.bench.rack.inserted, copy house.bench.rack.powers, house.bench.next_step())
  house.carry_out_line(watcher, request)
  has_changed =
    (house.bench.rack.inserted, house.bench.rack.powers, house.bench.next_step()) != before
  mail = house.clients.take_mail(watcher)
  expect mail.text.lines().last() == if has_changed { "OK" } else { "ERR too_slow" }
  expect (mail.next is :close) != has_changed
}

test "a step that panics ends its walk as failed, and not the server" {
  sim.allow_panics(1)
  var house = new_house()
  client = house.clients.join()
  house.carry_out_line(client, "WALK phone hall 0.1 lounge")
  house.carry_out_line(client, "WAIT phone")

  // This stands in for a bug. The walk has arrived without being ended, so it has no next step.
  _ = house.bench.step_walk("phone")
  with Shared = shared_state.new(house, State.visit_tables) {
    _ = tasks.within(1s, timer.run)
    mail = shared_state.change(Shared, (state, _) => state.clients.take_mail(client))
    expect mail.text.ends_with("OK\nERR failed\n")
    expect shared_state.read(Shared, state => state.bench.next_step()) is none
  }
}

test "a walk that fails still lists what its steps changed" {
  var house = new_house(), tx = Tx.for_test()
  client = house.clients.join()
  house.carry_out_line(client, "LOSS router laptop 40.2")
  house.carry_out_line(client, "WALK phone hall 0.1 garden 60 garden")
  house.carry_out_line(client, "WAIT phone")
  house.step_walk(edit tx, "phone")
  _ = house.clients.take_mail(client)

  house.end_walk(edit tx, "phone", :failed)
  reply = house.clients.take_mail(client).text
  expect reply.starts_with("PATH router laptop 50.10 was 40.10 shared\n")
  expect reply.ends_with("from router\nERR failed\n")
}

test "a walk that fails still counts its held steps" {
  var house = new_house(), tx = Tx.for_test()
  client = house.clients.join()
  house.carry_out_line(client, "WALK phone hall 0.3 lounge")
  house.carry_out_line(client, "POWER router 30")
  for _ in 0..2 { house.step_walk(edit tx, "phone") }
  house.end_walk(edit tx, "phone", :failed)
  _ = house.clients.take_mail(client)

  house.carry_out_line(client, "WAIT phone")
  expect house.clients.take_mail(client).text == "HELD 1\nERR failed\n"
}
