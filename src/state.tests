import ./samples

fn new_house() -> State { State { bench: Bench.new(Rack.new(samples.house())) } }

fn State.ask(edit self, client: ClientId, line: Str) {
  var tx = Tx.for_test()
  request = protocol.parse(line) else panic("the line isn't blank")
  @carry_out(edit tx, client, request, Clock.monotonic())
}

fn State.flood_watchers(edit self, bytes: Size) {
  var tx = Tx.for_test()
  @clients.announce(edit tx, "x".repeat(bytes))
}

test "a watcher's request isn't carried out if its only answer is that it's too slow" {
  var house = new_house()
  watcher = house.clients.join()
  house.ask(watcher, "WATCH")
  for _ in 0..2 { house.flood_watchers(5 << 20) }

  house.ask(watcher, "PLACE phone hall")
  expect house.clients.take_mail(watcher).text.ends_with("x\nERR too_slow\n")
  expect house.bench.rack.inserted == new_house().bench.rack.inserted
}
