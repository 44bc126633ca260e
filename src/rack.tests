import ./samples

type HouseRelay = Int where 0 <= it < 32

fn new_house() -> Rack { Rack.new(samples.house()) }

test "a move that would overload a receiver is refused" {
  var house = new_house()
  expect house.move_to(Set()) fails Refusal.overload("router")
  expect house.inserted.size == 32
}

test "replaying the switches never shows an overload" (moves: List<List<HouseRelay>>) {
  var house = new_house(), replayed = copy house.inserted
  for relays_out in moves {
    target = new_house().inserted.filter(id => not relays_out.any(relay => relay == id))
    switches = house.move_to(target) catch _ { continue }
    for switch in switches {
      expect replayed.has(switch.relay) != switch.goes_in
      if switch.goes_in { replayed.add(switch.relay) } else { replayed.swap_remove(switch.relay) }
      expect power.first_overloaded(house.hardware.value, house.powers, replayed) is none
    }

    expect replayed == house.inserted
  }
}

test "loss moves from one attenuator to another without a gap" {
  // The trunk's 20.2 dB step is relay 1, and a1's 31.5 dB step is relay 8. The path from the router
  // to the phone needs one of them, besides the trunk's 10 dB step.
  var house = new_house()
  others = Set.of(List.filled_by(23, at => at + 9) + [0, 6])
  expect house.move_to(others) fails Refusal.overload("router")
  _ = house.move_to(others.union(Set.of([1])))
  expect house.move_to(others.union(Set.of([8])))
    == [Switch { relay: 8, goes_in: true }, Switch { relay: 1, goes_in: false }]
}
