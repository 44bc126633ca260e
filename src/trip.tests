import ./refusal { Refusal }
import ./samples
import ./units { Db }

fn part(radio: Name, first_room: Name, legs: [(route.LegTime, Name)]) -> WalkPart {
  WalkPart { radio, first_room, legs: legs.map(((time, room)) => Leg { time, room }) }
}

fn wanted_at(trip: Trip, at: Seconds) -> List<List<Db>> {
  trip.parts_at(at).map(targets => targets.map(it => Db(it.wanted)))
}

test "a trip lasts as long as its longest route, and the other radio waits in its last room" {
  laptop = part("laptop", "bedroom", [(0.5, "hall"), (0.5, "garden")])
  phone = part("phone", "lounge", [(1, "lounge"), (2, "hall")])
  trip = Trip.new(samples.house(), [laptop, phone])
  expect trip.length() == 3 and trip.paths() == [1, 3, 0, 2]
  expect trip.room_times() == [0, 0.5, 1, 3]
  expect wanted_at(trip, 0.5) == [[62, 63], [48, 78]]
  expect wanted_at(trip, 2) == [[97, 88], [55, 70.5]]
  expect wanted_at(trip, 3) == [[97, 88], [62, 63]]
}

test "a radio can't have two routes, even if one stands still" {
  parts = [part("phone", "hall", []), part("phone", "hall", [(1, "garden")])]
  expect Trip.new(samples.house(), parts) fails Refusal.twice("router", "phone")
}
