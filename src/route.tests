import ./samples

fn wanted_at(route: Route, at: Seconds) -> List<Db> {
  route.targets_at(at).map(it => Db(it.wanted))
}

test "a walk is in each room at its time, and moves evenly between them" {
  legs = [
    Leg { time: 2, room: "hall" },
    Leg { time: 5, room: "hall" },
    Leg { time: 0.3, room: "bedroom" },
  ]
  route = Route.new(samples.house(), "phone", "lounge", legs)
  expect route.length() == 7.3 and route.paths() == [0, 2]
  expect wanted_at(route, 0) == [48, 78]
  expect wanted_at(route, 0.1) == [48.7, 77.25]
  expect wanted_at(route, 1) == [55, 70.5]
  expect wanted_at(route, each(2, 4.5, 7)) == [62, 63]
  expect wanted_at(route, 7.1) == [68.33, 57.67]
  expect wanted_at(route, 7.3) == [81, 47]
}

test "half a hundredth goes to more loss, in either direction" {
  expect between(1, 1.01, 1, 2) == 1.01 and between(1.01, 1, 1, 2) == 1.01
}

test "the longest leg between the furthest losses doesn't overflow" {
  expect between(0, 1000, 863_999, 864_000) == 1000 and between(1000, 0, 432_000, 864_000) == 500
}
