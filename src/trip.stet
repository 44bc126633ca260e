// The routes of the radios that walk together, on one clock.
import ./joining { all_of }
import ./layout { Layout, Target, have_distinct_paths, paths_of }
import ./route { Leg, Route, Seconds, follow }
import ./units { Name }

// A radio with no legs stands still.
pub data WalkPart { radio: Name, first_room: Name, legs: List<Leg> }

pub type Trip { pub readonly routes: List<Route> } where routes.size > 0
  claim have_distinct_paths(all_of(first_rooms(@routes)))

spec fn first_rooms(routes: [Route]) -> [List<Target>] {
  routes.map(route => route.waypoints[0].targets)
}

// Whether there's a route for each part, through its rooms and at its times.
pub spec fn Trip.follows(self, hardware: Layout, asked: [WalkPart]) -> Bool {
  @routes.size == asked.size and every index, part in asked {
    follow(@routes[index].waypoints, hardware, part.radio, part.first_room, part.legs)
  }
}

pub fn Trip.new(hardware: Layout, asked: [WalkPart]) -> Trip {
  require not asked.is_empty()
  claim if succeeds { result.follows(hardware, asked) }

  // It's only refused if a part has no route, or two parts ask for the same path.
  claim if fails {
    (any part in asked {
      Route.new(hardware, part.radio, part.first_room, part.legs) fails _
    })
      or not asked
        .flat_map(part => hardware.paths_in(part.radio, part.first_room))
        .all_distinct(index => index)
  }

  routes = asked.map(part => Route.new(hardware, part.radio, part.first_room, part.legs))
  proof paths_of_first_rooms(hardware, asked, first_rooms(routes))
  joining.refuse_repeats(hardware.paths, routes.map(route => route.waypoints[0].targets))
  Trip { routes }
}

proof fn paths_of_first_rooms(hardware: Layout, asked: [WalkPart], parts: [List<Target>]) {
  require parts.size == asked.size
  require every at, part in asked {
    paths_of(parts[at]) == hardware.paths_in(part.radio, part.first_room)
  }

  claim paths_of(all_of(parts))
    == asked.flat_map(part => hardware.paths_in(part.radio, part.first_room))

  if parts.size > 0 {
    paths_of_first_rooms(hardware, asked[..asked.size - 1], parts[..parts.size - 1])
  }
}

pub fn Trip.length(self) -> Seconds {
  claim @routes.any(route => route.length() == result)
    and @routes.all(route => route.length() <= result)

  @routes.map(route => route.length()).max() else panic("a trip has a route")
}

pub fn Trip.paths(self) -> List<Int> {
  claim result == @all_paths()

  @routes.flat_map(route => route.paths())
}

pub spec fn Trip.all_paths(self) -> [Int] { paths_of(all_of(first_rooms(@routes))) }

// Whether some radio is in one of its rooms at this time.
pub spec fn Trip.reaches_a_room(self, at: Seconds) -> Bool {
  any route in @routes {
    any waypoint in route.waypoints { waypoint.at == at }
  }
}

// Each such time, once and in order.
pub fn Trip.room_times(self) -> List<Seconds> {
  claim every at: Seconds { result.has(at) == @reaches_a_room(at) }
  claim result.strictly_sorted((earlier, later) => earlier < later)

  var times = @routes.flat_map(route => route.waypoints.map(waypoint => waypoint.at)).sorted()
  times.dedup()
  times
}

// Each radio is where its own route has it by then, or in its last room if it has finished.
pub spec fn Trip.asks_for(self, at: Seconds, parts: [List<Target>]) -> Bool {
  parts.size == @routes.size
    and every index, route in @routes { route.asks_for(min(at, route.length()), parts[index]) }
}

pub fn Trip.parts_at(self, at: Seconds) -> List<List<Target>> {
  require 0 <= at <= @length()
  claim @asks_for(at, result)
  claim paths_of(all_of(result)) == @all_paths() and have_distinct_paths(all_of(result))

  parts = @routes.map(route => route.targets_at(min(at, route.length())))
  proof joining.same_paths_in_all(parts, first_rooms(@routes))
  parts
}
