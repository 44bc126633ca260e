// The losses along a walk, which goes from room to room in steps of a tenth of a second.
import ./layout { Layout, Target, have_distinct_paths, paths_of }
import ./units { Db, Loss, Name }

pub const step_time = 100ms

// The unit of this type is one step, so a walk reaches each of its rooms exactly on a step.
pub type Seconds = Decimal(1)

pub type LegTime = Seconds where 0 < it <= 86_400

// The next room, and how long it takes to get there.
pub data Leg { time: LegTime, room: Name }

// A room, and when the walk is in it.
pub data Waypoint { at: Seconds, targets: List<Target> }

pub type Route { pub readonly waypoints: List<Waypoint> } where waypoints.size > 0
  claim are_in_order(@waypoints)

// The walk begins at 0 and goes forward in time, with targets for the same paths in every room.
spec fn are_in_order(waypoints: [Waypoint]) -> Bool {
  waypoints.size > 0
    and waypoints[0].at == 0
    and (every later in 0..waypoints.size {
      every earlier in 0..later { waypoints[earlier].at < waypoints[later].at }
    })
    and every waypoint in waypoints {
      have_distinct_paths(waypoint.targets)
        and paths_of(waypoint.targets) == paths_of(waypoints[0].targets)
    }
}

// Whether there's a waypoint for each room that was named, with its losses, after its leg's time.
pub spec fn follow(
  waypoints: [Waypoint],
  hardware: Layout,
  radio: Str,
  first_room: Str,
  legs: [Leg],
) -> Bool {
  waypoints.size == legs.size + 1
    and hardware.places(radio, first_room, waypoints[0].targets)
    and every index, leg in legs {
      waypoints[index + 1].at.units == waypoints[index].at.units + leg.time.units
        and hardware.places(radio, leg.room, waypoints[index + 1].targets)
    }
}

pub fn Route.new(hardware: Layout, radio: Str, first_room: Str, legs: [Leg]) -> Route {
  claim succeeds
    == (hardware.paths_in(radio, first_room).size > 0
      and every leg in legs { hardware.paths_in(radio, leg.room).size > 0 })
  claim if succeeds { follow(result.waypoints, hardware, radio, first_room, legs) }
  claim if fails reason {
    reason is :unknown_radio(_) | :unknown_room(_) | :no_path(_, _)
  }

  var at: Seconds = 0
  var waypoints: List<Waypoint> = [Waypoint { at, targets: hardware.targets_in(radio, first_room) }]
  for leg in legs {
    invariant are_in_order(waypoints) and waypoints[waypoints.size - 1].at == at

    at += leg.time
    waypoints.push(Waypoint { at, targets: hardware.targets_in(radio, leg.room) })
    proof layout.rooms_have_the_same_paths(hardware, radio, first_room, leg.room)
  }

  Route { waypoints }
}

pub fn Route.length(self) -> Seconds { @waypoints[@waypoints.size - 1].at }

pub fn Route.paths(self) -> List<Int> { @waypoints[0].targets.map(target => target.path) }

// At a room's time the targets are that room's. Between two rooms, each loss changes by the same
// number of dB every second.
pub spec fn Route.asks_for(self, at: Seconds, targets: [Target]) -> Bool {
  have_distinct_paths(targets)
    and paths_of(targets) == paths_of(@waypoints[0].targets)
    and (every waypoint in @waypoints { waypoint.at != at or targets == waypoint.targets })
    and every next in 1..@waypoints.size {
      is_on_leg(@waypoints[next - 1], @waypoints[next], at, targets)
    }
}

spec fn is_on_leg(from: Waypoint, to: Waypoint, at: Seconds, targets: [Target]) -> Bool {
  if not (from.at < at < to.at) { return true }
  from.targets.size == targets.size
    and to.targets.size == targets.size
    and every index, target in targets {
      is_part_way(
        from.targets[index].wanted,
        to.targets[index].wanted,
        at.units - from.at.units,
        to.at.units - from.at.units,
        target.wanted,
      )
    }
}

// Whether the loss is `done / whole` of the way, to the nearest hundredth. A tie goes to more loss.
spec fn is_part_way(from: Loss, to: Loss, done: Int, whole: Int, wanted: Loss) -> Bool {
  error = (wanted.units - from.units) * whole - (to.units - from.units) * done
  -whole < 2 * error <= whole
}

pub fn Route.targets_at(self, at: Seconds) -> List<Target> {
  require 0 <= at <= @length()
  claim @asks_for(at, result)

  next = @waypoints.partition_point(waypoint => waypoint.at < at)
  to = @waypoints[next]
  if to.at == at { return to.targets }

  from = @waypoints[next - 1]
  done = (at - from.at).units
  whole = (to.at - from.at).units
  List.filled_by(to.targets.size, index => Target {
    path: to.targets[index].path,
    wanted: between(from.targets[index].wanted, to.targets[index].wanted, done, whole),
  })
}

fn between(from: Loss, to: Loss, done: Int, whole: Int) -> Loss {
  require 0 <= done <= whole and whole > 0
  claim is_part_way(from, to, done, whole, result)

  // A walk never overshoots a room.
  claim min(from, to) <= result <= max(from, to)

  weighted = from.units * (whole - done) + to.units * done
  Loss(Db.units((2 * weighted + whole) / (2 * whole)))
}
