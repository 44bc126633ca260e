// The losses along a walk, which goes from room to room in steps of a tenth of a second.
import ./layout { Layout, Target }
import ./units { Db, Loss, Name }

pub const step_time = 100ms

// The unit of this type is one step, so a walk reaches each of its rooms exactly on a step.
pub type Seconds = Decimal(1)

pub type LegTime = Seconds where 0 < it <= 86_400

// The next room, and how long it takes to get there.
pub data Leg { time: LegTime, room: Name }

// A room, and when the walk is in it. Every waypoint has targets for the same paths, in the same
// order.
pub data Waypoint { at: Seconds, targets: List<Target> }

pub type Route { pub readonly waypoints: List<Waypoint> } where waypoints.size > 0

pub fn Route.new(hardware: Layout, radio: Str, first_room: Str, legs: [Leg]) -> Route {
  var at: Seconds = 0
  var waypoints: List<Waypoint> = [Waypoint { at, targets: hardware.targets_in(radio, first_room) }]
  for leg in legs {
    at += leg.time
    waypoints.push(Waypoint { at, targets: hardware.targets_in(radio, leg.room) })
  }

  Route { waypoints }
}

pub fn Route.length(self) -> Seconds { @waypoints[@waypoints.size - 1].at }

pub fn Route.paths(self) -> List<Int> { @waypoints[0].targets.map(target => target.path) }

// Between two rooms, each loss changes by the same number of dB every second.
pub fn Route.targets_at(self, at: Seconds) -> List<Target> {
  require 0 <= at <= @length()

  next = @waypoints.partition_point(waypoint => waypoint.at < at)
  to = @waypoints[next]
  if to.at == at { return to.targets }

  from = @waypoints[next - 1]
  done = (at - from.at).units
  whole = (to.at - from.at).units
  List.filled_by(to.targets.size, index => Target {
    path: to.targets[index].path,
    wanted: between(from.targets[index].wanted, to.targets[index].wanted, done, whole),
  })
}

// The loss that's `done / whole` of the way, to the nearest hundredth. A tie goes to more loss.
fn between(from: Loss, to: Loss, done: Int, whole: Int) -> Loss {
  require 0 <= done <= whole and whole > 0

  // A walk never overshoots a room.
  claim min(from, to) <= result <= max(from, to)

  weighted = from.units * (whole - done) + to.units * done
  Loss(Db.units((2 * weighted + whole) / (2 * whole)))
}
