// The rack as scripts use it, and the walks that are under way. Nothing here waits or reads the
// clock.
import ./change { Change }
import ./layout { Target }
import ./loss { path_total }
import ./planner { Planner }
import ./rack { Rack, is_safe_throughout }
import ./refusal { Refusal }
import ./route { Leg, Route, Seconds }
import ./sharing { is_best, is_nearest, is_unshared, meets }
import ./switching { leads_to }
import ./units { Loss }

// `at` is how far along its route the walk has got.
data Walk {
  radio: Text,
  route: Frozen<Route>,
  paths: List<Int>,
  started: MonotonicTime,
  at: Seconds = 0,
}

pub type Bench { pub readonly rack: Rack, planner: Frozen<Planner>, walks: List<Walk> = [] }
  claim @planner.is_for(@rack.hardware.paths)

pub fn Bench.new(take rack: Rack) -> Bench {
  Bench { planner: Frozen.of(Planner.new(rack.hardware.value)), rack }
}

pub fn Bench.set_loss(edit self, from: Str, to: Str, wanted: Loss) -> Change {
  spec paths = old @rack.hardware.paths

  // The path's own attenuators end on the nearest setting. If it has no others, then no setting of
  // the rack is nearer.
  claim if succeeds {
    index = @rack.hardware.path_between(from, to)
    is_nearest(paths, Target { path: index, wanted }, @rack.inserted)
      and (not is_unshared(paths, index) or is_best(paths[index], wanted.units, @rack.inserted))
  }

  target = Target { path: @rack.hardware.path_between(from, to), wanted }
  made = @apply([target])
  proof if is_unshared(paths, target.path) {
    sharing.nearest_is_best(paths, target, @rack.inserted)
  }

  made
}

pub fn Bench.place(edit self, radio: Str, room: Str) -> Change {
  claim if succeeds {
    every target in @rack.hardware.targets_in(radio, room) {
      is_nearest(@rack.hardware.paths, target, @rack.inserted)
    }
  }

  @apply(@rack.hardware.targets_in(radio, room))
}

// Every relay that moves is moved here. `walker` is the radio whose walk this is a step of.
fn Bench.apply(edit self, targets: [Target], walker: Str? = none) -> Change {
  claim if fails { identical(self, old self) }
  claim identical(@rack.hardware, old @rack.hardware)

  // The relays end where the planner chose, which is as near to each target as its path's own
  // allow.
  claim if succeeds {
    @rack.inserted == @planner.choose(@rack.hardware.paths, old @rack.inserted, targets)
      and meets(@rack.hardware.paths, targets, @rack.inserted)
  }

  // Every path that changed is reported, with the loss that it now has.
  claim if succeeds {
    every index, path in @rack.hardware.paths {
      path_total(path, @rack.inserted) == path_total(path, old @rack.inserted)
        or result.effects.any(effect => effect.path == index)
    }
  }

  claim if succeeds {
    every effect in result.effects {
      effect.now.units == path_total(@rack.hardware.paths[effect.path], @rack.inserted)
    }
  }

  // The switches that are reported are the ones that were made, and each of them was safe.
  claim if succeeds {
    leads_to(old @rack.inserted, result.switches, @rack.inserted)
      and is_safe_throughout(@rack.hardware.value, old @rack.inserted, result.switches)
  }

  // A walk's paths are only changed by its own steps.
  claim every walk in @walks {
    walk.radio == walker or every index, path in @rack.hardware.paths {
      not walk.paths.has(index)
        or path_total(path, @rack.inserted) == path_total(path, old @rack.inserted)
    }
  }

  chosen = @planner.choose(@rack.hardware.paths, @rack.inserted, targets)
  effects = change.effects(@rack.hardware.paths, @rack.inserted, chosen, targets)
  for walk in @walks {
    if walk.radio != walker and effects.any(effect => walk.paths.has(effect.path)) {
      fail Refusal.busy(walk.radio)
    }
  }

  Change { switches: @rack.move_to(chosen), effects }
}

// ## Walks

// Puts the radio in the first room. `step_walk` takes it on from there.
pub fn Bench.start_walk(
  edit self,
  radio: Str,
  first_room: Str,
  legs: [Leg],
  now: MonotonicTime,
) -> Change {
  require not legs.is_empty()

  way = Route.new(@rack.hardware.value, radio, first_room, legs)
  paths = way.paths()

  // Two walks never share a relay, so neither can come to need one that the other is using.
  relays = @relays_on(paths)
  for walk in @walks {
    if @relays_on(walk.paths).has_any(relays) { fail Refusal.busy(walk.radio) }
  }

  // Try each room on a copy, so that a walk into an overload is refused before it starts.
  var rehearsal = copy self
  for waypoint in way.waypoints { _ = rehearsal.apply(waypoint.targets) }

  made = @apply(way.targets_at(0))
  @walks.push(Walk { radio, route: Frozen.of(way), paths, started: now })
  made
}

fn Bench.relays_on(self, paths: [Int]) -> Set<Int> {
  Set.of(paths.flat_map(index => @rack.hardware.paths[index].relays()).map(relay => relay.id))
}

pub fn Bench.is_walking(self, radio: Str) -> Bool { @walks.any(walk => walk.radio == radio) }

// The radio stays where it has got to.
pub fn Bench.end_walk(edit self, radio: Str) { @walks.retain(walk => walk.radio != radio) }

pub data NextStep { radio: Text, due: MonotonicTime }

// Steps are timed from the start of their walk, so a late one doesn't delay the rest.
pub fn Bench.next_step(self) -> NextStep? {
  @walks
    .map(walk => NextStep {
      radio: walk.radio,
      due: walk.started + route.step_time * (walk.at.units + 1),
    })
    .min_by(step => step.due)
}

pub data Progress { at: Seconds, made: Change, has_arrived: Bool }

// Takes a walk's next step. If that's refused or is the last, the caller has to end the walk.
pub fn Bench.step_walk(edit self, radio: Str) -> Progress {
  index = @walks.find_where(walk => walk.radio == radio) else panic("the radio is walking")
  way = copy @walks[index].route
  at = @walks[index].at + Seconds.units(1)
  made = @apply(way.targets_at(at), radio)
  @walks[index].at = at
  Progress { at, made, has_arrived: at == way.length() }
}
