// The rack as scripts use it, and the walks that are under way. Nothing here waits or reads the
// clock.
import ./change { Change, are_effects, touches }
import ./layout { Layout, Target, have_distinct_paths }
import ./loss { path_total }
import ./planner { Planner, moves_only_asked, moves_only_for_a_change }
import ./power { is_safe, overloads }
import ./rack { Rack, is_safe_throughout }
import ./refusal { Refusal }
import ./route { Leg, Route, Seconds }
import ./sharing { is_ideal, is_nearest, is_unshared, meets }
import ./switching { leads_to }
import ./units { Loss }

// `at` is how far along its route the walk has got.
data Walk {
  radio: Text,
  route: Frozen<Route>,
  paths: List<Int>,
  started: MonotonicTime,
  at: Seconds = 0,
}

pub type Bench { pub readonly rack: Rack, planner: Frozen<Planner>, walks: List<Walk> = [] }
  claim @planner.is_for(@rack.hardware.paths)

pub fn Bench.new(take rack: Rack) -> Bench {
  Bench { planner: Frozen.of(Planner.new(rack.hardware.value)), rack }
}

// ## What the claims mean

// Whether moving the relays to `plan` would get in the way of this radio's walk.
spec fn Bench.disturbs(self, radio: Str, targets: [Target], plan: Set<Int>) -> Bool {
  any walk in @walks {
    walk.radio == radio and any index in walk.paths {
      touches(@rack.hardware.paths, targets, @rack.inserted, plan, index)
    }
  }
}

// A plan has to be carried out if it's safe, and disturbs no walk but that of `walker`.
spec fn Bench.allows(self, targets: [Target], plan: Set<Int>, walker: Str?) -> Bool {
  is_safe(@rack.hardware.value, plan) and every walk in @walks {
    walk.radio == walker or not @disturbs(walk.radio, targets, plan)
  }
}

// Whether the targets were met on the way from one rack to the other, and `made` says what
// happened.
spec fn is_done(before: Rack, after: Rack, targets: [Target], made: Change) -> Bool {
  paths = before.hardware.paths
  meets(paths, targets, after.inserted)
    and moves_only_asked(paths, targets, before.inserted, after.inserted)
    and moves_only_for_a_change(paths, targets, before.inserted, after.inserted)
    and are_effects(made.effects, paths, targets, before.inserted, after.inserted)
    and leads_to(before.inserted, made.switches, after.inserted)
    and is_safe_throughout(before.hardware.value, before.inserted, made.switches)
}

// ## Requests

pub fn Bench.set_loss(edit self, from: Str, to: Str, wanted: Loss) -> Change {
  spec hardware = old @rack.hardware
  claim if fails { identical(self, old self) }
  claim if hardware.path_between(from, to) fails _ { fails }
  claim if hardware.path_between(from, to) returns path {
    targets = [Target { path, wanted }]
    succeeds == (old self).allows(targets, (old self).plan(targets), none)
      and (fails or is_done(old @rack, @rack, targets, result))
  }

  // If a path shares no attenuator, the planner needn't be taken on trust. No setting of the rack
  // is nearer than the one that it gets. It's only refused if it's a walk's, or that loss is an
  // overload.
  claim if hardware.path_between(from, to) returns path {
    not is_unshared(hardware.paths, path)
      or ((fails
          or is_ideal(hardware.paths, path, wanted.units, old @rack.inserted, @rack.inserted))
        and every ideal: Set<Int> {
          not is_ideal(hardware.paths, path, wanted.units, old @rack.inserted, ideal)
            or succeeds
              == (is_safe(hardware.value, ideal)
                and not (old @walks).any(walk => walk.paths.has(path)))
        })
  }

  target = Target { path: @rack.hardware.path_between(from, to), wanted }
  proof if is_unshared(hardware.paths, target.path) {
    plan_is_ideal(hardware.value, target, @rack.inserted, @plan([target]))
  }

  @apply([target])
}

proof fn plan_is_ideal(hardware: Layout, target: Target, before: Set<Int>, plan: Set<Int>) {
  require is_unshared(hardware.paths, target.path), is_nearest(hardware.paths, target, plan)
  require moves_only_asked(hardware.paths, [target], before, plan)
  claim is_ideal(hardware.paths, target.path, target.wanted.units, before, plan)
  claim every ideal: Set<Int> {
    if is_ideal(hardware.paths, target.path, target.wanted.units, before, ideal) {
      is_safe(hardware, ideal) == is_safe(hardware, plan)
    }
  } by {
    power.same_losses_are_as_safe(hardware, ideal, plan)
  }

  sharing.nearest_is_best(hardware.paths, target, plan)
  prove every index, path in hardware.paths {
    if index != target.path { path_total(path, before) == path_total(path, plan) }
  } by {
    sharing.loss_is_kept(path, before, plan)
  }
}

pub fn Bench.place(edit self, radio: Str, room: Str) -> Change {
  claim if fails { identical(self, old self) }
  claim if @rack.hardware.paths_in(radio, room).size == 0 { fails }
  claim if (old @rack).hardware.targets_in(radio, room) returns targets {
    succeeds == (old self).allows(targets, (old self).plan(targets), none)
      and (fails
        or (@rack.hardware.places(radio, room, targets)
          and have_distinct_paths(targets)
          and is_done(old @rack, @rack, targets, result)))
  }

  @apply(@rack.hardware.targets_in(radio, room))
}

fn Bench.plan(self, targets: [Target]) -> Set<Int> {
  @planner.choose(@rack.hardware.paths, @rack.inserted, targets)
}

// Every relay that moves is moved here. `walker` is the radio whose walk this is a step of.
fn Bench.apply(edit self, targets: [Target], walker: Str? = none) -> Change {
  spec plan = (old self).plan(targets)
  claim succeeds == (old self).allows(targets, plan, walker)
  claim if succeeds {
    identical(@rack.inserted, plan) and is_done(old @rack, @rack, targets, result)
  }

  claim identical(@rack.hardware, old @rack.hardware) and identical(@walks, old @walks)

  // A refusal changes nothing, and its reason is true.
  claim if fails { identical(self, old self) }
  claim if fails reason {
    match reason {
      :busy(radio) => radio != walker and @disturbs(radio, targets, plan)
      :overload(receiver) => overloads(@rack.hardware.value, plan, receiver)
      else => false
    }
  }

  // A walk's paths are only changed by its own steps.
  claim every walk in @walks {
    walk.radio == walker or every index, path in @rack.hardware.paths {
      not walk.paths.has(index)
        or path_total(path, @rack.inserted) == path_total(path, old @rack.inserted)
    }
  }

  chosen = @plan(targets)
  effects = change.effects(@rack.hardware.paths, @rack.inserted, chosen, targets)
  for walk in @walks {
    if walk.radio != walker and effects.any(effect => walk.paths.has(effect.path)) {
      fail Refusal.busy(walk.radio)
    }
  }

  Change { switches: @rack.move_to(chosen), effects }
}

// ## Walks

// Puts the radio in the first room. `step_walk` takes it on from there.
pub fn Bench.start_walk(
  edit self,
  radio: Str,
  first_room: Str,
  legs: [Leg],
  now: MonotonicTime,
) -> Change {
  require not legs.is_empty()

  way = Route.new(@rack.hardware.value, radio, first_room, legs)
  paths = way.paths()

  // Two walks never share a relay, so neither can come to need one that the other is using.
  relays = @relays_on(paths)
  for walk in @walks {
    if @relays_on(walk.paths).has_any(relays) { fail Refusal.busy(walk.radio) }
  }

  // Try each room on a copy, so that a walk into an overload is refused before it starts.
  var rehearsal = copy self
  for waypoint in way.waypoints { _ = rehearsal.apply(waypoint.targets) }

  made = @apply(way.targets_at(0))
  @walks.push(Walk { radio, route: Frozen.of(way), paths, started: now })
  made
}

fn Bench.relays_on(self, paths: [Int]) -> Set<Int> {
  Set.of(paths.flat_map(index => @rack.hardware.paths[index].relays()).map(relay => relay.id))
}

pub fn Bench.is_walking(self, radio: Str) -> Bool { @walks.any(walk => walk.radio == radio) }

// The radio stays where it has got to.
pub fn Bench.end_walk(edit self, radio: Str) { @walks.retain(walk => walk.radio != radio) }

pub data NextStep { radio: Text, due: MonotonicTime }

// Steps are timed from the start of their walk, so a late one doesn't delay the rest.
pub fn Bench.next_step(self) -> NextStep? {
  @walks
    .map(walk => NextStep {
      radio: walk.radio,
      due: walk.started + route.step_time * (walk.at.units + 1),
    })
    .min_by(step => step.due)
}

pub data Progress { at: Seconds, made: Change, has_arrived: Bool }

// Takes a walk's next step. If that's refused or is the last, the caller has to end the walk.
pub fn Bench.step_walk(edit self, radio: Str) -> Progress {
  index = @walks.find_where(walk => walk.radio == radio) else panic("the radio is walking")
  way = copy @walks[index].route
  at = @walks[index].at + Seconds.units(1)
  made = @apply(way.targets_at(at), radio)
  @walks[index].at = at
  Progress { at, made, has_arrived: at == way.length() }
}
