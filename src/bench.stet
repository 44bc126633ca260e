// The rack as scripts use it, and the walks that are under way. Nothing here waits or reads the
// clock.
import ./change { Change, are_effects, touches }
import ./conflicts { is_conflict }
import ./joining { LossPart, PlacePart, all_of }
import ./layout { Layout, Path, Target, have_distinct_paths, paths_of }
import ./loss { path_total }
import ./planner { Planner, moves_only_asked, moves_only_for_a_change }
import ./power { is_safe, overloads }
import ./rack { Rack, is_safe_throughout }
import ./refusal { Refusal }
import ./route { Leg, Route, Seconds, follow }
import ./sharing {
  changes, has_relay, is_asked_for, is_close_or_best, is_ideal, is_nearest, is_unshared, meets,
  shares_one, spares_others,
}
import ./switching { has_no_detour, leads_to }

// `at` is how far along its route the walk has got.
data Walk {
  radio: Text,
  route: Frozen<Route>,
  paths: List<Int>,
  started: MonotonicTime,
  at: Seconds = 0,
}

pub type Bench { pub readonly rack: Rack, planner: Frozen<Planner>, walks: List<Walk> = [] }
  claim @planner.is_for(@rack.hardware.paths)
  claim every walk in @walks { walk.paths == paths_of(walk.route.waypoints[0].targets) }
  claim every later in 0..@walks.size {
    every earlier in 0..later {
      are_apart(@rack.hardware.paths, @walks[earlier], @walks[later])
    }
  }

  // Only a walk's own steps move it on or change its paths, whatever methods are added.
  claim every method except [apply, step_walk, end_walk] {
    identical(@rack.hardware, old @rack.hardware) and every index, walk in old @walks {
      index < @walks.size
        and identical(@walks[index], walk)
        and walk.is_left_alone(old @rack, @rack)
    }
  }

pub fn Bench.new(take rack: Rack) -> Bench {
  Bench { planner: Frozen.of(Planner.new(rack.hardware.value)), rack }
}

// ## What the claims mean

// Whether two lists of paths have a path or a relay in common.
spec fn overlap(paths: [Path], some_paths: [Int], others: [Int]) -> Bool {
  some_paths.any(index => others.has(index))
    or any id: Int { is_on(paths, some_paths, id) and is_on(paths, others, id) }
}

spec fn is_on(paths: [Path], indexes: [Int], id: Int) -> Bool {
  any index in indexes { 0 <= index < paths.size and has_relay(paths[index], id) }
}

spec fn are_apart(paths: [Path], one: Walk, other: Walk) -> Bool {
  one.radio != other.radio and not overlap(paths, one.paths, other.paths)
}

spec fn Walk.is_left_alone(self, before: Rack, after: Rack) -> Bool {
  every index in @paths {
    not changes(before.hardware.paths, index, before.inserted, after.inserted)
  }
}

// Whether moving the relays to `plan` would get in the way of this radio's walk.
spec fn Bench.disturbs(self, radio: Str, targets: [Target], plan: Set<Int>) -> Bool {
  any walk in @walks {
    walk.radio == radio and any index in walk.paths {
      touches(@rack.hardware.paths, targets, @rack.inserted, plan, index)
    }
  }
}

// Whether this path ends over 1.00 dB further off in `plan` than its part alone would bring it.
spec fn Bench.drags(self, parts: [List<Target>], plan: Set<Int>, index: Int) -> Bool {
  is_conflict(@planner.value, @rack.hardware.paths, @rack.inserted, parts, plan, index)
}

spec fn Bench.is_fair(self, parts: [List<Target>], plan: Set<Int>) -> Bool {
  every index: Int { not @drags(parts, plan, index) }
}

// A plan has to be carried out if it's safe, has no conflict, and disturbs no walk but that of
// `walker`.
spec fn Bench.allows(self, parts: [List<Target>], plan: Set<Int>, walker: Str?) -> Bool {
  is_safe(@rack.hardware.value, plan) and @is_fair(parts, plan) and every walk in @walks {
    walk.radio == walker or not @disturbs(walk.radio, all_of(parts), plan)
  }
}

// Whether the setting meets the targets, and differs from the rack's only on their paths.
spec fn serves(rack: Rack, targets: [Target], setting: Set<Int>) -> Bool {
  meets(rack.hardware.paths, targets, setting)
    and moves_only_asked(rack.hardware.paths, targets, rack.inserted, setting)
}

// Whether the targets were met on the way from one rack to the other, and `made` says what
// happened.
pub spec fn is_done(before: Rack, after: Rack, targets: [Target], made: Change) -> Bool {
  paths = before.hardware.paths
  serves(before, targets, after.inserted)
    and moves_only_for_a_change(paths, targets, before.inserted, after.inserted)
    and spares_others(paths, targets, before.inserted, after.inserted)
    and are_effects(made.effects, paths, targets, before.inserted, after.inserted)
    and leads_to(before.inserted, made.switches, after.inserted)
    and has_no_detour(before.inserted, made.switches, after.inserted)
    and is_safe_throughout(before.hardware.value, before.inserted, made.switches)
}

// The same for all the parts of a request, none of which is in conflict.
spec fn Bench.is_met(self, after: Rack, parts: [List<Target>], made: Change) -> Bool {
  is_done(@rack, after, all_of(parts), made) and @is_fair(parts, after.inserted)
}

// ## Requests

pub fn Bench.set_loss(edit self, asked: [LossPart]) -> Change {
  spec hardware = old @rack.hardware
  claim if fails { identical(self, old self) }
  claim if joining.loss_targets(hardware.value, asked) fails _ { fails }
  claim if joining.loss_targets(hardware.value, asked) returns parts {
    succeeds
        == (have_distinct_paths(all_of(parts))
          and (old self).allows(parts, (old self).plan(all_of(parts)), none))
      and (fails or (old self).is_met(@rack, parts, result))
  }

  // If a path shares no attenuator, the planner needn't be taken on trust. No setting of the rack
  // is nearer than the one that it gets. It's only refused if it's a walk's, or that loss is an
  // overload.
  claim if asked is [part] and hardware.path_between(part.from, part.to) returns path {
    not is_unshared(hardware.paths, path)
      or ((fails
          or is_ideal(hardware.paths, path, part.wanted.units, old @rack.inserted, @rack.inserted))
        and every ideal: Set<Int> {
          not is_ideal(hardware.paths, path, part.wanted.units, old @rack.inserted, ideal)
            or succeeds
              == (is_safe(hardware.value, ideal)
                and not (old @walks).any(walk => walk.paths.has(path)))
        })
  }

  // If it shares just one, it ends within 1 dB, or else no setting of the rack is nearer.
  claim if asked is [part] and hardware.path_between(part.from, part.to) returns index {
    path = hardware.paths[index]
    fails
      or not shares_one(hardware.paths, index)
      or is_close_or_best(path, part.wanted.units, path_total(path, @rack.inserted))
  }

  parts = joining.loss_targets(@rack.hardware.value, asked)
  proof if parts is [[target]] and is_unshared(hardware.paths, target.path) {
    plan_is_ideal(hardware.value, target, @rack.inserted, @plan([target]))
  }

  joining.refuse_repeats(@rack.hardware.paths, parts)
  @apply(parts)
}

proof fn plan_is_ideal(hardware: Layout, target: Target, before: Set<Int>, plan: Set<Int>) {
  require is_unshared(hardware.paths, target.path), is_nearest(hardware.paths, target, plan)
  require moves_only_asked(hardware.paths, [target], before, plan)
  claim is_ideal(hardware.paths, target.path, target.wanted.units, before, plan)
  claim every ideal: Set<Int> {
    if is_ideal(hardware.paths, target.path, target.wanted.units, before, ideal) {
      is_safe(hardware, ideal) == is_safe(hardware, plan)
    }
  } by {
    power.same_losses_are_as_safe(hardware, ideal, plan)
  }

  sharing.nearest_is_best(hardware.paths, target, plan)
  prove every index, path in hardware.paths {
    if index != target.path { path_total(path, before) == path_total(path, plan) }
  } by {
    sharing.loss_is_kept(path, before, plan)
  }
}

pub fn Bench.place(edit self, asked: [PlacePart]) -> Change {
  spec hardware = old @rack.hardware
  claim if fails { identical(self, old self) }
  claim if joining.room_targets(hardware.value, asked) fails _ { fails }
  claim if joining.room_targets(hardware.value, asked) returns parts {
    succeeds
        == (have_distinct_paths(all_of(parts))
          and (old self).allows(parts, (old self).plan(all_of(parts)), none))
      and (fails or (old self).is_met(@rack, parts, result))
  }

  parts = joining.room_targets(@rack.hardware.value, asked)
  joining.refuse_repeats(@rack.hardware.paths, parts)
  @apply(parts)
}

fn Bench.plan(self, targets: [Target]) -> Set<Int> {
  @planner.choose(@rack.hardware.paths, @rack.inserted, targets)
}

// Every relay that moves is moved here. `walker` is the radio whose walk this is a step of.
fn Bench.apply(edit self, parts: [List<Target>], walker: Str? = none) -> Change {
  spec asked = all_of(parts)
  spec plan = (old self).plan(asked)
  claim succeeds == (old self).allows(parts, plan, walker)
  claim if succeeds {
    identical(@rack.inserted, plan) and (old self).is_met(@rack, parts, result)
  }

  claim identical(@rack.hardware, old @rack.hardware) and identical(@walks, old @walks)

  // A refusal changes nothing, and its reason is true.
  claim if fails { identical(self, old self) }
  claim if fails reason {
    match reason {
      :busy(radio) => radio != walker and @disturbs(radio, asked, plan) and any walk in @walks {
        walk.radio == radio and overlap(@rack.hardware.paths, walk.paths, paths_of(asked))
      }
      :conflict(a, b) => parts.size > 1 and any index, path in @rack.hardware.paths {
        path.a.name == a and path.b.name == b and @drags(parts, plan, index)
      }
      :overload(receiver) => overloads(@rack.hardware.value, plan, receiver)
        and would_overload(old @rack, asked, receiver)
      else => false
    }
  }

  // A walk's paths are only changed by its own steps.
  claim every walk in @walks { walk.radio == walker or walk.is_left_alone(old @rack, @rack) }

  targets = parts.flat_map(part => part)
  chosen = @plan(targets)
  prove every walk in @walks {
    if not overlap(@rack.hardware.paths, walk.paths, paths_of(targets)) {
      every index in walk.paths {
        not touches(@rack.hardware.paths, targets, @rack.inserted, chosen, index)
      }
    }
  } by {
    stays_clear(@rack.hardware.paths, walk.paths, targets, @rack.inserted, chosen)
  }

  effects = change.effects(@rack.hardware.paths, @rack.inserted, chosen, targets)
  for walk in @walks {
    if walk.radio != walker and effects.any(effect => walk.paths.has(effect.path)) {
      fail Refusal.busy(walk.radio)
    }
  }

  // If there's only one part, it has just been planned alone.
  paths = @rack.hardware.paths
  if parts.size > 1
      and conflicts.first(@planner.value, paths, @rack.inserted, parts, chosen) is some(index) {
    fail Refusal.conflict(paths[index].a.name, paths[index].b.name)
  }

  Change { switches: @rack.move_to(chosen), effects }
}

// ## Walks

// Whether a setting that serves the targets is safe, or overloads this receiver.
spec fn can_be_served(rack: Rack, targets: [Target]) -> Bool {
  any setting: Set<Int> {
    serves(rack, targets, setting) and is_safe(rack.hardware.value, setting)
  }
}

spec fn would_overload(rack: Rack, targets: [Target], receiver: Str) -> Bool {
  any setting: Set<Int> {
    serves(rack, targets, setting) and overloads(rack.hardware.value, setting, receiver)
  }
}

spec fn Bench.is_in_the_way(self, walk: Walk, radio: Str, way: Route) -> Bool {
  walk.radio == radio
    or overlap(@rack.hardware.paths, walk.paths, paths_of(way.waypoints[0].targets))
}

// Puts the radio in the first room. `step_walk` takes it on from there.
pub fn Bench.start_walk(
  edit self,
  radio: Str,
  first_room: Str,
  legs: [Leg],
  now: MonotonicTime,
) -> Change {
  require not legs.is_empty()
  spec hardware = old @rack.hardware

  // A walk that's refused moves no relay and starts nothing.
  claim if fails { identical(self, old self) }

  // Otherwise it starts now, in its first room, and has a safe setting for every room.
  claim if succeeds {
    @walks.size == (old @walks).size + 1
      and @walks.last() is some(walk)
      and walk.radio == radio
      and walk.started == now
      and walk.at == 0
      and follow(walk.route.waypoints, hardware.value, radio, first_room, legs)
      and is_done(old @rack, @rack, walk.route.waypoints[0].targets, result)
      and every room in walk.route.waypoints { can_be_served(old @rack, room.targets) }
  }

  // A walk through known rooms is only refused if another is in its way, or a room is an overload.
  claim if Route.new(hardware.value, radio, first_room, legs) returns way {
    if fails reason {
      match reason {
        :busy(other) => any walk in old @walks {
          walk.radio == other and (old self).is_in_the_way(walk, radio, way)
        }
        :overload(receiver) => any room in way.waypoints {
          would_overload(old @rack, room.targets, receiver)
        }
        else => false
      }
    }
  }

  way = Route.new(@rack.hardware.value, radio, first_room, legs)
  if @walk_in_the_way(radio, way) is some(other) { fail Refusal.busy(other) }
  @rehearse(way)

  made = @apply([way.waypoints[0].targets])
  @walks.push(Walk { radio, paths: way.paths(), route: Frozen.of(way), started: now })
  made
}

// Two walks never share a relay, so neither can come to need one that the other is using.
fn Bench.walk_in_the_way(self, radio: Str, way: Route) -> Text? {
  claim match result {
    some(other) => any walk in @walks { walk.radio == other and @is_in_the_way(walk, radio, way) }
    none => every walk in @walks { not @is_in_the_way(walk, radio, way) }
  }

  paths = way.paths()
  relays = @relays_on(paths)
  for walk in @walks {
    shares_path = walk.paths.any(index => paths.has(index))
    if walk.radio == radio or shares_path or @relays_on(walk.paths).has_any(relays) {
      return walk.radio
    }
  }

  none
}

// Tries each room on a copy, so that a walk into an overload is refused before it starts.
fn Bench.rehearse(self, way: Route) {
  spec indexes = paths_of(way.waypoints[0].targets)
  proved require every walk in @walks { not overlap(@rack.hardware.paths, walk.paths, indexes) }
  claim if succeeds {
    every room in way.waypoints { can_be_served(@rack, room.targets) }
  }

  claim if fails reason {
    reason is :overload(receiver)
      and any room in way.waypoints { would_overload(@rack, room.targets, receiver) }
  }

  var rehearsal = copy self
  for index, room in way.waypoints {
    invariant moves_only_asked(
      @rack.hardware.paths,
      way.waypoints[0].targets,
      @rack.inserted,
      rehearsal.rack.inserted,
    )
    invariant every done in way.waypoints[..index] { can_be_served(@rack, done.targets) }

    proof same_relays(@rack.hardware.paths, room.targets)
    prove every setting: Set<Int> {
      if serves(rehearsal.rack, room.targets, setting) { serves(@rack, room.targets, setting) }
    }

    _ = rehearsal.apply([room.targets])
  }
}

proof fn same_relays(paths: [Path], targets: [Target]) {
  claim every id: Int {
    is_asked_for(paths, targets, id) == is_on(paths, paths_of(targets), id)
  }
}

// A walk can't be disturbed by a request for paths that it doesn't overlap.
proof fn stays_clear(
  paths: [Path],
  indexes: [Int],
  targets: [Target],
  before: Set<Int>,
  after: Set<Int>,
) {
  require not overlap(paths, indexes, paths_of(targets)),
    moves_only_asked(paths, targets, before, after)
  claim every index in indexes { not touches(paths, targets, before, after, index) } by {
    if 0 <= index < paths.size { sharing.loss_is_kept(paths[index], before, after) }
  }
}

fn Bench.relays_on(self, paths: [Int]) -> Set<Int> {
  claim every id: Int { result.has(id) == is_on(@rack.hardware.paths, paths, id) }

  Set.of(paths.flat_map(index => @rack.hardware.paths[index].relays()).map(relay => relay.id))
}

pub fn Bench.is_walking(self, radio: Str) -> Bool { @walks.any(walk => walk.radio == radio) }

// Whether the radio is on a walk that asks for this path.
pub spec fn Bench.walk_asks_for(self, radio: Str, path: Int) -> Bool {
  any walk in @walks { walk.radio == radio and walk.paths.has(path) }
}

// The radio stays where it has got to.
pub fn Bench.end_walk(edit self, radio: Str) {
  claim identical(@rack, old @rack)
  claim identical(@walks, (old @walks).filter(walk => walk.radio != radio))

  @walks.retain(walk => walk.radio != radio)
}

pub data NextStep { radio: Text, due: MonotonicTime }

// Steps are timed from the start of their walk, so a late one doesn't delay the rest.
fn Walk.due(self) -> MonotonicTime {
  claim result == @started + 100ms * (@at.units + 1)

  @started + route.step_time * (@at.units + 1)
}

pub fn Bench.next_step(self) -> NextStep? {
  claim (result is none) == @walks.is_empty()
  claim if result is some(step) {
    (any walk in @walks { walk.radio == step.radio and walk.due() == step.due })
      and every walk in @walks { step.due <= walk.due() }
  }

  @walks.map(walk => NextStep { radio: walk.radio, due: walk.due() }).min_by(step => step.due)
}

pub data Progress { at: Seconds, made: Change, has_arrived: Bool }

// Takes a walk's next step. If that's refused or is the last, the caller has to end the walk.
pub fn Bench.step_walk(edit self, radio: Str) -> Progress {
  claim if fails { identical(self, old self) }

  // No other walk can hold it up. It's only refused if what its route asks for next is an overload.
  claim if fails reason {
    reason is :overload(receiver) and any walk in old @walks {
      walk.radio == radio and any at: Seconds, targets: List<Target> {
        at.units == walk.at.units + 1
          and walk.route.asks_for(at, targets)
          and would_overload(old @rack, targets, receiver)
      }
    }
  }

  // Otherwise the walk is one step further on, with the losses that its route asks for there.
  claim if succeeds {
    @walks.size == (old @walks).size and every index, walk in old @walks {
      if walk.radio == radio {
        result.at.units == walk.at.units + 1
          and identical(@walks[index], Walk { ..walk, at: result.at })
          and result.has_arrived == (result.at == walk.route.waypoints.last()?.at)
          and any targets: List<Target> {
            walk.route.asks_for(result.at, targets)
              and is_done(old @rack, @rack, targets, result.made)
          }
      } else {
        identical(@walks[index], walk) and walk.is_left_alone(old @rack, @rack)
      }
    }
  }

  // The paths that it lists as shared are those that changed and aren't the walk's.
  claim if succeeds {
    every other, path in @rack.hardware.paths {
      is_disturbed = not (old self).walk_asks_for(radio, other)
        and changes(@rack.hardware.paths, other, old @rack.inserted, @rack.inserted)
      match result.made.shared_was(other) {
        some(was) => is_disturbed and was.units == path_total(path, old @rack.inserted)
        none => not is_disturbed
      }
    }
  }

  index = @walks.find_where(walk => walk.radio == radio) else panic("the radio is walking")
  way = copy @walks[index].route
  at = @walks[index].at + Seconds.units(1)
  targets = way.targets_at(at)
  prove every other: Int {
    @walk_asks_for(radio, other) == targets.any(target => target.path == other)
  }

  made = @apply([targets], radio)
  @walks[index].at = at
  Progress { at, made, has_arrived: at == way.length() }
}
