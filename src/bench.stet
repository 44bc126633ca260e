// The rack as scripts use it, and the walks that are under way. Nothing here waits or reads the
// clock.
import ./change { Change, are_effects, touches }
import ./conflicts { is_conflict, is_first_conflict, is_near_its_best }
import ./joining { LossPart, PlacePart, all_of }
import ./layout { Layout, Path, Target, have_distinct_paths, paths_of }
import ./loss { path_total }
import ./planner { Planner, moves_only_asked, moves_only_for_a_change }
import ./power { is_safe, overloads }
import ./rack { Rack, is_power_set, is_safe_throughout }
import ./refusal { Refusal }
import ./route { Seconds }
import ./sharing {
  changes, has_relay, is_asked_for, is_close_or_best, is_ideal, is_nearest, is_unshared, meets,
  shares_one, spares_others,
}
import ./switching { has_no_detour, leads_to }
import ./trip { Trip, WalkPart }
import ./units { Power }

// Any of its radios stands for a walk, and a refusal names the first. `at` is how far it has got,
// and `held` is how many of its steps were held on the way.
data Walk {
  radios: List<Text>,
  trip: Frozen<Trip>,
  paths: List<Int>,
  started: MonotonicTime,
  at: Seconds = 0,
  held: Int = 0,
} where radios.size > 0

// Whether a change is one of this walk's own steps. `walker` is none for a request.
fn Walk.is_stepping(self, walker: Str?) -> Bool { walker is some(radio) and @radios.has(radio) }

pub type Bench { pub readonly rack: Rack, planner: Frozen<Planner>, walks: List<Walk> = [] }
  claim @planner.is_for(@rack.hardware.paths)
  claim every walk in @walks { walk.paths == walk.trip.all_paths() }
  claim every later in 0..@walks.size {
    every earlier in 0..later {
      are_apart(@rack.hardware.paths, @walks[earlier], @walks[later])
    }
  }

  // Only a walk's own steps move it on or change its paths, whatever methods are added.
  claim every method except [apply, step_walk, end_walk] {
    identical(@rack.hardware, old @rack.hardware) and every index, walk in old @walks {
      index < @walks.size
        and identical(@walks[index], walk)
        and walk.is_left_alone(old @rack, @rack)
    }
  }

  // And only POWER changes a power.
  claim every method except [set_power] { identical(@rack.powers, old @rack.powers) }

pub fn Bench.new(take rack: Rack) -> Bench {
  Bench { planner: Frozen.of(Planner.new(rack.hardware.value)), rack }
}

// ## What the claims mean

// Whether two lists of paths have a path or a relay in common.
spec fn overlap(paths: [Path], some_paths: [Int], others: [Int]) -> Bool {
  some_paths.any(index => others.has(index))
    or any id: Int { is_on(paths, some_paths, id) and is_on(paths, others, id) }
}

spec fn is_on(paths: [Path], indexes: [Int], id: Int) -> Bool {
  any index in indexes { 0 <= index < paths.size and has_relay(paths[index], id) }
}

spec fn are_apart(paths: [Path], one: Walk, other: Walk) -> Bool {
  not one.radios.any(radio => other.radios.has(radio))
    and not overlap(paths, one.paths, other.paths)
}

spec fn Walk.is_left_alone(self, before: Rack, after: Rack) -> Bool {
  every index in @paths {
    not changes(before.hardware.paths, index, before.inserted, after.inserted)
  }
}

// Whether moving the relays to `plan` would get in the way of this walk.
spec fn Bench.disturbs(self, walk: Walk, targets: [Target], plan: Set<Int>) -> Bool {
  any index in walk.paths {
    touches(@rack.hardware.paths, targets, @rack.inserted, plan, index)
  }
}

// Whether this path ends over 1.00 dB further off in `plan` than its part alone would bring it.
spec fn Bench.drags(self, parts: [List<Target>], plan: Set<Int>, index: Int) -> Bool {
  is_conflict(@planner.value, @rack.hardware.paths, @rack.inserted, parts, plan, index)
}

spec fn Bench.is_fair(self, parts: [List<Target>], plan: Set<Int>) -> Bool {
  every index: Int { not @drags(parts, plan, index) }
}

// A plan has to be carried out if it's safe, has no conflict, and disturbs no walk but that of
// `walker`.
spec fn Bench.allows(self, parts: [List<Target>], plan: Set<Int>, walker: Str?) -> Bool {
  is_safe(@rack.hardware.value, @rack.powers, plan)
    and @is_fair(parts, plan)
    and every walk in @walks {
      walk.is_stepping(walker) or not @disturbs(walk, all_of(parts), plan)
    }
}

// Whether the setting meets the targets, and differs from the rack's only on their paths.
spec fn serves(rack: Rack, targets: [Target], setting: Set<Int>) -> Bool {
  meets(rack.hardware.paths, targets, setting)
    and moves_only_asked(rack.hardware.paths, targets, rack.inserted, setting)
}

// Whether the targets were met on the way from one rack to the other, and `made` says what
// happened.
pub spec fn is_done(before: Rack, after: Rack, targets: [Target], made: Change) -> Bool {
  paths = before.hardware.paths
  serves(before, targets, after.inserted)
    and identical(after.powers, before.powers)
    and moves_only_for_a_change(paths, targets, before.inserted, after.inserted)
    and spares_others(paths, targets, before.inserted, after.inserted)
    and are_effects(made.effects, paths, targets, before.inserted, after.inserted)
    and leads_to(before.inserted, made.switches, after.inserted)
    and has_no_detour(before.inserted, made.switches, after.inserted)
    and is_safe_throughout(before.hardware.value, before.powers, before.inserted, made.switches)
}

// The same for all the parts of a request, none of which is in conflict.
spec fn Bench.is_met(self, after: Rack, parts: [List<Target>], made: Change) -> Bool {
  is_done(@rack, after, all_of(parts), made)
    and @is_fair(parts, after.inserted)
    and every part in parts { is_near_its_best(@rack.hardware.paths, part, after.inserted) }
}

// ## Requests

pub fn Bench.set_loss(edit self, asked: [LossPart]) -> Change {
  spec hardware = old @rack.hardware
  claim if fails { identical(self, old self) }
  claim if joining.loss_targets(hardware.value, asked) fails _ { fails }
  claim if joining.loss_targets(hardware.value, asked) returns parts {
    succeeds
        == (have_distinct_paths(all_of(parts))
          and (old self).allows(parts, (old self).plan(all_of(parts)), none))
      and (fails or (old self).is_met(@rack, parts, result))
  }

  // If a path shares no attenuator, the planner needn't be taken on trust. No setting of the rack
  // is nearer than the one that it gets. It's only refused if it's a walk's, or that loss is an
  // overload.
  claim if asked is [part] and hardware.path_between(part.from, part.to) returns path {
    not is_unshared(hardware.paths, path)
      or ((fails
          or is_ideal(hardware.paths, path, part.wanted.units, old @rack.inserted, @rack.inserted))
        and every ideal: Set<Int> {
          not is_ideal(hardware.paths, path, part.wanted.units, old @rack.inserted, ideal)
            or succeeds
              == (is_safe(hardware.value, old @rack.powers, ideal)
                and not (old @walks).any(walk => walk.paths.has(path)))
        })
  }

  // If it shares just one, it ends within 1 dB, or else no setting of the rack is nearer.
  claim if asked is [part] and hardware.path_between(part.from, part.to) returns index {
    path = hardware.paths[index]
    fails
      or not shares_one(hardware.paths, index)
      or is_close_or_best(path, part.wanted.units, path_total(path, @rack.inserted))
  }

  parts = joining.loss_targets(@rack.hardware.value, asked)
  proof if parts is [[target]] and is_unshared(hardware.paths, target.path) {
    plan_is_ideal(hardware.value, @rack.powers, target, @rack.inserted, @plan([target]))
  }

  joining.refuse_repeats(@rack.hardware.paths, parts)
  @apply(parts)
}

proof fn plan_is_ideal(
  hardware: Layout,
  powers: [Power],
  target: Target,
  before: Set<Int>,
  plan: Set<Int>,
) {
  require is_unshared(hardware.paths, target.path), is_nearest(hardware.paths, target, plan)
  require moves_only_asked(hardware.paths, [target], before, plan)
  claim is_ideal(hardware.paths, target.path, target.wanted.units, before, plan)
  claim every ideal: Set<Int> {
    if is_ideal(hardware.paths, target.path, target.wanted.units, before, ideal) {
      is_safe(hardware, powers, ideal) == is_safe(hardware, powers, plan)
    }
  } by {
    power.same_losses_are_as_safe(hardware, powers, ideal, plan)
  }

  sharing.nearest_is_best(hardware.paths, target, plan)
  prove every index, path in hardware.paths {
    if index != target.path { path_total(path, before) == path_total(path, plan) }
  } by {
    sharing.loss_is_kept(path, before, plan)
  }
}

pub fn Bench.place(edit self, asked: [PlacePart]) -> Change {
  spec hardware = old @rack.hardware
  claim if fails { identical(self, old self) }
  claim if joining.room_targets(hardware.value, asked) fails _ { fails }
  claim if joining.room_targets(hardware.value, asked) returns parts {
    succeeds
        == (have_distinct_paths(all_of(parts))
          and (old self).allows(parts, (old self).plan(all_of(parts)), none))
      and (fails or (old self).is_met(@rack, parts, result))
  }

  parts = joining.room_targets(@rack.hardware.value, asked)
  joining.refuse_repeats(@rack.hardware.paths, parts)
  @apply(parts)
}

// No walk is in the way of this, since a power changes no path's loss.
pub fn Bench.set_power(edit self, radio: Str, transmit: Power) {
  claim if fails { identical(self, old self) }
  claim if succeeds { is_power_set(old @rack, @rack, radio, transmit) }
  claim identical(@walks, old @walks)
  claim succeeds
    == any Rack.set_power(_, named, asked) returned _ { named == radio and asked == transmit }

  @rack.set_power(radio, transmit)
}

fn Bench.plan(self, targets: [Target]) -> Set<Int> {
  @planner.choose(@rack.hardware.paths, @rack.inserted, targets)
}

// Every relay that moves is moved here. `walker` is a radio whose walk this is a step of.
fn Bench.apply(edit self, parts: [List<Target>], walker: Str? = none) -> Change {
  spec asked = all_of(parts)
  spec plan = (old self).plan(asked)
  claim succeeds == (old self).allows(parts, plan, walker)
  claim if succeeds {
    identical(@rack.inserted, plan) and (old self).is_met(@rack, parts, result)
  }

  claim identical(@rack.hardware, old @rack.hardware) and identical(@walks, old @walks)

  // A refusal changes nothing, and its reason is true.
  claim if fails { identical(self, old self) }
  claim if fails reason {
    match reason {
      :busy(radio) => any walk in @walks {
        walk.radios[0] == radio
          and not walk.is_stepping(walker)
          and @disturbs(walk, asked, plan)
          and overlap(@rack.hardware.paths, walk.paths, paths_of(asked))
      }
      :conflict(_, _) =>
        is_first_conflict(@planner.value, @rack.hardware.paths, @rack.inserted, parts, plan, reason)
      :overload(receiver) => overloads(@rack.hardware.value, @rack.powers, plan, receiver)
      else => false
    }
  }

  claim if fails reason { reason is :busy(_) or (old self).could_refuse(parts, reason) }

  // A walk's paths are only changed by its own steps.
  claim every walk in @walks {
    walk.is_stepping(walker) or walk.is_left_alone(old @rack, @rack)
  }

  targets = parts.flat_map(part => part)
  chosen = @plan(targets)
  prove every walk in @walks {
    if not overlap(@rack.hardware.paths, walk.paths, paths_of(targets)) {
      every index in walk.paths {
        not touches(@rack.hardware.paths, targets, @rack.inserted, chosen, index)
      }
    }
  } by {
    stays_clear(@rack.hardware.paths, walk.paths, targets, @rack.inserted, chosen)
  }

  effects = change.effects(@rack.hardware.paths, @rack.inserted, chosen, targets)
  for walk in @walks {
    if not walk.is_stepping(walker) and effects.any(effect => walk.paths.has(effect.path)) {
      fail Refusal.busy(walk.radios[0])
    }
  }

  // If there's only one part, it has just been planned alone.
  if parts.size > 1 {
    conflicts.refuse_any(@planner.value, @rack.hardware.paths, @rack.inserted, parts, chosen)
  }

  Change { switches: @rack.move_to(chosen), effects }
}

// ## Walks

// Whether a setting that serves the targets is safe, or overloads this receiver.
spec fn can_be_served(rack: Rack, targets: [Target]) -> Bool {
  any setting: Set<Int> {
    serves(rack, targets, setting) and is_safe(rack.hardware.value, rack.powers, setting)
  }
}

spec fn would_overload(rack: Rack, targets: [Target], receiver: Str) -> Bool {
  any setting: Set<Int> {
    serves(rack, targets, setting)
      and overloads(rack.hardware.value, rack.powers, setting, receiver)
  }
}

// Whether the parts have this conflict or overload, if the relays start from some position.
spec fn Bench.could_refuse(self, parts: [List<Target>], reason: Refusal) -> Bool {
  match reason {
    :conflict(_, _) => parts.size > 1 and any start: Set<Int>, setting: Set<Int> {
      serves(@rack, all_of(parts), setting)
        and is_first_conflict(@planner.value, @rack.hardware.paths, start, parts, setting, reason)
    }
    :overload(receiver) => would_overload(@rack, all_of(parts), receiver)
    else => false
  }
}

// The same for what the trip asks for at this time.
spec fn Bench.would_refuse(self, way: Trip, at: Seconds, reason: Refusal) -> Bool {
  any parts: List<List<Target>> { way.asks_for(at, parts) and @could_refuse(parts, reason) }
}

spec fn Bench.can_serve_at(self, way: Trip, at: Seconds) -> Bool {
  any parts: List<List<Target>> {
    way.asks_for(at, parts) and can_be_served(@rack, all_of(parts))
  }
}

spec fn Bench.is_in_the_way(self, walk: Walk, asked: [WalkPart], way: Trip) -> Bool {
  asked.any(part => walk.radios.has(part.radio))
    or overlap(@rack.hardware.paths, walk.paths, way.all_paths())
}

// Puts each radio in its first room. `step_walk` takes them on from there.
pub fn Bench.start_walk(edit self, asked: [WalkPart], now: MonotonicTime) -> Change {
  require asked.any(part => not part.legs.is_empty())
  spec hardware = old @rack.hardware

  // A walk that's refused moves no relay and starts nothing.
  claim if fails { identical(self, old self) }

  // Otherwise it starts now, in its first rooms, and has a safe setting whenever it reaches a room.
  claim if succeeds {
    @walks.size == (old @walks).size + 1
      and @walks.last() is some(walk)
      and walk.radios == asked.map(part => Text(part.radio))
      and walk.started == now
      and walk.at == 0
      and walk.held == 0
      and walk.trip.follows(hardware.value, asked)
      and (any parts: List<List<Target>> {
        walk.trip.asks_for(0, parts) and (old self).is_met(@rack, parts, result)
      })
      and every at: Seconds {
        if walk.trip.reaches_a_room(at) { (old self).can_serve_at(walk.trip.value, at) }
      }
  }

  // A walk through known rooms is only refused if another is in its way, or there's a conflict or
  // an overload as a radio reaches a room.
  claim if Trip.new(hardware.value, asked) returns way {
    if fails reason {
      match reason {
        :busy(other) => any walk in old @walks {
          walk.radios[0] == other and (old self).is_in_the_way(walk, asked, way)
        }
        else => any at: Seconds {
          way.reaches_a_room(at) and (old self).would_refuse(way, at, reason)
        }
      }
    }
  }

  way = Trip.new(@rack.hardware.value, asked)
  if @walk_in_the_way(asked, way) is some(other) { fail Refusal.busy(other) }
  @rehearse(way)

  made = @apply(way.parts_at(0))
  radios = asked.map(part => Text(part.radio))
  @walks.push(Walk { radios, paths: way.paths(), trip: Frozen.of(way), started: now })
  made
}

// Two walks never share a relay, so neither can come to need one that the other is using.
fn Bench.walk_in_the_way(self, asked: [WalkPart], way: Trip) -> Text? {
  claim match result {
    some(other) => any walk in @walks {
      walk.radios[0] == other and @is_in_the_way(walk, asked, way)
    }
    none => every walk in @walks { not @is_in_the_way(walk, asked, way) }
  }

  paths = way.paths()
  relays = @relays_on(paths)
  for walk in @walks {
    shares_radio = asked.any(part => walk.radios.has(part.radio))
    shares_path = walk.paths.any(index => paths.has(index))
    if shares_radio or shares_path or @relays_on(walk.paths).has_any(relays) {
      return walk.radios[0]
    }
  }

  none
}

// Plans for each time that a radio reaches a room, from the plan before, so that a walk into a
// conflict or an overload is refused before it starts.
fn Bench.rehearse(self, way: Trip) {
  claim if succeeds {
    every at: Seconds {
      if way.reaches_a_room(at) { @can_serve_at(way, at) }
    }
  }

  claim if fails reason {
    any at: Seconds { way.reaches_a_room(at) and @would_refuse(way, at, reason) }
  }

  hardware = @rack.hardware
  times = way.room_times()
  var inserted = copy @rack.inserted
  for index, at in times {
    invariant every id: Int {
      is_on(hardware.paths, way.all_paths(), id) or inserted.has(id) == @rack.inserted.has(id)
    }

    invariant every done in times[..index] { @can_serve_at(way, done) }

    parts = way.parts_at(at)
    chosen = @planner.choose(hardware.paths, inserted, parts.flat_map(part => part))
    proof same_relays(hardware.paths, all_of(parts))
    prove serves(@rack, all_of(parts), chosen)
    if parts.size > 1 {
      conflicts.refuse_any(@planner.value, hardware.paths, inserted, parts, chosen)
    }

    if power.first_overloaded(hardware.value, @rack.powers, chosen) is some(radio) {
      fail Refusal.overload(radio.name)
    }

    inserted = chosen
  }
}

proof fn same_relays(paths: [Path], targets: [Target]) {
  claim every id: Int {
    is_asked_for(paths, targets, id) == is_on(paths, paths_of(targets), id)
  }
}

// A walk can't be disturbed by a request for paths that it doesn't overlap.
proof fn stays_clear(
  paths: [Path],
  indexes: [Int],
  targets: [Target],
  before: Set<Int>,
  after: Set<Int>,
) {
  require not overlap(paths, indexes, paths_of(targets)),
    moves_only_asked(paths, targets, before, after)
  claim every index in indexes { not touches(paths, targets, before, after, index) } by {
    if 0 <= index < paths.size { sharing.loss_is_kept(paths[index], before, after) }
  }
}

fn Bench.relays_on(self, paths: [Int]) -> Set<Int> {
  claim every id: Int { result.has(id) == is_on(@rack.hardware.paths, paths, id) }

  Set.of(paths.flat_map(index => @rack.hardware.paths[index].relays()).map(relay => relay.id))
}

pub fn Bench.is_walking(self, radio: Str) -> Bool { @walks.any(walk => walk.radios.has(radio)) }

// All the radios of the walk that this one is on, in the order of its request, if it's on one.
pub fn Bench.radios_with(self, radio: Str) -> List<Text> {
  claim result.is_empty() == not @is_walking(radio)
  claim every walk in @walks {
    if walk.radios.has(radio) { result == walk.radios }
  }

  walk = @walks.first_where(it => it.radios.has(radio)) else return []
  walk.radios
}

// How many steps of this radio's walk have been held so far.
pub fn Bench.held_steps(self, radio: Str) -> Int {
  claim every walk in @walks {
    if walk.radios.has(radio) { result == walk.held }
  }

  (@walks.first_where(walk => walk.radios.has(radio)) else panic("the radio is walking")).held
}

// Whether the radio's walk has got to the end of its longest route.
pub spec fn Bench.has_arrived(self, radio: Str) -> Bool {
  any walk in @walks { walk.radios.has(radio) and walk.at == walk.trip.length() }
}

// Whether the radio is on a walk that asks for this path.
pub spec fn Bench.walk_asks_for(self, radio: Str, path: Int) -> Bool {
  any walk in @walks { walk.radios.has(radio) and walk.paths.has(path) }
}

// All the radios of this one's walk stay where they have got to.
pub fn Bench.end_walk(edit self, radio: Str) {
  claim identical(@rack, old @rack)
  claim identical(@walks, (old @walks).filter(walk => not walk.radios.has(radio)))

  @walks.retain(walk => not walk.radios.has(radio))
}

pub data NextStep { radio: Text, due: MonotonicTime }

// Steps are timed from the start of their walk, so a late one doesn't delay the rest.
fn Walk.due(self) -> MonotonicTime {
  claim result == @started + 100ms * (@at.units + 1)

  @started + route.step_time * (@at.units + 1)
}

pub fn Bench.next_step(self) -> NextStep? {
  claim (result is none) == @walks.is_empty()
  claim if result is some(step) {
    (any walk in @walks { walk.radios[0] == step.radio and walk.due() == step.due })
      and every walk in @walks { step.due <= walk.due() }
  }

  @walks.map(walk => NextStep { radio: walk.radios[0], due: walk.due() }).min_by(step => step.due)
}

// A step that's held moves no relay, and its walk goes on.
pub type Step = taken(Change) | held(Refusal)

pub data Progress { at: Seconds, step: Step, has_arrived: Bool }

// Takes or holds a walk's next step. If that's refused or is the last, the caller has to end the
// walk.
pub fn Bench.step_walk(edit self, radio: Str) -> Progress {
  claim if fails { identical(self, old self) }
  claim if succeeds and result.step is :held(_) { identical(@rack, old @rack) }

  // No other walk can hold it up. It's only refused if what it asks for next is a conflict or an
  // overload.
  claim if fails reason {
    any walk in old @walks {
      walk.radios.has(radio) and any at: Seconds {
        at.units == walk.at.units + 1 and (old self).would_refuse(walk.trip.value, at, reason)
      }
    }
  }

  // A walk never gives up between rooms.
  claim if fails {
    any walk in old @walks {
      walk.radios.has(radio) and any at: Seconds {
        at.units == walk.at.units + 1 and walk.trip.reaches_a_room(at)
      }
    }
  }

  // Otherwise the walk is one step further on. It has the losses that all its routes ask for there,
  // unless it's between rooms and they're a conflict or an overload. Then that step is counted.
  claim if succeeds {
    @walks.size == (old @walks).size and every index, walk in old @walks {
      if walk.radios.has(radio) {
        result.at.units == walk.at.units + 1
          and identical(@walks[index], Walk { ..walk, at: result.at, held: @walks[index].held })
          and result.has_arrived == (result.at == walk.trip.length())
          and match result.step {
            :taken(made) => @walks[index].held == walk.held and any parts: List<List<Target>> {
              walk.trip.asks_for(result.at, parts) and (old self).is_met(@rack, parts, made)
            }
            :held(reason) => @walks[index].held == walk.held + 1
              and not walk.trip.reaches_a_room(result.at)
              and (old self).would_refuse(walk.trip.value, result.at, reason)
          }
      } else {
        identical(@walks[index], walk) and walk.is_left_alone(old @rack, @rack)
      }
    }
  }

  // The paths that it lists as shared are those that changed and aren't the walk's.
  claim if succeeds and result.step is :taken(made) {
    every other, path in @rack.hardware.paths {
      is_disturbed = not (old self).walk_asks_for(radio, other)
        and changes(@rack.hardware.paths, other, old @rack.inserted, @rack.inserted)
      match made.shared_was(other) {
        some(was) => is_disturbed and was.units == path_total(path, old @rack.inserted)
        none => not is_disturbed
      }
    }
  }

  index = @walks.find_where(walk => walk.radios.has(radio)) else panic("the radio is walking")
  way = copy @walks[index].trip
  at = @walks[index].at + Seconds.units(1)
  parts = way.parts_at(at)
  prove every other: Int {
    @walk_asks_for(radio, other) == all_of(parts).any(target => target.path == other)
  }

  prove every walk in @walks {
    walk.is_stepping(radio)
      or not overlap(@rack.hardware.paths, walk.paths, paths_of(all_of(parts)))
  }

  step = Step.taken(@apply(parts, radio)) catch reason {
    if way.room_times().has(at) { fail reason }
    @walks[index].held += 1
    Step.held(reason)
  }

  @walks[index].at = at
  Progress { at, step, has_arrived: at == way.length() }
}
