// The rack as scripts use it, and the walks that are under way. Nothing here waits or reads the
// clock. This file has the one way in which relays move, which requests and steps both take.
part bench/meaning, bench/requests, bench/starting, bench/stepping

import ./change { Change, Disturbed, are_effects, touches }
import ./conflicts { is_conflict, is_first_conflict, is_near_its_best }
import ./joining { LossPart, PlacePart, all_of }
import ./layout { Layout, Path, Target, have_distinct_paths, paths_of }
import ./loss { path_total }
import ./planner { Planner, moves_only_asked, moves_only_for_a_change }
import ./power { is_safe, overloads }
import ./rack { Rack, is_power_set, is_safe_throughout }
import ./refusal { Refusal }
import ./route { Seconds }
import ./sharing {
  changes, has_relay, is_asked_for, is_close_or_best, is_ideal, is_nearest, is_unshared, meets,
  shares_one, spares_others,
}
import ./switching { has_no_detour, leads_to }
import ./trip { Trip, WalkPart }
import ./units { Power }

// Any of its radios stands for a walk, and a refusal names the first.
pub data Walk {
  radios: List<Text>,
  trip: Frozen<Trip>,
  paths: List<Int>,
  started: MonotonicTime,
  at: Seconds = 0,  // How far it has got.
  held: Int = 0,    // How many of its steps were held on the way.

  // It's Frozen since every change to the server's state copies the walks.
  disturbed: Frozen<Disturbed> = Frozen.of(Map()),
} where radios.size > 0

// Whether a change is one of this walk's own steps. `walker` is none for a request.
fn Walk.is_stepping(self, walker: Str?) -> Bool { walker is some(radio) and @radios.has(radio) }

pub type Bench { pub readonly rack: Rack, planner: Frozen<Planner>, walks: List<Walk> = [] }
  claim @planner.is_for(@rack.hardware.paths)
  claim every walk in @walks { walk.paths == walk.trip.all_paths() }
  claim every later in 0..@walks.size {
    every earlier in 0..later {
      are_apart(@rack.hardware.paths, @walks[earlier], @walks[later])
    }
  }

  // Only a walk's own steps move it on or change its paths, whatever methods are added.
  claim every method except [apply, step_walk, end_walk] {
    identical(@rack.hardware, old @rack.hardware) and every index, walk in old @walks {
      index < @walks.size
        and identical(@walks[index], walk)
        and walk.is_left_alone(old @rack, @rack)
    }
  }

  // Only WALK starts a walk, and only POWER changes a power.
  claim every method except [start_walk, step_walk, end_walk] { identical(@walks, old @walks) }
  claim every method except [set_power] { identical(@rack.powers, old @rack.powers) }

pub fn Bench.new(take rack: Rack) -> Bench {
  Bench { planner: Frozen.of(Planner.new(rack.hardware.value)), rack }
}

// The targets of all of a request's or a step's parts, and the relays to have in for them.
data Plan { targets: List<Target>, chosen: Set<Int> }

fn Bench.plan(self, start: Set<Int>, parts: [List<Target>]) -> Plan {
  targets = parts.flat_map(part => part)
  Plan { chosen: @planner.choose(@rack.hardware.paths, start, targets), targets }
}

// This is apart from `plan` because it can be costly, and `busy` is given ahead of `conflict`.
fn Bench.refuse_conflict(self, start: Set<Int>, parts: [List<Target>], chosen: Set<Int>) {
  // If there's only one part, it has just been planned alone.
  if parts.size > 1 {
    conflicts.refuse_any(@planner.value, @rack.hardware.paths, start, parts, chosen)
  }
}

// Every relay that moves is moved here. `walker` is a radio whose walk this is a step of.
fn Bench.apply(edit self, parts: [List<Target>], walker: Str? = none) -> Change {
  spec asked = all_of(parts)
  spec plan = (old self).plan(old @rack.inserted, parts).chosen
  claim succeeds == (old self).allows(parts, plan, walker)
  claim if succeeds {
    identical(@rack.inserted, plan) and (old self).is_met(@rack, parts, result)
  }

  claim identical(@rack.hardware, old @rack.hardware)

  // A refusal changes nothing, and its reason is true.
  claim if fails { identical(self, old self) }
  claim if fails reason {
    match reason {
      :busy(radio) => any walk in @walks {
        walk.radios[0] == radio
          and not walk.is_stepping(walker)
          and @disturbs(walk, asked, plan)
          and overlap(@rack.hardware.paths, walk.paths, paths_of(asked))
      }
      :conflict(_, _) =>
        is_first_conflict(@planner.value, @rack.hardware.paths, @rack.inserted, parts, plan, reason)
      :overload(receiver) => overloads(@rack.hardware.value, @rack.powers, plan, receiver)
      else => false
    }
  }

  claim if fails reason { reason is :busy(_) or (old self).could_refuse(parts, reason) }

  // A walk's paths are only changed by its own steps.
  claim every walk in @walks {
    walk.is_stepping(walker) or walk.is_left_alone(old @rack, @rack)
  }

  Plan { targets, chosen } = @plan(@rack.inserted, parts)
  prove every walk in @walks {
    if not overlap(@rack.hardware.paths, walk.paths, paths_of(targets)) {
      every index in walk.paths {
        not touches(@rack.hardware.paths, targets, @rack.inserted, chosen, index)
      }
    }
  } by {
    stays_clear(@rack.hardware.paths, walk.paths, targets, @rack.inserted, chosen)
  }

  effects = change.effects(@rack.hardware.paths, @rack.inserted, chosen, targets)
  for walk in @walks {
    if not walk.is_stepping(walker) and effects.any(effect => walk.paths.has(effect.path)) {
      fail Refusal.busy(walk.radios[0])
    }
  }

  @refuse_conflict(@rack.inserted, parts, chosen)
  Change { switches: @rack.move_to(chosen), effects }
}

// A walk can't be disturbed by a request for paths that it doesn't overlap.
proof fn stays_clear(
  paths: [Path],
  indexes: [Int],
  targets: [Target],
  before: Set<Int>,
  after: Set<Int>,
) {
  require not overlap(paths, indexes, paths_of(targets)),
    moves_only_asked(paths, targets, before, after)
  claim every index in indexes { not touches(paths, targets, before, after, index) } by {
    if 0 <= index < paths.size { sharing.loss_is_kept(paths[index], before, after) }
  }
}
