// Chooses relay settings for the losses that are asked for. It only proposes them, and
// `Rack.move_to` decides whether they're safe.
//
// `choose` goes in this order:
// 1. `settle_shared` sets the shared banks for all of the targets.
//    - `aim` moves each just far enough to leave the targets within the later banks' ranges.
//    - `ease_back` and `stay_if_as_near` undo as much of that as gained nothing.
//    - `look_again` gives each a second look, if a path is still far off.
// 2. `favor_in_range` has that done over for just the targets in range, if the others spoiled them.
// 3. `set_own` puts each path's own bank on its nearest setting.
part planner/meaning, planner/shared_banks, planner/own_banks

import ./bank { Bank, Window }
import ./grouping { Stage, has_whole_stage, is_on_all, is_shared_bank, lists_paths }
import ./layout { Layout, Path, Relay, Target, have_distinct_paths }
import ./loss { Range, path_total, steps_in }
import ./sharing {
  beats, changes, gains, has_relay, is_asked_for, is_close_or_best, is_in_range, is_nearest, is_own,
  keeps_others, least_total, meets, miss_of, most_close_miss, most_total, own_relays, relays_of,
  shared_relays, shares_one, spares_others,
}
import ./units { Db }
import ./weighing { Need }

// A path that misses by no more than this isn't worth a second look at the shared banks.
const close_enough: Db = 1

pub type Planner {
  // The most shared stage is first. Of two that are equally shared, the coarser is first.
  stages: List<Stage>,
  own_banks: List<Bank>,    // Each path's own relays, if it has any.
  outlines: List<Outline>,  // And what else there is to know of each path.
}

// A path's range, and the relays that it shares.
data Outline { range: Range, shared: List<Relay> }

pub fn Planner.new(hardware: Layout) -> Planner {
  require every id, relay in hardware.relays { relay.id == id }
  claim result.is_for(hardware.paths)

  through = grouping.paths_through(hardware.paths, hardware.relays)
  stages = grouping.stages_of(hardware.relays, through)
  prove every index in 0..hardware.paths.size {
    if shares_one(hardware.paths, index) { has_whole_stage(hardware.paths, index, stages) }
  } by {
    grouping.one_stage_is_whole(hardware, through, stages, index)
  }

  Planner {
    stages,
    own_banks: List.filled_by(
      hardware.paths.size,
      index => own_bank(hardware.paths, through, index),
    ),
    outlines: List.filled_by(
      hardware.paths.size,
      index => outline_of(hardware.paths, through, index),
    ),
  }
}

fn own_bank(paths: [Path], through: [List<Int>], index: Int) -> Bank {
  proved require lists_paths(paths, through)
  claim is_own_bank(paths, index, result)

  own = paths[index].relays().filter(relay => through[relay.id].all(other => other == index))
  prove own == own_relays(paths, index)
  Bank.new(own.sorted_by(relay => relay.id))
}

fn outline_of(paths: [Path], through: [List<Int>], index: Int) -> Outline {
  proved require lists_paths(paths, through)
  claim is_outline(paths, index, result)

  shared = paths[index].relays().filter(relay => not through[relay.id].all(other => other == index))
  prove every relay in relays_of(paths[index]) {
    through[relay.id].all(other => other == index) == is_own(paths, index, relay.id)
  }

  Outline { range: loss.range_of(paths[index]), shared }
}

// Returns the relays to have in. The shared ones are set first, and each path's own make up the
// rest.
pub fn Planner.choose(self, paths: [Path], inserted: Set<Int>, targets: [Target]) -> Set<Int> {
  proved require @is_for(paths)
  claim meets(paths, targets, result)
  claim moves_only_asked(paths, targets, inserted, result)
  claim moves_only_for_a_change(paths, targets, inserted, result)
  claim spares_others(paths, targets, inserted, result)
  claim if targets is [target] and shares_one(paths, target.path) {
    path = paths[target.path]
    is_close_or_best(path, target.wanted.units, path_total(path, result))
  }

  claim @favor_in_range(paths, inserted, targets) returns _ and every target in targets {
    not have_distinct_paths(targets)
      or miss_of(paths, target, result)
        == @miss(paths, target, @favor_in_range(paths, inserted, targets))
  }

  shared = @favor_in_range(paths, inserted, targets)
  chosen = @set_own(paths, shared, targets)
  proof if identical(shared, inserted) { own_relays_keep_others(paths, targets, inserted, chosen) }
  prove every target in targets {
    if have_distinct_paths(targets) and not @serves_as_well(paths, target, inserted, shared) {
      gains(paths, target, inserted, chosen) and changes(paths, target.path, inserted, chosen)
    }
  } by {
    beating_own_relays_is_a_gain(self, paths, target, inserted, chosen)
  }

  chosen
}

// A loss that's out of range can miss by so much that it decides the shared banks by itself. So if
// a path that's in range is left far off, they're chosen again for just those paths.
fn Planner.favor_in_range(self, paths: [Path], inserted: Set<Int>, targets: [Target]) -> Set<Int> {
  proved require @is_for(paths)
  claim moves_only_asked(paths, targets, inserted, result)

  spec in_range = targets.filter(target => is_in_range(paths, target))
  claim if in_range == targets {
    @settle_shared(paths, inserted, in_range) returns _
      and identical(result, @settle_shared(paths, inserted, in_range))
  }

  claim if @settle_shared(paths, inserted, in_range) returns alone {
    every target in in_range {
      miss = @miss(paths, target, result)
      miss <= most_close_miss or any other in in_range { miss <= @miss(paths, other, alone) }
    }
  }

  for_all = @settle_shared(paths, inserted, targets)
  favored = @targets_in_range(paths, targets)
  if favored == targets { return for_all }

  miss = @worst_miss(paths, favored, for_all)
  if miss <= close_enough { return for_all }

  for_favored = @settle_shared(paths, inserted, favored)
  if @worst_miss(paths, favored, for_favored) < miss { for_favored } else { for_all }
}

fn Planner.targets_in_range(self, paths: [Path], targets: [Target]) -> List<Target> {
  proved require @is_for(paths)
  claim result == targets.filter(target => is_in_range(paths, target))

  targets.filter(target => @outlines[target.path].range.has(target.wanted))
}

// Returns `inserted` with the shared banks set for all of these targets.
fn Planner.settle_shared(self, paths: [Path], inserted: Set<Int>, targets: [Target]) -> Set<Int> {
  proved require @is_for(paths)
  claim moves_only_asked(paths, targets, inserted, result)
  claim identical(result, inserted)
    or any target in targets { not @serves_as_well(paths, target, inserted, result) }
  claim if targets is [target] and shares_one(paths, target.path) {
    @is_settled(paths, target, result)
  }

  aimed = @aim(paths, inserted, targets)
  eased = @ease_back(paths, inserted, aimed, targets)
  first = @stay_if_as_near(paths, inserted, eased, targets)
  if targets.all(target => @is_close(paths, target, first)) { return first }

  second = @look_again(paths, inserted, first, targets)
  @stay_if_as_near(paths, inserted, second, targets)
}
