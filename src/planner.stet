// Chooses relay settings for the losses that are asked for. It only proposes them, and
// `Rack.move_to` decides whether they're safe.
import ./bank { Bank, Window }
import ./grouping { Stage, has_whole_stage, is_on_all, is_shared_bank, lists_paths }
import ./layout { Layout, Path, Relay, Target, have_distinct_paths }
import ./loss { path_total, steps_in }
import ./sharing {
  beats, changes, gains, has_relay, is_asked_for, is_close_or_best, is_in_range, is_nearest, is_own,
  keeps_others, least_total, meets, miss_of, own_relays, relays_of, shared_relays, shares_one,
  spares_others,
}
import ./units { Db }
import ./weighing { Need }

// A path that misses by no more than this isn't worth a second look at the shared banks.
const close_enough: Db = 1

pub type Planner {
  // The most shared stage is first. Of two that are equally shared, the coarser is first.
  stages: List<Stage>,
  own_banks: List<Bank>,  // Each path's own relays, if it has any.
  rests: List<Rest>,      // And the rest of each path.
}

// What a path loses with every relay out, and the relays that it shares.
data Rest { least: Db, shared: List<Relay> }

// Whether the planner was made for these paths.
pub spec fn Planner.is_for(self, paths: [Path]) -> Bool {
  @own_banks.size == paths.size
    and (every index, bank in @own_banks { is_own_bank(paths, index, bank) })
    and @rests.size == paths.size
    and (every index, rest in @rests { is_rest(paths, index, rest) })
    and (every stage in @stages { is_on_all(paths, stage.paths, stage.bank.relays) })
    and every index in 0..paths.size {
      if shares_one(paths, index) { has_whole_stage(paths, index, @stages) }
    }
}

spec fn is_own_bank(paths: [Path], index: Int, bank: Bank) -> Bool {
  (every relay in bank.relays { is_own(paths, index, relay.id) }) and every inserted: Set<Int> {
    steps_in(bank.relays, inserted) == steps_in(own_relays(paths, index), inserted)
  }
}

spec fn is_rest(paths: [Path], index: Int, rest: Rest) -> Bool {
  path = paths.get(index) else return false
  rest.least.units == least_total(path) and rest.shared == shared_relays(paths, index)
}

pub fn Planner.new(hardware: Layout) -> Planner {
  require every id, relay in hardware.relays { relay.id == id }
  claim result.is_for(hardware.paths)

  through = grouping.paths_through(hardware.paths, hardware.relays)
  stages = grouping.stages_of(hardware.relays, through)
  prove every index in 0..hardware.paths.size {
    if shares_one(hardware.paths, index) { has_whole_stage(hardware.paths, index, stages) }
  } by {
    grouping.one_stage_is_whole(hardware, through, stages, index)
  }

  Planner {
    stages,
    own_banks: List.filled_by(
      hardware.paths.size,
      index => own_bank(hardware.paths, through, index),
    ),
    rests: List.filled_by(hardware.paths.size, index => rest_of(hardware.paths, through, index)),
  }
}

fn own_bank(paths: [Path], through: [List<Int>], index: Int) -> Bank {
  proved require lists_paths(paths, through)
  claim is_own_bank(paths, index, result)

  own = paths[index].relays().filter(relay => through[relay.id].all(other => other == index))
  prove own == own_relays(paths, index)
  Bank.new(own.sorted_by(relay => relay.id))
}

fn rest_of(paths: [Path], through: [List<Int>], index: Int) -> Rest {
  proved require lists_paths(paths, through)
  claim is_rest(paths, index, result)

  shared = paths[index].relays().filter(relay => not through[relay.id].all(other => other == index))
  prove every relay in relays_of(paths[index]) {
    through[relay.id].all(other => other == index) == is_own(paths, index, relay.id)
  }

  Rest { least: Db.units(paths[index].parts.sum(part => part.fixed_loss.units)), shared }
}

pub spec fn moves_only_asked(
  paths: [Path],
  targets: [Target],
  before: Set<Int>,
  after: Set<Int>,
) -> Bool {
  every id: Int {
    is_asked_for(paths, targets, id) or after.has(id) == before.has(id)
  }
}

spec fn moves_only_own(
  paths: [Path],
  targets: [Target],
  before: Set<Int>,
  after: Set<Int>,
) -> Bool {
  every id: Int {
    after.has(id) == before.has(id) or any target in targets {
      0 <= target.path < paths.size and is_own(paths, target.path, id)
    }
  }
}

// No relay moves unless a path that's asked for ends up with a different loss.
pub spec fn moves_only_for_a_change(
  paths: [Path],
  targets: [Target],
  before: Set<Int>,
  after: Set<Int>,
) -> Bool {
  not have_distinct_paths(targets)
    or after == before
    or any target in targets { changes(paths, target.path, before, after) }
}

// Returns the relays to have in. The shared ones are set first, and each path's own make up the
// rest.
pub fn Planner.choose(self, paths: [Path], inserted: Set<Int>, targets: [Target]) -> Set<Int> {
  proved require @is_for(paths)
  claim meets(paths, targets, result)
  claim moves_only_asked(paths, targets, inserted, result)
  claim moves_only_for_a_change(paths, targets, inserted, result)
  claim spares_others(paths, targets, inserted, result)
  claim if targets is [target] and shares_one(paths, target.path) {
    path = paths[target.path]
    is_close_or_best(path, target.wanted.units, path_total(path, result))
  }

  claim @choose_shared(paths, inserted, targets) returns _ and every target in targets {
    not have_distinct_paths(targets)
      or miss_of(paths, target, result)
        == @miss(paths, target, @choose_shared(paths, inserted, targets))
  }

  shared = @choose_shared(paths, inserted, targets)
  chosen = @set_own(paths, shared, targets)
  proof if identical(shared, inserted) { own_relays_keep_others(paths, targets, inserted, chosen) }
  prove every target in targets {
    if have_distinct_paths(targets) and not @serves_as_well(paths, target, inserted, shared) {
      gains(paths, target, inserted, chosen) and changes(paths, target.path, inserted, chosen)
    }
  } by {
    beating_own_relays_is_a_gain(self, paths, target, inserted, chosen)
  }

  chosen
}

// Each path that's in range ends within 1.00 dB, or else no further off than the worst of them
// would if only they were asked for.
pub proof fn out_of_range_spoils_nothing(
  planner: Planner,
  paths: [Path],
  inserted: Set<Int>,
  targets: List<Target>,
  in_range: List<Target>,
) {
  require planner.is_for(paths), have_distinct_paths(targets)
  require in_range == targets.filter(target => is_in_range(paths, target))
  claim if planner.choose(paths, inserted, targets) returns together
      and planner.choose(paths, inserted, in_range) returns alone {
    every target in in_range {
      miss = miss_of(paths, target, together)
      miss <= 100 or any other in in_range { miss <= miss_of(paths, other, alone) }
    }
  }

  prove have_distinct_paths(in_range)
  prove in_range.filter(target => is_in_range(paths, target)) == in_range
}

// A loss that's out of range can miss by so much that it decides the shared banks by itself. So if
// a path that's in range is left far off, they're chosen again for just those paths.
fn Planner.choose_shared(self, paths: [Path], inserted: Set<Int>, targets: [Target]) -> Set<Int> {
  proved require @is_for(paths)
  claim moves_only_asked(paths, targets, inserted, result)

  spec reachable = targets.filter(target => is_in_range(paths, target))
  claim if reachable == targets {
    @shared_for(paths, inserted, reachable) returns _
      and identical(result, @shared_for(paths, inserted, reachable))
  }

  claim if @shared_for(paths, inserted, reachable) returns alone {
    every target in reachable {
      miss = @miss(paths, target, result)
      miss <= 100 or any other in reachable { miss <= @miss(paths, other, alone) }
    }
  }

  for_all = @shared_for(paths, inserted, targets)
  in_range = targets.filter(target => can_reach(paths, target))
  prove in_range == reachable
  if in_range == targets { return for_all }

  miss = @worst_miss(paths, in_range, for_all)
  if miss <= close_enough { return for_all }

  for_in_range = @shared_for(paths, inserted, in_range)
  if @worst_miss(paths, in_range, for_in_range) < miss { for_in_range } else { for_all }
}

fn can_reach(paths: [Path], target: Target) -> Bool {
  claim result == is_in_range(paths, target)

  (least, most) = loss.range_of(paths[target.path])
  least <= target.wanted <= most
}

fn Planner.worst_miss(self, paths: [Path], targets: [Target], shared: Set<Int>) -> Db {
  proved require @is_for(paths)
  claim every target in targets { @miss(paths, target, shared) <= result.units }
  claim result == 0 or any target in targets { @miss(paths, target, shared) == result.units }

  targets.map(target => (@ends_on(paths, target, shared) - target.wanted).abs()).max() else 0
}

// Returns `inserted` with the shared banks set for all of these targets.
fn Planner.shared_for(self, paths: [Path], inserted: Set<Int>, targets: [Target]) -> Set<Int> {
  proved require @is_for(paths)
  claim moves_only_asked(paths, targets, inserted, result)
  claim identical(result, inserted)
    or any target in targets { not @serves_as_well(paths, target, inserted, result) }
  claim if targets is [target] and shares_one(paths, target.path) {
    @is_settled(paths, target, result)
  }

  in_reach = @set_shared(paths, inserted, targets)
  eased = @ease_back(paths, inserted, in_reach, targets)
  first = @stay_if_as_near(paths, inserted, eased, targets)
  if targets.all(target => @is_close(paths, target, first)) { return first }
  @stay_if_as_near(paths, inserted, @look_again(paths, inserted, first, targets), targets)
}

// Moving a shared bank only to get no nearer would disturb other paths for nothing.
fn Planner.stay_if_as_near(
  self,
  paths: [Path],
  start: Set<Int>,
  moved: Set<Int>,
  targets: [Target],
) -> Set<Int> {
  proved require @is_for(paths)

  if @is_as_near(paths, targets, start, moved) { start } else { moved }
}

proof fn own_relays_keep_others(
  paths: [Path],
  targets: [Target],
  before: Set<Int>,
  after: Set<Int>,
) {
  require moves_only_own(paths, targets, before, after)
  claim keeps_others(paths, targets, before, after)

  prove every index in 0..paths.size {
    if not targets.any(target => target.path == index) { not changes(paths, index, before, after) }
  } by {
    sharing.loss_is_kept(paths[index], before, after)
  }
}

proof fn beating_own_relays_is_a_gain(
  planner: Planner,
  paths: [Path],
  target: Target,
  before: Set<Int>,
  after: Set<Int>,
) {
  require planner.is_for(paths), 0 <= target.path < paths.size
  require not beats(
    target.wanted.units,
    planner.outcome(paths, target, before),
    path_total(paths[target.path], after),
  )
  claim gains(paths, target, before, after) and changes(paths, target.path, before, after)
}

// The loss that the path would have with these shared banks, and its own on its nearest setting.
spec fn Planner.outcome(self, paths: [Path], target: Target, shared: Set<Int>) -> Int {
  path = paths.get(target.path) else return 0
  own = @own_banks.get(target.path) else return 0
  rest = path_total(path, shared) - steps_in(own.relays, shared)
  rest + own.nearest_to(target.wanted.units - rest)
}

spec fn Planner.miss(self, paths: [Path], target: Target, shared: Set<Int>) -> Int {
  (@outcome(paths, target, shared) - target.wanted.units).abs()
}

spec fn Planner.serves_as_well(
  self,
  paths: [Path],
  target: Target,
  shared: Set<Int>,
  rival: Set<Int>,
) -> Bool {
  beats(target.wanted.units, @outcome(paths, target, shared), @outcome(paths, target, rival))
}

// Whether no target would be better off with the rival's setting of the shared banks.
fn Planner.is_as_near(
  self,
  paths: [Path],
  targets: [Target],
  shared: Set<Int>,
  rival: Set<Int>,
) -> Bool {
  proved require @is_for(paths)
  claim result == every target in targets { @serves_as_well(paths, target, shared, rival) }

  targets.all(target => {
    rank(target, @ends_on(paths, target, shared)) <= rank(target, @ends_on(paths, target, rival))
  })
}

// The lowest rank is best, so a tie goes to more loss.
fn rank(target: Target, made: Db) -> (Db, Db) { ((made - target.wanted).abs(), -made) }

fn Planner.ends_on(self, paths: [Path], target: Target, shared: Set<Int>) -> Db {
  proved require @is_for(paths)
  claim result.units == @outcome(paths, target, shared)

  rest = @loss_without_own(paths, target.path, shared)
  rest + @own_banks[target.path].nearest(target.wanted - rest)
}

fn Planner.loss_without_own(self, paths: [Path], index: Int, inserted: Set<Int>) -> Db {
  proved require @is_for(paths)
  claim 0 <= index < paths.size
    and result.units
      == path_total(paths[index], inserted) - steps_in(@own_banks[index].relays, inserted)

  rest = @rests[index]
  proof sharing.own_and_shared_add_up(paths, index)
  rest.least + loss.of_relays(rest.shared, inserted)
}

// What the banks that are still to be set have to add to a path, and the most that they can add.
data Remainder { path: Int, needed: Db, reach: Db }

// Each stage moves only as far as it has to for the banks after it to reach every target.
fn Planner.set_shared(self, paths: [Path], inserted: Set<Int>, targets: [Target]) -> Set<Int> {
  proved require @is_for(paths)
  claim moves_only_asked(paths, targets, inserted, result)

  var chosen = copy inserted
  var remainders = targets.map(target => {
    rest = @rests[target.path]
    reach = all_steps(rest.shared) + all_steps(@own_banks[target.path].relays)
    Remainder { path: target.path, needed: target.wanted - rest.least, reach }
  })

  for stage in @stages {
    if not targets.any(target => stage.paths.has(target.path)) { continue }
    var window: Window? = none
    for edit left in remainders {
      if not stage.paths.has(left.path) { continue }
      left.reach -= all_steps(stage.bank.relays)
      own = Window { low: left.needed - left.reach, high: left.needed }
      window = overlap(own, window else own)
    }

    stage.bank.set_nearest(window else panic("a target is on this stage"), edit chosen)
    for edit left in remainders {
      if stage.paths.has(left.path) { left.needed -= loss.of_relays(stage.bank.relays, chosen) }
    }
  }

  chosen
}

// A bank's range has gaps, so a loss that's just out of reach can be nearer than one that's in
// reach. Each stage goes back toward where it was in `start`, for as long as no target is worse
// off.
fn Planner.ease_back(
  self,
  paths: [Path],
  start: Set<Int>,
  in_reach: Set<Int>,
  targets: [Target],
) -> Set<Int> {
  proved require @is_for(paths)
  claim moves_only_asked(paths, targets, in_reach, result)

  var chosen = copy in_reach, has_eased = true
  while has_eased {
    has_eased = false
    for stage in @stages {
      asked = targets.filter(target => stage.paths.has(target.path))
      if asked.is_empty() { continue }
      back = stage.bank.step_back(start, chosen) else continue
      if @is_as_near(paths, asked, back, chosen) {
        chosen = back
        has_eased = true
      }
    }
  }

  chosen
}

// A loss can be inside the range of a path's own bank, and yet in a wide gap. Each stage with a
// target that's still not close enough takes its best setting, from the least shared to the most.
fn Planner.look_again(
  self,
  paths: [Path],
  start: Set<Int>,
  first: Set<Int>,
  targets: [Target],
) -> Set<Int> {
  proved require @is_for(paths)
  claim moves_only_asked(paths, targets, first, result)
  claim if targets is [target] and shares_one(paths, target.path) {
    @is_settled(paths, target, result)
  }

  var chosen = copy first
  for at, stage in reverse @stages {
    invariant if targets is [target] and shares_one(paths, target.path) {
      @is_settled(paths, target, chosen)
        or not any done in @stages[at..] { done.paths.has(target.path) }
    }

    asked = targets.filter(target => stage.paths.has(target.path))
    if asked.all(target => @is_close(paths, target, chosen)) { continue }
    chosen = @set_best(paths, stage.bank, start, chosen, asked)
  }

  proof if targets is [target] and shares_one(paths, target.path) {
    sharing.own_and_shared_add_up(paths, target.path)
  }

  chosen
}

spec fn Planner.is_settled(self, paths: [Path], target: Target, shared: Set<Int>) -> Bool {
  path = paths.get(target.path) else return false
  is_close_or_best(path, target.wanted.units, @outcome(paths, target, shared))
}

fn Planner.is_close(self, paths: [Path], target: Target, shared: Set<Int>) -> Bool {
  proved require @is_for(paths)

  (@ends_on(paths, target, shared) - target.wanted).abs() <= close_enough
}

// Returns `chosen` with this shared bank on its best setting for the paths that are asked for.
fn Planner.set_best(
  self,
  paths: [Path],
  bank: Bank,
  start: Set<Int>,
  chosen: Set<Int>,
  asked: [Target],
) -> Set<Int> {
  proved require @is_for(paths)
  claim every id: Int {
    bank.relays.any(relay => relay.id == id) or result.has(id) == chosen.has(id)
  }

  claim if asked is [target] and is_shared_bank(paths, target.path, bank) {
    @is_settled(paths, target, result)
  }

  needs = asked.map(target => {
    own = @own_banks[target.path]
    rest = @loss_without_own(paths, target.path, chosen) - loss.of_relays(bank.relays, chosen)
    Need { own, total: target.wanted - rest }
  })

  was = loss.of_relays(bank.relays, start)
  best = weighing.best_loss(bank, needs, was, loss.of_relays(bank.relays, chosen))
  proof if asked is [target] {
    sharing.own_and_shared_add_up(paths, target.path)
    weighing.best_for_one_is_nearest(bank, needs, was.units, best.units)
  }

  bank.set_afresh(best, start, chosen)
}

// Each path's own bank takes the setting that's nearest to what the rest of the path leaves.
fn Planner.set_own(self, paths: [Path], inserted: Set<Int>, targets: [Target]) -> Set<Int> {
  proved require @is_for(paths)
  claim meets(paths, targets, result)
  claim moves_only_asked(paths, targets, inserted, result)
  claim moves_only_for_a_change(paths, targets, inserted, result)
  claim moves_only_own(paths, targets, inserted, result)
  claim if have_distinct_paths(targets) {
    every target in targets {
      path_total(paths[target.path], result) == @outcome(paths, target, inserted)
    }
  }

  var chosen = copy inserted
  for at, target in targets {
    invariant moves_only_own(paths, targets, inserted, chosen)
    invariant not have_distinct_paths(targets)
      or chosen == inserted
      or any done in targets[..at] { changes(paths, done.path, inserted, chosen) }

    // Setting one path's own relays can't spoil a path that's done.
    invariant if have_distinct_paths(targets) {
      every done in targets[..at] { is_nearest(paths, done, chosen) }
    }

    invariant if have_distinct_paths(targets) {
      every done in targets[..at] {
        path_total(paths[done.path], chosen) == @outcome(paths, done, inserted)
      }
    }

    spec before = chosen
    proof if 0 <= target.path < paths.size {
      sharing.loss_follows_own_relays(paths, target.path, inserted, chosen)
    }

    @set_nearest(paths, target, edit chosen)
    prove every done in targets[..at] {
      if done.path != target.path and is_nearest(paths, done, before) {
        is_nearest(paths, done, chosen)
      }
    } by {
      sharing.loss_is_kept(paths[done.path], before, chosen)
      sharing.stays_nearest(paths, done, before, chosen)
    }

    prove every done in targets[..at] {
      if done.path != target.path { not changes(paths, done.path, before, chosen) }
    } by {
      sharing.loss_is_kept(paths[done.path], before, chosen)
    }

    proof if before == inserted { sharing.loss_is_kept(paths[target.path], before, inserted) }
  }

  chosen
}

fn Planner.set_nearest(self, paths: [Path], target: Target, edit chosen: Set<Int>) {
  proved require @is_for(paths)
  claim is_nearest(paths, target, chosen)
  claim every id: Int {
    is_own(paths, target.path, id) or chosen.has(id) == (old chosen).has(id)
  }

  claim chosen == old chosen or changes(paths, target.path, old chosen, chosen)
  claim path_total(paths[target.path], chosen) == @outcome(paths, target, old chosen)

  own = @own_banks[target.path]
  rest = @loss_without_own(paths, target.path, chosen)
  own.set_to(own.nearest(target.wanted - rest), edit chosen)
  proof sharing.loss_follows_own_relays(paths, target.path, old chosen, chosen)
}

fn all_steps(relays: [Relay]) -> Db { relays.sum(relay => Db(relay.step)) }

fn overlap(one: Window, other: Window) -> Window {
  Window { low: max(one.low, other.low), high: min(one.high, other.high) }
}
