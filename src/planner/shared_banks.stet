// The passes over the shared banks, in the order that `settle_shared` makes them.
part of planner

// What the banks that are still to be set have to add to a path, and the most that they can add.
data Remainder { path: Int, needed: Db, most: Db }

// Each stage moves only as far as it has to, to leave every target in range of the banks after it.
fn Planner.aim(self, paths: [Path], inserted: Set<Int>, targets: [Target]) -> Set<Int> {
  proved require @is_for(paths)
  claim moves_only_asked(paths, targets, inserted, result)

  var chosen = copy inserted
  var remainders = targets.map(target => {
    Range { least, most } = @outlines[target.path].range
    Remainder { path: target.path, needed: target.wanted - least, most: most - least }
  })

  for stage in @stages {
    if not targets.any(target => stage.paths.has(target.path)) { continue }
    var window: Window? = none
    for edit left in remainders {
      if not stage.paths.has(left.path) { continue }
      left.most -= stage.bank.most()
      own = Window { low: left.needed - left.most, high: left.needed }
      window = overlap(own, window else own)
    }

    stage.bank.aim_at(window else panic("a target is on this stage"), edit chosen)
    for edit left in remainders {
      if stage.paths.has(left.path) { left.needed -= loss.of_relays(stage.bank.relays, chosen) }
    }
  }

  chosen
}

fn overlap(one: Window, other: Window) -> Window {
  Window { low: max(one.low, other.low), high: min(one.high, other.high) }
}

// A bank's range has gaps, so a loss that's just outside it can be met more nearly than one inside.
// Each stage goes back toward where it was in `start`, for as long as no target is worse off.
fn Planner.ease_back(
  self,
  paths: [Path],
  start: Set<Int>,
  aimed: Set<Int>,
  targets: [Target],
) -> Set<Int> {
  proved require @is_for(paths)
  claim moves_only_asked(paths, targets, aimed, result)

  var chosen = copy aimed, has_eased = true
  while has_eased {
    has_eased = false
    for stage in @stages {
      asked = targets.filter(target => stage.paths.has(target.path))
      if asked.is_empty() { continue }
      back = stage.bank.step_back(start, chosen) else continue
      if @is_as_near(paths, asked, back, chosen) {
        chosen = back
        has_eased = true
      }
    }
  }

  chosen
}

// Moving a shared bank only to get no nearer would disturb other paths for nothing.
fn Planner.stay_if_as_near(
  self,
  paths: [Path],
  start: Set<Int>,
  moved: Set<Int>,
  targets: [Target],
) -> Set<Int> {
  proved require @is_for(paths)

  if @is_as_near(paths, targets, start, moved) { start } else { moved }
}

// A loss can be inside the range of a path's own bank, and yet in a wide gap. Each stage with a
// target that's still not close enough takes its best setting, from the least shared to the most.
fn Planner.look_again(
  self,
  paths: [Path],
  start: Set<Int>,
  first: Set<Int>,
  targets: [Target],
) -> Set<Int> {
  proved require @is_for(paths)
  claim moves_only_asked(paths, targets, first, result)
  claim if targets is [target] and shares_one(paths, target.path) {
    @is_settled(paths, target, result)
  }

  var chosen = copy first
  for at, stage in reverse @stages {
    invariant if targets is [target] and shares_one(paths, target.path) {
      @is_settled(paths, target, chosen)
        or not any done in @stages[at..] { done.paths.has(target.path) }
    }

    asked = targets.filter(target => stage.paths.has(target.path))
    if asked.all(target => @is_close(paths, target, chosen)) { continue }
    chosen = @set_best(paths, stage.bank, start, chosen, asked)
  }

  proof if targets is [target] and shares_one(paths, target.path) {
    sharing.own_and_shared_add_up(paths, target.path)
  }

  chosen
}

// Returns `chosen` with this shared bank on its best setting for the paths that are asked for.
fn Planner.set_best(
  self,
  paths: [Path],
  bank: Bank,
  start: Set<Int>,
  chosen: Set<Int>,
  asked: [Target],
) -> Set<Int> {
  proved require @is_for(paths)
  claim every id: Int {
    bank.relays.any(relay => relay.id == id) or result.has(id) == chosen.has(id)
  }

  claim if asked is [target] and is_shared_bank(paths, target.path, bank) {
    @is_settled(paths, target, result)
  }

  needs = asked.map(target => {
    own = @own_banks[target.path]
    rest = @loss_without_own(paths, target.path, chosen) - loss.of_relays(bank.relays, chosen)
    Need { own, total: target.wanted - rest }
  })

  was = loss.of_relays(bank.relays, start)
  best = weighing.best_loss(bank, needs, was, loss.of_relays(bank.relays, chosen))
  proof if asked is [target] {
    sharing.own_and_shared_add_up(paths, target.path)
    weighing.best_for_one_is_nearest(bank, needs, was.units, best.units)
  }

  bank.set_afresh(best, start, chosen)
}
