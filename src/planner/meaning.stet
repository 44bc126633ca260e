// What the planner's claims mean, and the lemmas about them. None of this runs.
part of planner

// Whether the planner was made for these paths.
pub spec fn Planner.is_for(self, paths: [Path]) -> Bool {
  @own_banks.size == paths.size
    and (every index, bank in @own_banks { is_own_bank(paths, index, bank) })
    and @outlines.size == paths.size
    and (every index, outline in @outlines { is_outline(paths, index, outline) })
    and (every stage in @stages { is_on_all(paths, stage.paths, stage.bank.relays) })
    and every index in 0..paths.size {
      if shares_one(paths, index) { has_whole_stage(paths, index, @stages) }
    }
}

spec fn is_own_bank(paths: [Path], index: Int, bank: Bank) -> Bool {
  (every relay in bank.relays { is_own(paths, index, relay.id) }) and every inserted: Set<Int> {
    steps_in(bank.relays, inserted) == steps_in(own_relays(paths, index), inserted)
  }
}

spec fn is_outline(paths: [Path], index: Int, outline: Outline) -> Bool {
  path = paths.get(index) else return false
  outline.range.least.units == least_total(path)
    and outline.range.most.units == most_total(path)
    and outline.shared == shared_relays(paths, index)
}

pub spec fn moves_only_asked(
  paths: [Path],
  targets: [Target],
  before: Set<Int>,
  after: Set<Int>,
) -> Bool {
  every id: Int {
    is_asked_for(paths, targets, id) or after.has(id) == before.has(id)
  }
}

spec fn moves_only_own(
  paths: [Path],
  targets: [Target],
  before: Set<Int>,
  after: Set<Int>,
) -> Bool {
  every id: Int {
    after.has(id) == before.has(id) or any target in targets {
      0 <= target.path < paths.size and is_own(paths, target.path, id)
    }
  }
}

// No relay moves unless a path that's asked for ends up with a different loss.
pub spec fn moves_only_for_a_change(
  paths: [Path],
  targets: [Target],
  before: Set<Int>,
  after: Set<Int>,
) -> Bool {
  not have_distinct_paths(targets)
    or after == before
    or any target in targets { changes(paths, target.path, before, after) }
}

// The loss that the path would have with these shared banks, and its own on its nearest setting.
spec fn Planner.outcome(self, paths: [Path], target: Target, shared: Set<Int>) -> Int {
  path = paths.get(target.path) else return 0
  own = @own_banks.get(target.path) else return 0
  rest = path_total(path, shared) - steps_in(own.relays, shared)
  rest + own.nearest_to(target.wanted.units - rest)
}

spec fn Planner.miss(self, paths: [Path], target: Target, shared: Set<Int>) -> Int {
  (@outcome(paths, target, shared) - target.wanted.units).abs()
}

spec fn Planner.serves_as_well(
  self,
  paths: [Path],
  target: Target,
  shared: Set<Int>,
  rival: Set<Int>,
) -> Bool {
  beats(target.wanted.units, @outcome(paths, target, shared), @outcome(paths, target, rival))
}

spec fn Planner.is_settled(self, paths: [Path], target: Target, shared: Set<Int>) -> Bool {
  path = paths.get(target.path) else return false
  is_close_or_best(path, target.wanted.units, @outcome(paths, target, shared))
}

// Each path that's in range ends within 1.00 dB, or else no further off than the worst of them
// would if only they were asked for.
pub proof fn out_of_range_spoils_nothing(
  planner: Planner,
  paths: [Path],
  inserted: Set<Int>,
  targets: List<Target>,
  in_range: List<Target>,
) {
  require planner.is_for(paths), have_distinct_paths(targets)
  require in_range == targets.filter(target => is_in_range(paths, target))
  claim if planner.choose(paths, inserted, targets) returns together
      and planner.choose(paths, inserted, in_range) returns alone {
    every target in in_range {
      miss = miss_of(paths, target, together)
      miss <= most_close_miss or any other in in_range { miss <= miss_of(paths, other, alone) }
    }
  }

  prove have_distinct_paths(in_range)
  prove in_range.filter(target => is_in_range(paths, target)) == in_range
}

proof fn own_relays_keep_others(
  paths: [Path],
  targets: [Target],
  before: Set<Int>,
  after: Set<Int>,
) {
  require moves_only_own(paths, targets, before, after)
  claim keeps_others(paths, targets, before, after)

  prove every index in 0..paths.size {
    if not targets.any(target => target.path == index) { not changes(paths, index, before, after) }
  } by {
    sharing.loss_is_kept(paths[index], before, after)
  }
}

proof fn beating_own_relays_is_a_gain(
  planner: Planner,
  paths: [Path],
  target: Target,
  before: Set<Int>,
  after: Set<Int>,
) {
  require planner.is_for(paths), 0 <= target.path < paths.size
  require not beats(
    target.wanted.units,
    planner.outcome(paths, target, before),
    path_total(paths[target.path], after),
  )
  claim gains(paths, target, before, after) and changes(paths, target.path, before, after)
}
