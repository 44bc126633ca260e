// Sets each path's own bank, and judges a setting of the shared banks by where that would leave it.
part of planner

// Each path's own bank takes the setting that's nearest to what the rest of the path leaves.
fn Planner.set_own(self, paths: [Path], inserted: Set<Int>, targets: [Target]) -> Set<Int> {
  proved require @is_for(paths)
  claim meets(paths, targets, result)
  claim moves_only_asked(paths, targets, inserted, result)
  claim moves_only_for_a_change(paths, targets, inserted, result)
  claim moves_only_own(paths, targets, inserted, result)
  claim if have_distinct_paths(targets) {
    every target in targets {
      path_total(paths[target.path], result) == @outcome(paths, target, inserted)
    }
  }

  var chosen = copy inserted
  for at, target in targets {
    invariant moves_only_own(paths, targets, inserted, chosen)
    invariant not have_distinct_paths(targets)
      or chosen == inserted
      or any done in targets[..at] { changes(paths, done.path, inserted, chosen) }

    // Setting one path's own relays can't spoil a path that's done.
    invariant if have_distinct_paths(targets) {
      every done in targets[..at] { is_nearest(paths, done, chosen) }
    }

    invariant if have_distinct_paths(targets) {
      every done in targets[..at] {
        path_total(paths[done.path], chosen) == @outcome(paths, done, inserted)
      }
    }

    spec before = chosen
    proof if 0 <= target.path < paths.size {
      sharing.loss_follows_own_relays(paths, target.path, inserted, chosen)
    }

    @set_own_bank(paths, target, edit chosen)
    prove every done in targets[..at] {
      if done.path != target.path and is_nearest(paths, done, before) {
        is_nearest(paths, done, chosen)
      }
    } by {
      sharing.loss_is_kept(paths[done.path], before, chosen)
      sharing.stays_nearest(paths, done, before, chosen)
    }

    prove every done in targets[..at] {
      if done.path != target.path { not changes(paths, done.path, before, chosen) }
    } by {
      sharing.loss_is_kept(paths[done.path], before, chosen)
    }

    proof if before == inserted { sharing.loss_is_kept(paths[target.path], before, inserted) }
  }

  chosen
}

fn Planner.set_own_bank(self, paths: [Path], target: Target, edit chosen: Set<Int>) {
  proved require @is_for(paths)
  claim is_nearest(paths, target, chosen)
  claim every id: Int {
    is_own(paths, target.path, id) or chosen.has(id) == (old chosen).has(id)
  }

  claim chosen == old chosen or changes(paths, target.path, old chosen, chosen)
  claim path_total(paths[target.path], chosen) == @outcome(paths, target, old chosen)

  rest = @loss_without_own(paths, target.path, chosen)
  @own_banks[target.path].set_nearest(target.wanted - rest, edit chosen)
  proof sharing.loss_follows_own_relays(paths, target.path, old chosen, chosen)
}

fn Planner.is_close(self, paths: [Path], target: Target, shared: Set<Int>) -> Bool {
  proved require @is_for(paths)

  (@ends_on(paths, target, shared) - target.wanted).abs() <= close_enough
}

fn Planner.worst_miss(self, paths: [Path], targets: [Target], shared: Set<Int>) -> Db {
  proved require @is_for(paths)
  claim every target in targets { @miss(paths, target, shared) <= result.units }
  claim result == 0 or any target in targets { @miss(paths, target, shared) == result.units }

  targets.map(target => (@ends_on(paths, target, shared) - target.wanted).abs()).max() else 0
}

// Whether no target would be better off with the rival's setting of the shared banks.
fn Planner.is_as_near(
  self,
  paths: [Path],
  targets: [Target],
  shared: Set<Int>,
  rival: Set<Int>,
) -> Bool {
  proved require @is_for(paths)
  claim result == every target in targets { @serves_as_well(paths, target, shared, rival) }

  targets.all(target => {
    rank(target, @ends_on(paths, target, shared)) <= rank(target, @ends_on(paths, target, rival))
  })
}

// The lowest rank is best, so a tie goes to more loss.
fn rank(target: Target, made: Db) -> (Db, Db) { ((made - target.wanted).abs(), -made) }

fn Planner.ends_on(self, paths: [Path], target: Target, shared: Set<Int>) -> Db {
  proved require @is_for(paths)
  claim result.units == @outcome(paths, target, shared)

  rest = @loss_without_own(paths, target.path, shared)
  rest + @own_banks[target.path].nearest(target.wanted - rest)
}

fn Planner.loss_without_own(self, paths: [Path], index: Int, inserted: Set<Int>) -> Db {
  proved require @is_for(paths)
  claim 0 <= index < paths.size
    and result.units
      == path_total(paths[index], inserted) - steps_in(@own_banks[index].relays, inserted)

  outline = @outlines[index]
  proof sharing.own_and_shared_add_up(paths, index)
  outline.range.least + loss.of_relays(outline.shared, inserted)
}
