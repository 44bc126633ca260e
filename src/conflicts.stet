// The parts of a request can pull a shared attenuator different ways. This finds the paths that
// lose too much by being asked for together with other parts.
import ./layout { Path, Target }
import ./loss
import ./planner { Planner }
import ./refusal { Refusal }
import ./sharing { miss_of, most_close_miss, shares_one }
import ./units { Db }

// How much further from its target a path may end than its part alone would have brought it.
const allowance: Db = 1

// The same for the claims, in hundredths of a dB. It's apart so that one slip can't change both.
const most_extra_miss = 100

// Whether the path misses by over 1.00 dB more in `together` than in `alone`.
spec fn is_dragged(paths: [Path], target: Target, together: Set<Int>, alone: Set<Int>) -> Bool {
  miss_of(paths, target, together) > miss_of(paths, target, alone) + most_extra_miss
}

// Whether the part asks for the path at this index, and it's dragged by going from `before` to
// `after` in place of the part's own plan.
spec fn is_dragged_in(
  chooser: Planner,
  paths: [Path],
  before: Set<Int>,
  part: [Target],
  after: Set<Int>,
  index: Int,
) -> Bool {
  chooser.is_for(paths) and chooser.choose(paths, before, part) returns _ and any target in part {
    target.path == index and is_dragged(paths, target, after, chooser.choose(paths, before, part))
  }
}

pub spec fn is_conflict(
  chooser: Planner,
  paths: [Path],
  before: Set<Int>,
  parts: [List<Target>],
  after: Set<Int>,
  index: Int,
) -> Bool {
  any part in parts { is_dragged_in(chooser, paths, before, part, after, index) }
}

// Whether it's these two radios' path that is the first in conflict.
pub spec fn is_first_conflict(
  chooser: Planner,
  paths: [Path],
  before: Set<Int>,
  parts: [List<Target>],
  after: Set<Int>,
  reason: Refusal,
) -> Bool {
  reason is :conflict(a, b) and any index, path in paths {
    path.a.name == a
      and path.b.name == b
      and is_conflict(chooser, paths, before, parts, after, index)
      and every earlier in 0..index {
        not is_conflict(chooser, paths, before, parts, after, earlier)
      }
  }
}

// Whether a part that's one path with one shared attenuator ends within 2.00 dB, or else within
// 1.00 dB of the best that any setting of the rack could do. This takes no plan on trust.
pub spec fn is_near_its_best(paths: [Path], part: [Target], after: Set<Int>) -> Bool {
  [target] = part else return true
  not shares_one(paths, target.path)
    or miss_of(paths, target, after) <= most_close_miss + most_extra_miss
    or every rival: Set<Int> { not is_dragged(paths, target, after, rival) }
}

// Fails if going from `before` to `after` is a conflict for any path.
pub fn refuse_any(
  chooser: Planner,
  paths: [Path],
  before: Set<Int>,
  parts: [List<Target>],
  after: Set<Int>,
) {
  proved require chooser.is_for(paths)
  claim succeeds
    == every index: Int { not is_conflict(chooser, paths, before, parts, after, index) }
  claim if fails reason {
    is_first_conflict(chooser, paths, before, parts, after, reason)
  }

  claim if succeeds {
    every part in parts { is_near_its_best(paths, part, after) }
  }

  var dragged = List<Int>()
  for at, part in parts {
    invariant every index: Int {
      dragged.has(index) == is_conflict(chooser, paths, before, parts[..at], after, index)
    }

    invariant if dragged.is_empty() {
      every done in parts[..at] { is_near_its_best(paths, done, after) }
    }

    dragged.append(dragged_in(chooser, paths, before, part, after))
  }

  if dragged.min() is some(first) {
    prove is_conflict(chooser, paths, before, parts, after, first)
    fail Refusal.conflict(paths[first].a.name, paths[first].b.name)
  }
}

fn dragged_in(
  chooser: Planner,
  paths: [Path],
  before: Set<Int>,
  part: [Target],
  after: Set<Int>,
) -> List<Int> {
  proved require chooser.is_for(paths)
  claim every index: Int {
    result.has(index) == is_dragged_in(chooser, paths, before, part, after, index)
  }

  claim if result.is_empty() { is_near_its_best(paths, part, after) }

  // Planning is costly, and usually needless.
  if part.all(target => is_near_enough_for_any_plan(paths, target, after)) { return [] }

  alone = chooser.choose(paths, before, part)
  worse = part.filter(target => miss(paths, target, after) - miss(paths, target, alone) > allowance)
  worse.map(target => target.path)
}

// Whether the path is within the allowance of its target, or of the end of its range that's nearer.
fn is_near_enough_for_any_plan(paths: [Path], target: Target, after: Set<Int>) -> Bool {
  claim if result {
    every alone: Set<Int> { not is_dragged(paths, target, after, alone) }
  }

  path = paths[target.path]
  made = loss.of_path(path, after)
  if (made - target.wanted).abs() <= allowance { return true }
  range = loss.range_of(path)
  (made - Db(target.wanted).clamp(range.least, range.most)).abs() <= allowance
}

fn miss(paths: [Path], target: Target, inserted: Set<Int>) -> Db {
  claim 0 <= target.path < paths.size and result.units == miss_of(paths, target, inserted)

  (loss.of_path(paths[target.path], inserted) - target.wanted).abs()
}
