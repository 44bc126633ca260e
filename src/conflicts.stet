// The parts of a request can pull a shared attenuator different ways. This finds the paths that
// lose too much by being asked for together with other parts.
import ./layout { Path, Target }
import ./loss { path_total }
import ./planner { Planner }
import ./refusal { Refusal }
import ./units { Db }

// How much further from its target a path may end than its part alone would have brought it.
const allowance: Db = 1

// Whether the path misses by over 1.00 dB more in `together` than in `alone`.
spec fn is_dragged(paths: [Path], target: Target, together: Set<Int>, alone: Set<Int>) -> Bool {
  path = paths.get(target.path) else return false
  (path_total(path, together) - target.wanted.units).abs()
    > (path_total(path, alone) - target.wanted.units).abs() + 100
}

// Whether going from `before` to `after` is a conflict for the path at this index.
pub spec fn is_conflict(
  chooser: Planner,
  paths: [Path],
  before: Set<Int>,
  parts: [List<Target>],
  after: Set<Int>,
  index: Int,
) -> Bool {
  chooser.is_for(paths) and any part in parts {
    chooser.choose(paths, before, part) returns _ and any target in part {
      target.path == index and is_dragged(paths, target, after, chooser.choose(paths, before, part))
    }
  }
}

// Whether it's these two radios' path that is the first in conflict.
pub spec fn is_first_conflict(
  chooser: Planner,
  paths: [Path],
  before: Set<Int>,
  parts: [List<Target>],
  after: Set<Int>,
  reason: Refusal,
) -> Bool {
  reason is :conflict(a, b) and any index, path in paths {
    path.a.name == a
      and path.b.name == b
      and is_conflict(chooser, paths, before, parts, after, index)
      and every earlier in 0..index {
        not is_conflict(chooser, paths, before, parts, after, earlier)
      }
  }
}

// Fails if the plan for all of the parts together, which is `after`, has a conflict.
pub fn refuse_any(
  chooser: Planner,
  paths: [Path],
  before: Set<Int>,
  parts: [List<Target>],
  after: Set<Int>,
) {
  proved require chooser.is_for(paths)
  proved require identical(after, chooser.choose(paths, before, parts.flat_map(part => part)))
  claim succeeds
    == every index: Int { not is_conflict(chooser, paths, before, parts, after, index) }
  claim if fails reason {
    parts.size > 1 and is_first_conflict(chooser, paths, before, parts, after, reason)
  }

  // One part has just been planned alone.
  if parts.size == 1 { return }

  var dragged = List<Int>()
  for part in parts {
    // Planning is costly, and usually needless.
    if part.all(target => is_near_enough_for_any_plan(paths, target, after)) { continue }

    alone = chooser.choose(paths, before, part)
    for target in part {
      if miss(paths, target, after) - miss(paths, target, alone) > allowance {
        dragged.push(target.path)
      }
    }
  }

  if dragged.min() is some(first) {
    fail Refusal.conflict(paths[first].a.name, paths[first].b.name)
  }
}

// Whether the path is within the allowance of its target, or of the end of its range that's nearer.
fn is_near_enough_for_any_plan(paths: [Path], target: Target, after: Set<Int>) -> Bool {
  claim if result {
    every alone: Set<Int> { not is_dragged(paths, target, after, alone) }
  }

  path = paths[target.path]
  made = loss.of_path(path, after)
  if (made - target.wanted).abs() <= allowance { return true }
  (least, most) = loss.range_of(path)
  (made - Db(target.wanted).clamp(least, most)).abs() <= allowance
}

fn miss(paths: [Path], target: Target, inserted: Set<Int>) -> Db {
  (loss.of_path(paths[target.path], inserted) - target.wanted).abs()
}
