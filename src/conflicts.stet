// The parts of a request can pull a shared attenuator different ways. This finds the paths that
// lose too much by being asked for together with other parts.
import ./layout { Path, Target }
import ./loss { path_total }
import ./planner { Planner }
import ./units { Db }

// How much further from its target a path may end than its part alone would have brought it.
const allowance: Db = 1

// Whether the path misses by over 1.00 dB more in `together` than in `alone`.
spec fn is_dragged(paths: [Path], target: Target, together: Set<Int>, alone: Set<Int>) -> Bool {
  path = paths.get(target.path) else return false
  (path_total(path, together) - target.wanted.units).abs()
    > (path_total(path, alone) - target.wanted.units).abs() + 100
}

// Whether going from `before` to `after` is a conflict for the path at this index.
pub spec fn is_conflict(
  chooser: Planner,
  paths: [Path],
  before: Set<Int>,
  parts: [List<Target>],
  after: Set<Int>,
  index: Int,
) -> Bool {
  chooser.is_for(paths) and any part in parts {
    chooser.choose(paths, before, part) returns _ and any target in part {
      target.path == index and is_dragged(paths, target, after, chooser.choose(paths, before, part))
    }
  }
}

// Returns the first path that's in conflict if the relays go from `before` to `after`.
pub fn first(
  chooser: Planner,
  paths: [Path],
  before: Set<Int>,
  parts: [List<Target>],
  after: Set<Int>,
) -> Int? {
  proved require chooser.is_for(paths)
  claim if result is some(index) { is_conflict(chooser, paths, before, parts, after, index) }
  claim every index: Int {
    if is_conflict(chooser, paths, before, parts, after, index) {
      result is some(least) and least <= index
    }
  }

  var dragged = List<Int>()
  for part in parts {
    // Planning is costly, and no plan misses by less than nothing.
    if part.all(target => miss(paths, target, after) <= allowance) { continue }

    alone = chooser.choose(paths, before, part)
    for target in part {
      if miss(paths, target, after) - miss(paths, target, alone) > allowance {
        dragged.push(target.path)
      }
    }
  }

  dragged.min()
}

fn miss(paths: [Path], target: Target, inserted: Set<Int>) -> Db {
  (loss.of_path(paths[target.path], inserted) - target.wanted).abs()
}
