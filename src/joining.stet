// The parts of a request, which `&` joins. Each part has a list of targets, and all of them are set
// together.
import ./layout { Layout, Path, Target, have_distinct_paths, paths_of }
import ./refusal { Refusal }
import ./units { Loss, Name }

pub data LossPart { from: Name, to: Name, wanted: Loss }

pub data PlacePart { radio: Name, room: Name }

pub spec fn all_of(parts: [List<Target>]) -> [Target] { parts.flat_map(part => part) }

pub fn loss_targets(hardware: Layout, asked: [LossPart]) -> List<List<Target>> {
  claim succeeds == every part in asked { hardware.path_between(part.from, part.to) returns _ }
  claim if succeeds {
    result.size == asked.size and every at, part in asked {
      result[at]
        == [Target { path: hardware.path_between(part.from, part.to), wanted: part.wanted }]
    }
  }

  asked.map(part => [
    Target { path: hardware.path_between(part.from, part.to), wanted: part.wanted },
  ])
}

pub fn room_targets(hardware: Layout, asked: [PlacePart]) -> List<List<Target>> {
  claim succeeds == every part in asked { hardware.paths_in(part.radio, part.room).size > 0 }
  claim if succeeds {
    result.size == asked.size
      and every at, part in asked { hardware.places(part.radio, part.room, result[at]) }
  }

  asked.map(part => hardware.targets_in(part.radio, part.room))
}

spec fn is_repeated(targets: [Target], index: Int) -> Bool {
  any later in 0..targets.size {
    targets[later].path == index and any earlier in 0..later { targets[earlier].path == index }
  }
}

// Fails with the first path that's asked for twice.
pub fn refuse_repeats(paths: [Path], parts: [List<Target>]) {
  claim succeeds == have_distinct_paths(all_of(parts))
  claim if fails reason {
    reason is :twice(a, b) and any index, path in paths {
      path.a.name == a
        and path.b.name == b
        and is_repeated(all_of(parts), index)
        and every earlier in 0..index { not is_repeated(all_of(parts), earlier) }
    }
  }

  targets = parts.flat_map(part => part)
  var seen = Set<Int>(), repeated = List<Int>()
  for at, target in targets {
    invariant every index: Int {
      seen.has(index) == any done in 0..at { targets[done].path == index }
    }

    invariant every index: Int { repeated.has(index) == is_repeated(targets[..at], index) }

    if not seen.add(target.path) { repeated.push(target.path) }
  }

  prove every later in 0..targets.size {
    every earlier in 0..later {
      targets[earlier].path != targets[later].path or repeated.has(targets[later].path)
    }
  }

  if repeated.min() is some(first) {
    prove is_repeated(targets, first)
    fail Refusal.twice(paths[first].a.name, paths[first].b.name)
  }
}

pub proof fn same_paths_in_all(parts: [List<Target>], others: [List<Target>]) {
  require parts.size == others.size
  require every at, part in parts { paths_of(part) == paths_of(others[at]) }
  claim paths_of(all_of(parts)) == paths_of(all_of(others))

  if parts.size > 0 {
    same_paths_in_all(parts[..parts.size - 1], others[..others.size - 1])
  }
}
