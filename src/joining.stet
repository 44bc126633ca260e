// The parts of a request, which `&` joins. Each part has a list of targets, and all of them are set
// together.
import ./layout { Layout, Path, Target, have_distinct_paths }
import ./refusal { Refusal }
import ./units { Loss, Name }

pub data LossPart { from: Name, to: Name, wanted: Loss }

pub data PlacePart { radio: Name, room: Name }

pub spec fn all_of(parts: [List<Target>]) -> [Target] { parts.flat_map(part => part) }

pub fn loss_targets(hardware: Layout, asked: [LossPart]) -> List<List<Target>> {
  claim succeeds == every part in asked { hardware.path_between(part.from, part.to) returns _ }
  claim if succeeds {
    result.size == asked.size and every at, part in asked {
      result[at]
        == [Target { path: hardware.path_between(part.from, part.to), wanted: part.wanted }]
    }
  }

  asked.map(part => [
    Target { path: hardware.path_between(part.from, part.to), wanted: part.wanted },
  ])
}

pub fn room_targets(hardware: Layout, asked: [PlacePart]) -> List<List<Target>> {
  claim succeeds == every part in asked { hardware.paths_in(part.radio, part.room).size > 0 }
  claim if succeeds {
    result.size == asked.size
      and every at, part in asked { hardware.places(part.radio, part.room, result[at]) }
  }

  asked.map(part => hardware.targets_in(part.radio, part.room))
}

// Fails with the first path that's asked for twice.
pub fn refuse_repeats(paths: [Path], parts: [List<Target>]) {
  claim succeeds == have_distinct_paths(all_of(parts))
  claim if fails reason { reason is :twice(_, _) }

  var seen = Set<Int>(), repeated = List<Int>()
  for target in parts.flat_map(part => part) {
    if not seen.add(target.path) { repeated.push(target.path) }
  }

  if repeated.min() is some(first) { fail Refusal.twice(paths[first].a.name, paths[first].b.name) }
}
