// What a request did to the rack.
import ./layout { Path, Target }
import ./loss { path_total }
import ./switching { Switch }
import ./units { Db, Loss }

// `wanted` is none if the path only changed because it shares an attenuator.
pub data Effect { path: Int, was: Db, now: Db, wanted: Loss? }

pub data Change { switches: List<Switch>, effects: List<Effect> }

// Lists the paths that were asked for, and any others whose loss changed.
pub fn effects(
  paths: [Path],
  before: Set<Int>,
  after: Set<Int>,
  targets: [Target],
) -> List<Effect> {
  // No path changes without being listed.
  claim every index, path in paths {
    path_total(path, before) == path_total(path, after)
      or result.any(effect => effect.path == index)
  }

  claim every effect in result {
    0 <= effect.path < paths.size
      and effect.was.units == path_total(paths[effect.path], before)
      and effect.now.units == path_total(paths[effect.path], after)
  }

  var listed = List<Effect>()
  for index, path in paths {
    was = loss.of_path(path, before)
    now = loss.of_path(path, after)
    wanted = targets.first_where(target => target.path == index)?.wanted
    if now != was or wanted is not none { listed.push(Effect { path: index, was, now, wanted }) }
  }

  listed
}
