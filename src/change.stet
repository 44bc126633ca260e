// What a request did to the rack.
import ./layout { Path, Target }
import ./loss { path_total }
import ./sharing { changes }
import ./switching { Switch }
import ./units { Db, Loss }

// `wanted` is none if the path only changed because it shares an attenuator.
pub data Effect { path: Int, was: Db, now: Db, wanted: Loss? }

pub data Change { switches: List<Switch>, effects: List<Effect> }

// Whether a request names the path or changes its loss.
pub spec fn touches(
  paths: [Path],
  targets: [Target],
  before: Set<Int>,
  after: Set<Int>,
  index: Int,
) -> Bool {
  0 <= index < paths.size
    and (changes(paths, index, before, after) or targets.any(target => target.path == index))
}

// Each path that's touched is listed, with its real losses and what was asked of it. No other is.
pub spec fn are_effects(
  listed: [Effect],
  paths: [Path],
  targets: [Target],
  before: Set<Int>,
  after: Set<Int>,
) -> Bool {
  (every index in 0..paths.size {
    not touches(paths, targets, before, after, index) or listed.any(effect => effect.path == index)
  })
    and every effect in listed {
      touches(paths, targets, before, after, effect.path)
        and effect.was.units == path_total(paths[effect.path], before)
        and effect.now.units == path_total(paths[effect.path], after)
        and effect.wanted == targets.first_where(target => target.path == effect.path)?.wanted
    }
}

// Lists the paths that were asked for, and any others whose loss changed.
pub fn effects(
  paths: [Path],
  before: Set<Int>,
  after: Set<Int>,
  targets: [Target],
) -> List<Effect> {
  claim are_effects(result, paths, targets, before, after)

  var listed = List<Effect>()
  for index, path in paths {
    was = loss.of_path(path, before)
    now = loss.of_path(path, after)
    wanted = targets.first_where(target => target.path == index)?.wanted
    if now != was or wanted is not none { listed.push(Effect { path: index, was, now, wanted }) }
  }

  listed
}

// The path's loss before the change, if it's listed without having been asked for.
pub spec fn Change.shared_was(self, index: Int) -> Db? {
  @effects.first_where(effect => effect.path == index and effect.wanted is none)?.was
}

// The other paths that a walk's steps have changed, each with its loss before the first that did.
pub type Disturbed = Map<Int, Db>

pub fn note_disturbed(edit disturbed: Disturbed, step: Change) {
  claim every index: Int {
    disturbed.get(index) == ((old disturbed).get(index) else step.shared_was(index))
  }

  for effect in step.effects {
    if effect.wanted is none and not disturbed.has(effect.path) {
      disturbed[effect.path] = effect.was
    }
  }
}
