// Which relays are on which paths, as the claims see it. A relay is a path's own if it's on no
// other path.
import ./layout { Part, Path, Relay, Target, have_distinct_paths }
import ./loss { part_total, path_total, steps_in }

pub spec fn relays_of(path: Path) -> [Relay] { path.parts.flat_map(part => part.relays) }

pub spec fn has_relay(path: Path, id: Int) -> Bool {
  any relay in relays_of(path) { relay.id == id }
}

pub spec fn is_own(paths: [Path], index: Int, id: Int) -> Bool {
  every other, path in paths { has_relay(path, id) == (other == index) }
}

pub spec fn own_relays(paths: [Path], index: Int) -> [Relay] {
  path = paths.get(index) else return []
  relays_of(path).filter(relay => is_own(paths, index, relay.id))
}

// Whether the relay is on one of the paths that are asked for.
pub spec fn is_asked_for(paths: [Path], targets: [Target], id: Int) -> Bool {
  any target in targets {
    0 <= target.path < paths.size and has_relay(paths[target.path], id)
  }
}

pub spec fn changes(paths: [Path], index: Int, before: Set<Int>, after: Set<Int>) -> Bool {
  0 <= index < paths.size and path_total(paths[index], before) != path_total(paths[index], after)
}

// The rival loss isn't nearer to the one that's wanted, and if it's as near, it isn't more.
pub spec fn beats(wanted: Int, made: Int, rival: Int) -> Bool {
  (made - wanted).abs() < (rival - wanted).abs()
    or ((made - wanted).abs() == (rival - wanted).abs() and made >= rival)
}

// No other setting of the path's own relays would bring it nearer to its target.
pub spec fn is_nearest(paths: [Path], target: Target, inserted: Set<Int>) -> Bool {
  path = paths.get(target.path) else return false
  own = own_relays(paths, target.path)
  made = path_total(path, inserted)
  every rival: Set<Int> {
    beats(target.wanted.units, made, made - steps_in(own, inserted) + steps_in(own, rival))
  }
}

// Targets can only all be met if they don't name a path twice.
pub spec fn meets(paths: [Path], targets: [Target], inserted: Set<Int>) -> Bool {
  not have_distinct_paths(targets)
    or every target in targets { is_nearest(paths, target, inserted) }
}

// Whether the path ends better than its own relays could have made it, with the rest left alone.
pub spec fn gains(paths: [Path], target: Target, before: Set<Int>, after: Set<Int>) -> Bool {
  path = paths.get(target.path) else return false
  own = own_relays(paths, target.path)
  rest = path_total(path, before) - steps_in(own, before)
  every rival: Set<Int> {
    not beats(target.wanted.units, rest + steps_in(own, rival), path_total(path, after))
  }
}

// A path that wasn't asked for only changes if one that was asked for gains by it.
pub spec fn spares_others(
  paths: [Path],
  targets: [Target],
  before: Set<Int>,
  after: Set<Int>,
) -> Bool {
  not have_distinct_paths(targets)
    or keeps_others(paths, targets, before, after)
    or any target in targets { gains(paths, target, before, after) }
}

pub spec fn keeps_others(
  paths: [Path],
  targets: [Target],
  before: Set<Int>,
  after: Set<Int>,
) -> Bool {
  every index in 0..paths.size {
    targets.any(target => target.path == index) or not changes(paths, index, before, after)
  }
}

// Whether all of the path's relays are its own.
pub spec fn is_unshared(paths: [Path], index: Int) -> Bool {
  path = paths.get(index) else return false
  every relay in relays_of(path) { is_own(paths, index, relay.id) }
}

// No setting of the whole rack would bring the path nearer to the loss that's wanted.
pub spec fn is_best(path: Path, wanted: Int, inserted: Set<Int>) -> Bool {
  every rival: Set<Int> {
    beats(wanted, path_total(path, inserted), path_total(path, rival))
  }
}

pub spec fn shared_relays(paths: [Path], index: Int) -> [Relay] {
  path = paths.get(index) else return []
  relays_of(path).filter(relay => not is_own(paths, index, relay.id))
}

// Whether the path shares one attenuator at most. Those on exactly the same paths count as one.
pub spec fn shares_one(paths: [Path], index: Int) -> Bool {
  0 <= index < paths.size and every one in shared_relays(paths, index) {
    every other in shared_relays(paths, index) {
      every path in paths { has_relay(path, one.id) == has_relay(path, other.id) }
    }
  }
}

// A miss of up to this many hundredths of a dB is close enough. The planner has its own constant,
// so that one slip can't change both.
pub const most_close_miss = 100

// The loss is close enough to the one that's wanted, or no setting of the rack would be nearer.
pub spec fn is_close_or_best(path: Path, wanted: Int, made: Int) -> Bool {
  (made - wanted).abs() <= most_close_miss
    or every rival: Set<Int> { beats(wanted, made, path_total(path, rival)) }
}

// The path is at its best in `after`, and every other path has the loss that it had before.
pub spec fn is_ideal(
  paths: [Path],
  index: Int,
  wanted: Int,
  before: Set<Int>,
  after: Set<Int>,
) -> Bool {
  0 <= index < paths.size
    and is_best(paths[index], wanted, after)
    and every other in 0..paths.size { other == index or not changes(paths, other, before, after) }
}

pub proof fn nearest_is_best(paths: [Path], target: Target, inserted: Set<Int>) {
  require is_unshared(paths, target.path), is_nearest(paths, target, inserted)
  claim is_best(paths[target.path], target.wanted.units, inserted)

  path = paths[target.path]
  prove every rival: Set<Int> {
    beats(target.wanted.units, path_total(path, inserted), path_total(path, rival))
  } by {
    loss_follows_relays(path, inserted, rival)
  }
}

// A path's loss depends on no relays but those that are on it.
pub proof fn loss_is_kept(path: Path, before: Set<Int>, after: Set<Int>) {
  require every relay in relays_of(path) { before.has(relay.id) == after.has(relay.id) }
  claim path_total(path, before) == path_total(path, after)
}

proof fn loss_follows_relays(path: Path, before: Set<Int>, after: Set<Int>) {
  claim path_total(path, after) - path_total(path, before)
    == steps_in(relays_of(path), after) - steps_in(relays_of(path), before)

  parts_add_up(path.parts, before)
}

// What a path loses with every relay out.
pub spec fn least_total(path: Path) -> Int { path.parts.sum(part => part.fixed_loss.units) }

// And with every relay in.
pub spec fn most_total(path: Path) -> Int {
  least_total(path) + path.parts.sum(part => part.relays.sum(relay => relay.step.units))
}

// Whether the loss that's wanted is from that of every relay out to that of every relay in.
pub spec fn is_in_range(paths: [Path], target: Target) -> Bool {
  path = paths.get(target.path) else return false
  least_total(path) <= target.wanted.units <= most_total(path)
}

pub spec fn miss_of(paths: [Path], target: Target, inserted: Set<Int>) -> Int {
  path = paths.get(target.path) else return 0
  (path_total(path, inserted) - target.wanted.units).abs()
}

pub proof fn own_and_shared_add_up(paths: [Path], index: Int) {
  require 0 <= index < paths.size
  claim every inserted: Set<Int> {
    path_total(paths[index], inserted)
      == least_total(paths[index])
        + steps_in(own_relays(paths, index), inserted)
        + steps_in(shared_relays(paths, index), inserted)
  } by {
    parts_add_up(paths[index].parts, inserted)
  }
}

proof fn parts_add_up(parts: [Part], inserted: Set<Int>) {
  claim parts.sum(part => part_total(part, inserted))
    == parts.sum(part => part.fixed_loss.units)
      + steps_in(parts.flat_map(part => part.relays), inserted)

  if parts.size > 0 { parts_add_up(parts[..parts.size - 1], inserted) }
}

// If only a path's own relays move, its loss changes by just as much as theirs does.
pub proof fn loss_follows_own_relays(paths: [Path], index: Int, before: Set<Int>, after: Set<Int>) {
  require 0 <= index < paths.size
  require every relay in relays_of(paths[index]) {
    is_own(paths, index, relay.id) or before.has(relay.id) == after.has(relay.id)
  }

  claim path_total(paths[index], after) - path_total(paths[index], before)
    == steps_in(own_relays(paths, index), after) - steps_in(own_relays(paths, index), before)

  loss_follows_relays(paths[index], before, after)
}

// A path stays nearest to its target while its loss and its own relays stay as they are.
pub proof fn stays_nearest(paths: [Path], target: Target, before: Set<Int>, after: Set<Int>) {
  require 0 <= target.path < paths.size, is_nearest(paths, target, before)
  require path_total(paths[target.path], before) == path_total(paths[target.path], after)
  require every id: Int {
    not is_own(paths, target.path, id) or before.has(id) == after.has(id)
  }

  claim is_nearest(paths, target, after)
}
