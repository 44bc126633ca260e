// When a receiver is overloaded. It hears all of its paths at once, and it's their powers that add
// up and not their decibels. So each signal is turned into a share of what the receiver can take.
import ./layout { Layout, Path, Radio }
import ./loss { path_total }
import ./shares { covers, full_load, max_headroom, share_table }
import ./units { Power }

// ## What the claims mean by an overload

spec fn share_at(headroom: Int) -> Int {
  // A signal over the limit is an overload by itself. Any other counts for at least its real power.
  claim if headroom < 0 { result > full_load } else { covers(result, full_load, headroom) }

  proof if headroom > max_headroom {
    shares.covers_weaker(share_table.by_headroom[max_headroom], max_headroom, headroom)
  }

  if headroom < 0 { full_load + 1 } else { share_table.by_headroom[min(headroom, max_headroom)] }
}

spec fn share_on(path: Path, receiver: Radio, powers: [Power], inserted: Set<Int>) -> Int {
  limit = receiver.max_input.units + path_total(path, inserted)
  if path.a.id == receiver.id { return share_at(limit - path.b.sends_at(powers)) }
  if path.b.id == receiver.id { return share_at(limit - path.a.sends_at(powers)) }
  0
}

spec fn load_on(paths: [Path], receiver: Radio, powers: [Power], inserted: Set<Int>) -> Int {
  paths.sum(path => share_on(path, receiver, powers, inserted))
}

pub spec fn is_safe(hardware: Layout, powers: [Power], inserted: Set<Int>) -> Bool {
  every receiver in hardware.radios {
    load_on(hardware.paths, receiver, powers, inserted) <= full_load
  }
}

pub spec fn overloads(hardware: Layout, powers: [Power], inserted: Set<Int>, name: Str) -> Bool {
  any receiver in hardware.radios {
    receiver.name == name and load_on(hardware.paths, receiver, powers, inserted) > full_load
  }
}

// ## Finding one

fn share(path: Path, receiver: Radio, powers: [Power], inserted: Set<Int>) -> Int {
  claim result == share_on(path, receiver, powers, inserted)

  sender = path.far_end(receiver) else return 0
  strength = powers[sender.id] - loss.of_path(path, inserted)
  if strength > receiver.max_input { return full_load + 1 }
  share_table.by_headroom[min((receiver.max_input - strength).units, max_headroom)]
}

fn load(paths: [Path], receiver: Radio, powers: [Power], inserted: Set<Int>) -> Int {
  claim result == load_on(paths, receiver, powers, inserted)

  var total = 0
  for path in paths { total += share(path, receiver, powers, inserted) }

  total
}

pub fn first_overloaded(hardware: Layout, powers: [Power], inserted: Set<Int>) -> Radio? {
  claim (result is none) == is_safe(hardware, powers, inserted)
  claim if result is some(radio) { overloads(hardware, powers, inserted, radio.name) }

  for receiver in hardware.radios {
    if load(hardware.paths, receiver, powers, inserted) > full_load { return receiver }
  }

  none
}

// ## What follows from it

// In a safe rack, no signal arrives stronger than its receiver's limit.
pub proof fn no_signal_is_too_strong(
  hardware: Layout,
  powers: [Power],
  inserted: Set<Int>,
  path: Path,
  receiver: Radio,
) {
  require is_safe(hardware, powers, inserted),
    hardware.paths.has(path),
    hardware.radios.has(receiver)
  require path.a.id != path.b.id
  claim if receiver.id == path.a.id {
    path.b.sends_at(powers) - path_total(path, inserted) <= receiver.max_input.units
  }

  claim if receiver.id == path.b.id {
    path.a.sends_at(powers) - path_total(path, inserted) <= receiver.max_input.units
  }
}

// It's only the paths' losses that matter, and not which relays make them.
pub proof fn same_losses_are_as_safe(
  hardware: Layout,
  powers: [Power],
  one: Set<Int>,
  other: Set<Int>,
) {
  require every path in hardware.paths { path_total(path, one) == path_total(path, other) }
  claim is_safe(hardware, powers, one) == is_safe(hardware, powers, other)
}

// Switching more relays in never overloads a receiver.
pub proof fn more_relays_are_safe(
  hardware: Layout,
  powers: [Power],
  fewer: Set<Int>,
  more: Set<Int>,
) {
  require is_safe(hardware, powers, fewer), every id in fewer { more.has(id) }
  claim is_safe(hardware, powers, more)

  prove every receiver in hardware.radios {
    load_on(hardware.paths, receiver, powers, more)
      <= load_on(hardware.paths, receiver, powers, fewer)
  } by {
    prove every path in hardware.paths {
      share_on(path, receiver, powers, more) <= share_on(path, receiver, powers, fewer)
    } by {
      share_falls(path, receiver, powers, fewer, more)
    }
  }
}

proof fn share_falls(
  path: Path,
  receiver: Radio,
  powers: [Power],
  fewer: Set<Int>,
  more: Set<Int>,
) {
  require every id in fewer { more.has(id) }
  claim share_on(path, receiver, powers, more) <= share_on(path, receiver, powers, fewer)

  loss.grows_with_relays(path, fewer, more)
}

// Turning radios down never overloads a receiver.
pub proof fn less_power_is_safe(
  hardware: Layout,
  more: [Power],
  less: [Power],
  inserted: Set<Int>,
) {
  require is_safe(hardware, more, inserted)
  require every radio: Radio { radio.sends_at(less) <= radio.sends_at(more) }
  claim is_safe(hardware, less, inserted)

  prove every receiver in hardware.radios {
    load_on(hardware.paths, receiver, less, inserted)
      <= load_on(hardware.paths, receiver, more, inserted)
  }
}
