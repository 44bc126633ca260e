// What the replies that carry a loss or a strength have to say, byte for byte. This is only for the
// claims, and is kept apart from report.stet so that one slip can't change both.
import ./change { Change, Disturbed, Effect }
import ./layout { Layout, Part, Path, Radio, Relay }
import ./loss { part_total, path_total }
import ./outcome { Outcome }
import ./switching { Switch }
import ./units { Power }

spec fn decibels(hundredths: Int) -> [u8] { fixed_point_text(hundredths, 2) }

// A receiver hears what the sender transmits, less the path's loss.
spec fn signal_text(receiver: Radio, sender: Radio, powers: [Power], total: Int) -> [u8] {
  "SIGNAL {receiver.name} ".bytes
    + decibels(sender.sends_at(powers) - total)
    + " from {sender.name}\n".bytes
}

pub spec fn path_text(path: Path, powers: [Power], total: Int, remark: [u8]) -> [u8] {
  "PATH {path.a.name} {path.b.name} ".bytes
    + decibels(total)
    + remark
    + "\n".bytes
    + signal_text(path.a, path.b, powers, total)
    + signal_text(path.b, path.a, powers, total)
}

pub spec fn paths_text(paths: [Path], powers: [Power], inserted: Set<Int>) -> [u8] {
  paths.flat_map(path => path_text(path, powers, path_total(path, inserted), []))
}

pub spec fn part_text(part: Part, inserted: Set<Int>) -> [u8] {
  "PART {part.kind.name} {part.name} ".bytes + decibels(part_total(part, inserted)) + "\n".bytes
}

// The parts in order from the radio that's named first, and then the sum of just those parts.
pub spec fn parts_text(path: Path, powers: [Power], from: Str, inserted: Set<Int>) -> [u8] {
  parts = if path.a.name == from { path.parts } else { path.parts.reversed() }
  parts.flat_map(part => part_text(part, inserted))
    + path_text(path, powers, path.parts.sum(part => part_total(part, inserted)), [])
}

spec fn position_text(relay: Relay, is_in: Bool) -> [u8] {
  "{relay.attenuator} {relay.number} ".bytes + if is_in { "in".bytes } else { "out".bytes }
}

pub spec fn relay_text(relay: Relay, inserted: Set<Int>) -> [u8] {
  "RELAY ".bytes
    + position_text(relay, inserted.has(relay.id))
    + " ".bytes
    + decibels(relay.step.units)
    + "\n".bytes
}

pub spec fn switch_text(relays: [Relay], switch: Switch) -> [u8] {
  relay = relays.get(switch.relay) else return []
  "SWITCH ".bytes + position_text(relay, switch.goes_in) + "\n".bytes
}

pub spec fn effect_text(paths: [Path], powers: [Power], effect: Effect) -> [u8] {
  path = paths.get(effect.path) else return []
  cause = if effect.wanted is some(wanted) {
    "wanted ".bytes + decibels(wanted.units)
  } else {
    "shared".bytes
  }

  path_text(
    path,
    powers,
    effect.now.units,
    " was ".bytes + decibels(effect.was.units) + " ".bytes + cause,
  )
}

pub spec fn change_text(hardware: Layout, powers: [Power], made: Change) -> [u8] {
  made.switches.flat_map(switch => switch_text(hardware.relays, switch))
    + made.effects.flat_map(effect => effect_text(hardware.paths, powers, effect))
}

// What the path's other end hears from the sender, or nothing if the path isn't the sender's.
pub spec fn heard_text(path: Path, sender: Radio, powers: [Power], inserted: Set<Int>) -> [u8] {
  total = path_total(path, inserted)
  if path.a.id == sender.id { return signal_text(path.b, sender, powers, total) }
  if path.b.id == sender.id { return signal_text(path.a, sender, powers, total) }
  []
}

pub spec fn radio_text(radio: Radio, powers: [Power]) -> [u8] {
  "RADIO {radio.name} transmit ".bytes
    + decibels(radio.sends_at(powers))
    + " max_input ".bytes
    + decibels(radio.max_input.units)
    + "\n".bytes
}

pub spec fn power_text(paths: [Path], sender: Radio, powers: [Power], inserted: Set<Int>) -> [u8] {
  radio_text(sender, powers) + paths.flat_map(path => heard_text(path, sender, powers, inserted))
}

// A walk that had no step held doesn't mention them.
pub spec fn held_text(count: Int) -> [u8] {
  if count <= 0 { return [] }
  "HELD ".bytes + fixed_point_text(count, 0) + "\n".bytes
}

pub spec fn disturbed_path_text(
  paths: [Path],
  powers: [Power],
  index: Int,
  disturbed: Disturbed,
  inserted: Set<Int>,
) -> [u8] {
  path = paths.get(index) else return []
  was = disturbed.get(index) else return []
  path_text(
    path,
    powers,
    path_total(path, inserted),
    " was ".bytes + decibels(was.units) + " shared".bytes,
  )
}

// Each path that's listed comes once, in the order of the paths, with the loss that it has now.
pub spec fn disturbed_text(
  paths: [Path],
  powers: [Power],
  disturbed: Disturbed,
  inserted: Set<Int>,
) -> [u8] {
  range_list(0, paths.size)
    .flat_map(index => disturbed_path_text(paths, powers, index, disturbed, inserted))
}

// The reply to a WAIT, but for its last line.
pub spec fn outcome_text(
  paths: [Path],
  powers: [Power],
  outcome: Outcome,
  inserted: Set<Int>,
) -> [u8] {
  held_text(outcome.held) + disturbed_text(paths, powers, outcome.disturbed.value, inserted)
}
