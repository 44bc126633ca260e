// The lines that the rack sends, in replies and in notices. The reasons that follow `ERR` are in
// refusal.stet, except those with which talk.stet and clients.stet turn a connection away.
import ./change { Change, Disturbed, Effect }
import ./layout { Path, Radio, Relay, Room }
import ./loss
import ./outcome { Ending, Outcome }
import ./protocol { Query }
import ./rack { Rack }
import ./refusal { Refusal }
import ./route { Seconds }
import ./units { Db, Power }
import ./wording

pub const ok_line = "OK\n"

// ## Queries

pub fn answer(current: Rack, query: Query) -> Text {
  spec paths = current.hardware.paths
  claim if query is :paths {
    succeeds and result == wording.paths_text(paths, current.powers, current.inserted)
  }

  claim if query is :radios {
    succeeds
      and result
        == current.hardware.radios.flat_map(radio => wording.radio_text(radio, current.powers))
  }

  claim if query is :relays {
    succeeds
      and result
        == current.hardware.relays.flat_map(relay => wording.relay_text(relay, current.inserted))
  }

  claim if query is :parts(from, to) {
    if current.hardware.path_between(from, to) returns index {
      succeeds
        and result == wording.parts_text(paths[index], current.powers, from, current.inserted)
    } else {
      fails
    }
  }

  hardware = current.hardware
  match query {
    :radios => radio_lines(hardware.radios, current.powers)
    :relays => relay_lines(hardware.relays, current.inserted)
    :paths => all_path_lines(hardware.paths, current.powers, current.inserted)
    :rooms => hardware.rooms.map(room => room_line(room)).join("")
    :parts(from, to) => {
      path = hardware.paths[hardware.path_between(from, to)]
      part_lines(path, current.powers, from, current.inserted)
    }
  }
}

fn radio_lines(radios: [Radio], powers: [Power]) -> Text {
  claim result == radios.flat_map(radio => wording.radio_text(radio, powers))

  var lines = ""
  for radio in radios { lines.add(radio_line(radio, powers)) }

  lines
}

fn radio_line(radio: Radio, powers: [Power]) -> Text {
  claim result == wording.radio_text(radio, powers)

  "RADIO {radio.name} transmit {powers[radio.id]} max_input {radio.max_input}\n"
}

fn room_line(room: Room) -> Text {
  losses = room.losses.map((radio, total) => " {radio} {total}")
  "ROOM {room.name}{losses.join("")}\n"
}

fn relay_lines(relays: [Relay], inserted: Set<Int>) -> Text {
  claim result == relays.flat_map(relay => wording.relay_text(relay, inserted))

  var lines = ""
  for relay in relays {
    is_in = inserted.has(relay.id)
    lines.add("RELAY {relay.attenuator} {relay.number} {position(is_in)} {relay.step}\n")
  }

  lines
}

fn all_path_lines(paths: [Path], powers: [Power], inserted: Set<Int>) -> Text {
  claim result == wording.paths_text(paths, powers, inserted)

  var lines = ""
  for path in paths {
    lines.add(path_lines(path, powers, loss.of_path(path, inserted)))
  }

  lines
}

fn part_lines(path: Path, powers: [Power], from: Str, inserted: Set<Int>) -> Text {
  claim result == wording.parts_text(path, powers, from, inserted)

  parts = if path.a.name == from { path.parts } else { path.parts.reversed() }
  var lines = ""
  for at, part in parts {
    invariant lines == parts[..at].flat_map(done => wording.part_text(done, inserted))

    lines.add("PART {part.kind.name} {part.name} {loss.of_part(part, inserted)}\n")
  }

  lines + path_lines(path, powers, loss.of_path(path, inserted))
}

// ## Actions

// The switches in the order that they were made, and then each path that was asked for or changed.
pub fn change_lines(current: Rack, made: Change) -> Text {
  claim result == wording.change_text(current.hardware.value, current.powers, made)

  hardware = current.hardware
  var lines = ""
  for at, switch in made.switches {
    invariant lines
      == made.switches[..at].flat_map(done => wording.switch_text(hardware.relays, done))

    relay = hardware.relays[switch.relay]
    lines.add("SWITCH {relay.attenuator} {relay.number} {position(switch.goes_in)}\n")
  }

  spec switch_lines = lines
  for at, effect in made.effects {
    invariant lines
      == switch_lines + made.effects[..at].flat_map(
        done => wording.effect_text(hardware.paths, current.powers, done)
      )

    lines.add(effect_lines(hardware.paths, current.powers, effect))
  }

  lines
}

// A radio's power, and the strength at which each radio that has a path to it receives it.
pub fn power_lines(current: Rack, sender: Radio) -> Text {
  claim result
    == wording.power_text(current.hardware.paths, sender, current.powers, current.inserted)

  paths = current.hardware.paths
  var lines = radio_line(sender, current.powers)
  for at, path in paths {
    invariant lines == wording.power_text(paths[..at], sender, current.powers, current.inserted)

    receiver = path.far_end(sender) else continue
    lines.add(signal_line(receiver, sender, current.powers, loss.of_path(path, current.inserted)))
  }

  lines
}

// ## WAIT

pub fn wait_reply(current: Rack, outcome: Outcome) -> Text {
  claim result
    == wording.outcome_text(current.hardware.paths, current.powers, outcome, current.inserted)
      + ending_line(outcome.ending).bytes

  held_line(outcome.held)
    + disturbed_lines(current, outcome.disturbed.value)
    + ending_line(outcome.ending)
}

fn held_line(count: Int) -> Text {
  claim result == wording.held_text(count)

  if count > 0 { "HELD {count}\n" } else { "" }
}

// What a walk's steps did to other paths, with the losses that those have now.
fn disturbed_lines(current: Rack, disturbed: Disturbed) -> Text {
  claim result
    == wording.disturbed_text(current.hardware.paths, current.powers, disturbed, current.inserted)

  paths = current.hardware.paths
  var lines = ""
  for index, path in paths {
    invariant lines == range_list(0, index).flat_map(
      done => wording.disturbed_path_text(paths, current.powers, done, disturbed, current.inserted)
    )

    was = disturbed.get(index) else continue
    now = loss.of_path(path, current.inserted)
    lines.add(effect_lines(paths, current.powers, Effect { path: index, was, now, wanted: none }))
  }

  lines
}

pub fn ending_line(ending: Ending) -> Text {
  claim if ending is :arrived { result == "OK\n" } else { result.starts_with("ERR ") }

  if ending is :arrived { ok_line } else { "ERR {ending_words(ending)}\n" }
}

fn ending_words(ending: Ending) -> Text {
  match ending {
    :arrived => "arrived"
    :stopped => "stopped"
    :refused(reason) => reason.words()
    :failed => "failed"
  }
}

// ## Notices

// An action's own lines follow this heading, and a step's `change_lines` follow the next.
pub const change_heading = "CHANGE\n"

pub fn step_heading(radios: [Text], at: Seconds) -> Text { "STEP {radios.join(",")} {at}\n" }

pub fn held_notice(radios: [Text], at: Seconds, reason: Refusal) -> Text {
  "HELD {radios.join(",")} {at} {reason.words()}\n"
}

pub fn end_notice(radios: [Text], ending: Ending) -> Text {
  "END {radios.join(",")} {ending_words(ending)}\n"
}

// ## Lines that several of those share

fn effect_lines(paths: [Path], powers: [Power], effect: Effect) -> Text {
  claim result == wording.effect_text(paths, powers, effect)

  cause = if effect.wanted is some(wanted) { "wanted {wanted}" } else { "shared" }
  path_lines(paths[effect.path], powers, effect.now, " was {effect.was} {cause}")
}

fn position(is_in: Bool) -> Str {
  if is_in { "in" } else { "out" }
}

// A path's loss, and the strength that each end receives from the other.
fn path_lines(path: Path, powers: [Power], total: Db, remark: Str = "") -> Text {
  claim result == wording.path_text(path, powers, total.units, remark)

  "PATH {path.a.name} {path.b.name} {total}{remark}\n"
    + signal_line(path.a, path.b, powers, total)
    + signal_line(path.b, path.a, powers, total)
}

fn signal_line(receiver: Radio, sender: Radio, powers: [Power], total: Db) -> Text {
  "SIGNAL {receiver.name} {powers[sender.id] - total} from {sender.name}\n"
}
