// The lines that the rack sends.
import ./change { Change }
import ./layout { Layout, Path, Radio, Room }
import ./loss
import ./protocol { Query }
import ./rack { Rack }
import ./units { Db }

pub fn answer(current: Rack, query: Query) -> Text {
  hardware = current.hardware
  lines = match query {
    :radios => hardware.radios.map(radio => radio_line(radio))
    :relays => hardware.relays.map(relay => {
      is_in = current.inserted.has(relay.id)
      "RELAY {relay.attenuator} {relay.number} {position(is_in)} {relay.step}\n"
    })
    :paths => hardware.paths.map(path => path_lines(path, loss.of_path(path, current.inserted)))
    :rooms => hardware.rooms.map(room => room_line(room))
    :parts(from, to) => {
      path = hardware.paths[hardware.path_between(from, to)]
      part_lines(path, from, current.inserted)
        + [path_lines(path, loss.of_path(path, current.inserted))]
    }
  }

  lines.join("")
}

fn radio_line(radio: Radio) -> Text {
  "RADIO {radio.name} transmit {radio.transmit} max_input {radio.max_input}\n"
}

fn room_line(room: Room) -> Text {
  losses = room.losses.map((radio, total) => " {radio} {total}")
  "ROOM {room.name}{losses.join("")}\n"
}

fn part_lines(path: Path, from: Str, inserted: Set<Int>) -> List<Text> {
  lines =
    path.parts.map(part => "PART {part.kind.name} {part.name} {loss.of_part(part, inserted)}\n")
  if path.a.name == from { lines } else { lines.reversed() }
}

// The switches in the order that they were made, and then each path that was asked for or changed.
pub fn change_lines(hardware: Layout, made: Change) -> Text {
  var lines = ""
  for switch in made.switches {
    relay = hardware.relays[switch.relay]
    lines.add("SWITCH {relay.attenuator} {relay.number} {position(switch.goes_in)}\n")
  }

  for effect in made.effects {
    cause = if effect.wanted is some(wanted) { "wanted {wanted}" } else { "shared" }
    lines.add(path_lines(hardware.paths[effect.path], effect.now, " was {effect.was} {cause}"))
  }

  lines
}

fn position(is_in: Bool) -> Str {
  if is_in { "in" } else { "out" }
}

// A path's loss, and the strength that each end receives from the other.
fn path_lines(path: Path, total: Db, remark: Str = "") -> Text {
  "PATH {path.a.name} {path.b.name} {total}{remark}\n"
    + "SIGNAL {path.a.name} {path.b.transmit - total} from {path.b.name}\n"
    + "SIGNAL {path.b.name} {path.a.transmit - total} from {path.a.name}\n"
}
