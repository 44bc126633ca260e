// The lines that the rack sends.
import ./layout { Path, Radio }
import ./loss
import ./protocol { Query }
import ./rack { Rack }

pub fn answer(current: Rack, query: Query) -> Text {
  hardware = current.hardware
  lines = match query {
    :radios => hardware.radios.map(radio => radio_line(radio))
    :relays => hardware.relays.map(relay => {
      position = if current.inserted.has(relay.id) { "in" } else { "out" }
      "RELAY {relay.attenuator} {relay.number} {position} {relay.step}\n"
    })
    :paths => hardware.paths.map(path => path_lines(path, current.inserted))
    :parts(from, to) => {
      path = hardware.paths[hardware.path_between(from, to)]
      part_lines(path, from, current.inserted) + [path_lines(path, current.inserted)]
    }
  }

  lines.join("")
}

fn radio_line(radio: Radio) -> Text {
  "RADIO {radio.name} transmit {radio.transmit} max_input {radio.max_input}\n"
}

fn part_lines(path: Path, from: Str, inserted: Set<Int>) -> List<Text> {
  lines =
    path.parts.map(part => "PART {part.kind.name} {part.name} {loss.of_part(part, inserted)}\n")
  if path.a.name == from { lines } else { lines.reversed() }
}

// A path's loss, and the strength that each end receives from the other.
fn path_lines(path: Path, inserted: Set<Int>) -> Text {
  total = loss.of_path(path, inserted)
  "PATH {path.a.name} {path.b.name} {total}\n"
    + "SIGNAL {path.a.name} {path.b.transmit - total} from {path.b.name}\n"
    + "SIGNAL {path.b.name} {path.a.transmit - total} from {path.a.name}\n"
}
