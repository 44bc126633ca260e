// The JSON file that describes a rack, and the checks that turn it into a Layout.
import json { Json }
import ./layout { Layout, Radio }
import ./units { Name, Power }

pub data RackFile is Json { radios: List<RadioEntry> }

pub data RadioEntry is Json { name: Name, transmit_dbm: Power, max_input_dbm: Power }

pub data BadRack { reason: Text }

pub fn RackFile.to_layout(self) -> Layout {
  check_unique(@radios.map(radio => radio.name))

  var radios = List<Radio>()
  for id, entry in @radios {
    radios.push(Radio {
      id,
      name: entry.name,
      transmit: entry.transmit_dbm,
      max_input: entry.max_input_dbm,
    })
  }

  Layout { radios }
}

fn check_unique(names: [Name]) {
  var seen = Set<Text>()
  for name in names {
    if not seen.add(name) { fail BadRack { reason: "the name {name} is used twice" } }
  }
}
