// Racks for the tests. The functions that edit one panic if it has no such part.
import json
import ./layout { Layout }
import ./rack_file { AttenuatorEntry, CableEntry, RackFile, RadioEntry, RoomEntry, SplitterEntry }
import ./units { Loss, Name, Power, Step }

pub fn decode(text: Str) -> RackFile {
  json.try_decode<RackFile>(text) else panic("the sample is a rack file")
}

pub fn layout_of(file: RackFile) -> Layout {
  file.to_layout() catch _ { panic("the sample is a good rack") }
}

// ## The sample house

pub const house_json: Str = embed "../racks/house.json"

pub fn house_file() -> RackFile { decode(house_json) }

pub fn house() -> Layout { layout_of(house_file()) }

// The house with one more attenuator, which is on both of the phone's paths.
pub fn house_with_body() -> RackFile {
  var file = house_file()
  file.attenuators.push(attenuator("body", [10, 20, 40]))
  unplugged = remove_cable(edit file, "phone", "phone-split.common")
  file.cables.push(cable("phone", "body.a"))
  file.cables.push(CableEntry { ..unplugged, from: "body.b" })
  file
}

// The same with one more room, for losses that may be out of range.
pub fn house_with_shed(router: Loss, mesh: Loss) -> RackFile {
  var file = house_with_body()
  add_room(edit file, "shed", router, mesh)
  file
}

pub fn add_room(edit file: RackFile, name: Name, router: Loss, mesh: Loss) {
  file.rooms.push(RoomEntry { name, loss_db: Map.of_pairs([("router", router), ("mesh", mesh)]) })
}

pub fn set_steps(edit file: RackFile, name: Str, steps: [Step]) {
  edit entry = file.attenuators.first_where(it => it.name == name) else panic("no such attenuator")
  entry.steps_db = steps
}

pub fn set_power(edit file: RackFile, name: Str, transmit: Power) {
  edit entry = file.radios.first_where(it => it.name == name) else panic("no such radio")
  entry.transmit_dbm = transmit
}

pub fn remove_cable(edit file: RackFile, from: Str, to: Str) -> CableEntry {
  at = file.cables.find_where(it => it.from == from and it.to == to) else panic("no such cable")
  file.cables.remove(at)
}

// ## The fork

// An access point, ap, with one shared attenuator in front of each device's own. A path loses 3 dB
// with every relay out. With these steps the shared one is fine, and a path starts at 94 dB.
pub fn fork(
  devices: [Name] = ["p", "q"],
  shared_steps: [Step] = [1, 2, 4, 8, 16],
  own_steps: [Step] = [30, 30],
) -> RackFile {
  var file = RackFile {
    radios: [radio("ap")],
    splitters: [SplitterEntry { name: "split", leg_loss_db: List.filled(devices.size, Loss(3)) }],
    attenuators: [attenuator("fine", shared_steps)],
    cables: [cable("ap", "fine.a"), cable("fine.b", "split.common")],
    rooms: [room("desk", 22), room("near", 40), room("mid", 70), room("far", 90)],
  }

  for at, device in devices {
    file.radios.push(radio(device))
    file.attenuators.push(attenuator("to-{device}", own_steps))
    file.cables.push(cable("split.{at + 1}", "to-{device}.a"))
    file.cables.push(cable("to-{device}.b", device))
  }

  file
}

fn radio(name: Name) -> RadioEntry { RadioEntry { name, transmit_dbm: 10, max_input_dbm: -10 } }

fn attenuator(name: Name, steps: [Step]) -> AttenuatorEntry {
  AttenuatorEntry { name, insertion_loss_db: 0, steps_db: steps }
}

fn cable(from: Str, to: Str) -> CableEntry { CableEntry { from, to, loss_db: 0 } }

fn room(name: Name, to_ap: Loss) -> RoomEntry {
  RoomEntry { name, loss_db: Map.of_pairs([("ap", to_ap)]) }
}
