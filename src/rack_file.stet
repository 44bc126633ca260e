// The JSON file that describes a rack, and the checks that turn it into a Layout.
import json { Json }
import ./layout { Layout, Part, Radio, Relay, Room }
import ./units { Loss, Name, Power, Step }
import ./wiring { BadRack, Wiring }

pub data RackFile is Json {
  radios: List<RadioEntry>,
  splitters: List<SplitterEntry> = [],
  attenuators: List<AttenuatorEntry> = [],
  cables: List<CableEntry>,
  rooms: List<RoomEntry> = [],
}

pub data RadioEntry is Json { name: Name, transmit_dbm: Power, max_input_dbm: Power }

// Its ports are NAME.common, and NAME.1, NAME.2 and so on for its legs. Nothing passes between
// legs.
pub data SplitterEntry is Json { name: Name, leg_loss_db: List<Loss> }

// Its ports are NAME.a and NAME.b, and it has a relay for each step.
pub data AttenuatorEntry is Json { name: Name, insertion_loss_db: Loss, steps_db: List<Step> }

pub data CableEntry is Json { from: Text, to: Text, loss_db: Loss }

pub data RoomEntry is Json { name: Name, loss_db: Map<Text, Loss> }

pub fn RackFile.to_layout(self) -> Layout {
  check_unique(
    @radios.map(it => it.name) + @splitters.map(it => it.name) + @attenuators.map(it => it.name)
  )

  var board = Wiring.new(), radios = List<Radio>(), relays = List<Relay>()
  for id, entry in @radios {
    radio = Radio {
      id,
      name: entry.name,
      transmit: entry.transmit_dbm,
      max_input: entry.max_input_dbm,
    }

    board.add_radio(radio)
    radios.push(radio)
  }

  for splitter in @splitters {
    for index, fixed_loss in splitter.leg_loss_db {
      leg = "{splitter.name}.{index + 1}"
      board.add_crossing("{splitter.name}.common", leg, Part {
        kind: :splitter,
        name: leg,
        fixed_loss,
      })
    }
  }

  for entry in @attenuators {
    attenuator = entry.to_part(relays.size)
    board.add_crossing("{entry.name}.a", "{entry.name}.b", attenuator)
    relays.extend(attenuator.relays)
  }

  for entry in @cables {
    cable = Part { kind: :cable, name: "{entry.from}~{entry.to}", fixed_loss: entry.loss_db }
    board.add_cable(entry.from, entry.to, cable)
  }

  Layout { radios, relays, paths: board.paths(), rooms: @checked_rooms() }
}

fn RackFile.checked_rooms(self) -> List<Room> {
  check_unique(@rooms.map(room => room.name))
  rooms = @rooms.map(room => Room { name: room.name, losses: room.loss_db })
  for room in rooms {
    for name, _ in room.losses {
      if not @radios.any(radio => radio.name == name) {
        fail BadRack { reason: "the room {room.name} names {name}, which isn't a radio" }
      }
    }

    // A walk needs a loss at both of its ends.
    if not room.has_keys_of(rooms[0]) {
      fail BadRack { reason: "the rooms {rooms[0].name} and {room.name} name different radios" }
    }
  }

  rooms
}

fn AttenuatorEntry.to_part(self, first_id: Int) -> Part {
  relays = List.filled_by(@steps_db.size, at => Relay {
    id: first_id + at,
    attenuator: @name,
    number: at + 1,
    step: @steps_db[at],
  })

  Part { kind: :attenuator, name: @name, fixed_loss: @insertion_loss_db, relays }
}

fn check_unique(names: [Name]) {
  var seen = Set<Text>()
  for name in names {
    if not seen.add(name) { fail BadRack { reason: "the name {name} is used twice" } }
  }
}
