// The JSON file that describes a rack, and the checks that turn it into a Layout.
import json { Json }
import ./layout { Layout, Part, PartKind, Radio, Relay, Room }
import ./units { Loss, Name, Power, Step }
import ./wiring { BadRack, Hop, Wiring, links }

pub data RackFile is Json {
  radios: List<RadioEntry>,
  splitters: List<SplitterEntry> = [],
  attenuators: List<AttenuatorEntry> = [],
  cables: List<CableEntry>,
  rooms: List<RoomEntry> = [],
}

pub data RadioEntry is Json { name: Name, transmit_dbm: Power, max_input_dbm: Power }

// Its ports are NAME.common, and NAME.1, NAME.2 and so on for its legs. Nothing passes between
// legs.
pub data SplitterEntry is Json { name: Name, leg_loss_db: List<Loss> }

// Its ports are NAME.a and NAME.b, and it has a relay for each step.
pub data AttenuatorEntry is Json { name: Name, insertion_loss_db: Loss, steps_db: List<Step> }

pub data CableEntry is Json { from: Text, to: Text, loss_db: Loss }

pub data RoomEntry is Json { name: Name, loss_db: Map<Text, Loss> }

// ## What the file says

spec fn is_fixed(part: Part, kind: PartKind, name: [u8], fixed_loss: Loss) -> Bool {
  part.kind == kind
    and part.name == name
    and part.fixed_loss == fixed_loss
    and part.relays.is_empty()
}

spec fn CableEntry.has_hop(self, port: Str, hop: Hop) -> Bool {
  links(port, hop, @from, @to)
    and is_fixed(hop.through, :cable, @from.bytes + "~".bytes + @to.bytes, @loss_db)
}

spec fn SplitterEntry.has_hop(self, index: Int, port: Str, hop: Hop) -> Bool {
  leg = @name.bytes + ".".bytes + signed_decimal(index + 1)
  0 <= index < @leg_loss_db.size
    and links(port, hop, @name.bytes + ".common".bytes, leg)
    and is_fixed(hop.through, :splitter, leg, @leg_loss_db[index])
}

spec fn AttenuatorEntry.is_part(self, first_id: Int, part: Part) -> Bool {
  part.kind is :attenuator
    and part.name == @name
    and part.fixed_loss == @insertion_loss_db
    and part.relays.size == @steps_db.size
    and every at, relay in part.relays {
      relay.id == first_id + at
        and relay.attenuator == @name
        and relay.number == at + 1
        and relay.step == @steps_db[at]
    }
}

spec fn is_across(port: Str, hop: Hop, attenuator: Part) -> Bool {
  links(port, hop, attenuator.name.bytes + ".a".bytes, attenuator.name.bytes + ".b".bytes)
    and hop.through == attenuator
}

// Relays are numbered through the whole file, so no two attenuators have one in common.
spec fn are_parts(entries: [AttenuatorEntry], parts: [Part]) -> Bool {
  parts.size == entries.size and every index, entry in entries {
    entry.is_part(entries[..index].sum(earlier => earlier.steps_db.size), parts[index])
  }
}

spec fn RackFile.has_radios(self, radios: [Radio]) -> Bool {
  radios.size == @radios.size and every id, entry in @radios {
    radios[id] == Radio {
      id,
      name: entry.name,
      starting_power: entry.transmit_dbm,
      max_input: entry.max_input_dbm,
    }
  }
}

spec fn RackFile.has_rooms(self, rooms: [Room]) -> Bool {
  rooms.size == @rooms.size and every index, entry in @rooms {
    rooms[index].name == entry.name and identical(rooms[index].losses, entry.loss_db)
  }
}

spec fn has_leg(splitters: [SplitterEntry], port: Str, hop: Hop) -> Bool {
  any splitter in splitters {
    any index in 0..splitter.leg_loss_db.size { splitter.has_hop(index, port, hop) }
  }
}

// Whether the board has the file's radios, cables and devices, and nothing else.
spec fn RackFile.is_wired_as(self, board: Wiring, radios: [Radio], attenuators: [Part]) -> Bool {
  has_just(board, radios) and every port: Text, hop: Hop {
    board.has_cable(port, hop) == (any cable in @cables { cable.has_hop(port, hop) })
      and board.has_crossing(port, hop)
        == (has_leg(@splitters, port, hop)
          or any part in attenuators { is_across(port, hop, part) })
  }
}

spec fn has_just(board: Wiring, radios: [Radio]) -> Bool {
  every radio: Radio { (board.radios.get(radio.name) == radio) == radios.has(radio) }
}

// ## Reading it

pub fn RackFile.to_layout(self) -> Layout {
  // The radios, the rooms, the relays and the paths are those that the file describes.
  claim if succeeds {
    @has_radios(result.radios)
      and @has_rooms(result.rooms)
      and any board: Wiring, attenuators: List<Part> {
        are_parts(@attenuators, attenuators)
          and result.relays == attenuators.flat_map(part => part.relays)
          and @is_wired_as(board, result.radios, attenuators)
          and board.has_paths(result.paths)
      }
  }

  // A switch is reported by looking its relay's id up here.
  claim if succeeds {
    every id, relay in result.relays { relay.id == id }
  }

  check_unique(
    @radios.map(it => it.name) + @splitters.map(it => it.name) + @attenuators.map(it => it.name)
  )

  radios = List.filled_by(@radios.size, id => Radio {
    id,
    name: @radios[id].name,
    starting_power: @radios[id].transmit_dbm,
    max_input: @radios[id].max_input_dbm,
  })

  attenuators = to_parts(@attenuators)
  board = @to_wiring(radios, attenuators)
  relays = attenuators.flat_map(part => part.relays)
  Layout { paths: board.paths(), radios, relays, rooms: @checked_rooms() }
}

fn to_parts(entries: [AttenuatorEntry]) -> List<Part> {
  claim are_parts(entries, result)
  claim every id, relay in result.flat_map(part => part.relays) { relay.id == id }

  var parts = List<Part>(), first_id = 0
  for index, entry in entries {
    invariant are_parts(entries[..index], parts)
    invariant first_id == entries[..index].sum(earlier => earlier.steps_db.size)
    invariant first_id == parts.flat_map(part => part.relays).size
    invariant every id, relay in parts.flat_map(part => part.relays) { relay.id == id }

    parts.push(entry.to_part(first_id))
    first_id += entry.steps_db.size
  }

  parts
}

fn RackFile.to_wiring(self, radios: [Radio], attenuators: [Part]) -> Wiring {
  proved require every later in 0..radios.size {
    every earlier in 0..later { radios[earlier].name != radios[later].name }
  }

  claim if succeeds { @is_wired_as(result, radios, attenuators) }

  var board = Wiring.new()
  for index, radio in radios {
    invariant has_just(board, radios[..index])
    invariant every port: Text, hop: Hop {
      not board.has_cable(port, hop) and not board.has_crossing(port, hop)
    }

    board.add_radio(radio)
  }

  for at, splitter in @splitters {
    invariant every port: Text, hop: Hop {
      not board.has_cable(port, hop)
        and board.has_crossing(port, hop) == has_leg(@splitters[..at], port, hop)
    }

    for index, fixed_loss in splitter.leg_loss_db {
      invariant every port: Text, hop: Hop {
        not board.has_cable(port, hop)
          and board.has_crossing(port, hop)
            == (has_leg(@splitters[..at], port, hop)
              or any done in 0..index { splitter.has_hop(done, port, hop) })
      }

      leg = "{splitter.name}.{index + 1}"
      board.add_crossing("{splitter.name}.common", leg, Part {
        kind: :splitter,
        name: leg,
        fixed_loss,
      })
    }
  }

  for at, attenuator in attenuators {
    invariant every port: Text, hop: Hop {
      not board.has_cable(port, hop)
        and board.has_crossing(port, hop)
          == (has_leg(@splitters, port, hop)
            or any part in attenuators[..at] { is_across(port, hop, part) })
    }

    board.add_crossing("{attenuator.name}.a", "{attenuator.name}.b", attenuator)
  }

  spec devices = board
  for at, entry in @cables {
    invariant has_just(board, radios)
    invariant every port: Text, hop: Hop {
      board.has_crossing(port, hop) == devices.has_crossing(port, hop)
        and board.has_cable(port, hop) == any done in @cables[..at] { done.has_hop(port, hop) }
    }

    cable = Part { kind: :cable, name: "{entry.from}~{entry.to}", fixed_loss: entry.loss_db }
    board.add_cable(entry.from, entry.to, cable)
  }

  board
}

fn RackFile.checked_rooms(self) -> List<Room> {
  claim if succeeds { @has_rooms(result) }

  check_unique(@rooms.map(room => room.name))
  rooms = @rooms.map(room => Room { name: room.name, losses: room.loss_db })
  for room in rooms {
    for name, _ in room.losses {
      if not @radios.any(radio => radio.name == name) {
        fail BadRack { reason: "the room {room.name} names {name}, which isn't a radio" }
      }
    }

    // A walk needs a loss at both of its ends.
    if not room.has_keys_of(rooms[0]) {
      fail BadRack { reason: "the rooms {rooms[0].name} and {room.name} name different radios" }
    }
  }

  rooms
}

fn AttenuatorEntry.to_part(self, first_id: Int) -> Part {
  relays = List.filled_by(@steps_db.size, at => Relay {
    id: first_id + at,
    attenuator: @name,
    number: at + 1,
    step: @steps_db[at],
  })

  Part { kind: :attenuator, name: @name, fixed_loss: @insertion_loss_db, relays }
}

fn check_unique(names: [Name]) {
  claim if succeeds {
    every later in 0..names.size {
      every earlier in 0..later { names[earlier] != names[later] }
    }
  }

  var seen = Set<Text>()
  for name in names {
    if not seen.add(name) { fail BadRack { reason: "the name {name} is used twice" } }
  }
}
