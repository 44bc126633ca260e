// What's in the rack. None of it changes while the server runs.
import ./refusal { Refusal }
import ./units { Loss, Name, Power, Step }

// `id` is the radio's position in the rack file. The power that it sends at now is in
// `Rack.powers`.
pub data Radio { id: Int, name: Name, starting_power: Power, max_input: Power }

// What the radio sends at, in hundredths of a dBm. `powers` always has each radio's power by its
// id.
pub spec fn Radio.sends_at(self, powers: [Power]) -> Int { powers.get(@id)?.units else 0 }

// Switching a relay in adds its step to the loss. `id` is its position in `Layout.relays`, and
// `number` is its position in its attenuator, from 1.
pub data Relay { id: Int, attenuator: Name, number: Int, step: Step }

pub type PartKind = cable | splitter | attenuator

// Only an attenuator has relays. Its fixed loss is what it loses with all of them out.
pub data Part { kind: PartKind, name: Text, fixed_loss: Loss, relays: List<Relay> = [] }

// The one route between two radios, with its parts in order from `a`. It loses the same both ways.
pub data Path { a: Radio, b: Radio, parts: List<Part> }

pub fn Path.relays(self) -> List<Relay> { @parts.flat_map(part => part.relays) }

// Returns none if the path doesn't end at this radio.
pub fn Path.far_end(self, radio: Radio) -> read Radio? {
  if @a.id == radio.id { @b } else if @b.id == radio.id { @a } else { none }
}

// The loss from a room to each access point, by its radio's name.
pub data Room { name: Name, losses: Map<Text, Loss> }

// A loss that's asked for. `path` is a position in `Layout.paths`.
pub data Target { path: Int, wanted: Loss }

pub spec fn paths_of(targets: [Target]) -> [Int] { targets.map(target => target.path) }

pub spec fn have_distinct_paths(targets: [Target]) -> Bool {
  every later in 0..targets.size {
    every earlier in 0..later { targets[earlier].path != targets[later].path }
  }
}

pub data Layout { radios: List<Radio>, relays: List<Relay>, paths: List<Path>, rooms: List<Room> }
  where every id, radio in radios { radio.id == id },
    every room in rooms { room.has_keys_of(rooms[0]) }

pub fn Room.has_keys_of(self, other: Room) -> Bool {
  @losses.all((name, _) => other.losses.has(name))
    and other.losses.all((name, _) => @losses.has(name))
}

pub fn Layout.radio(self, name: Str) -> read Radio {
  claim succeeds == @radios.any(radio => radio.name == name)
  claim if succeeds { result.name == name and @radios.has(result) }

  @radios.first_where(radio => radio.name == name) else fail Refusal.unknown_radio(name)
}

pub fn Layout.room(self, name: Str) -> read Room {
  claim succeeds == @rooms.any(room => room.name == name)
  claim if succeeds {
    result.name == name and any room in @rooms { identical(room, result) }
  }

  @rooms.first_where(room => room.name == name) else fail Refusal.unknown_room(name)
}

// Returns the path's position in `paths`.
pub fn Layout.path_between(self, from: Str, to: Str) -> Int {
  claim if succeeds {
    0 <= result < @paths.size and joins(@paths[result], @radio(from), @radio(to))
  }

  claim if @radio(from) returns one {
    if @radio(to) returns other { succeeds == @paths.any(path => joins(path, one, other)) }
  }

  @find_path(@radio(from), @radio(to)) else fail Refusal.no_path(from, to)
}

// A path begins at the radio that's earlier in the rack file.
spec fn joins(path: Path, one: Radio, other: Radio) -> Bool {
  path.a.id <= path.b.id
    and ((path.a.id == one.id and path.b.id == other.id)
      or (path.a.id == other.id and path.b.id == one.id))
}

fn Layout.find_path(self, one: Radio, other: Radio) -> Int? {
  ends = (min(one.id, other.id), max(one.id, other.id))
  @paths.find_where(path => (path.a.id, path.b.id) == ends)
}

// What the room asks of a path. It's none unless the path joins the radio to an access point.
spec fn wanted_on(path: Path, radio: Radio, room: Room) -> Loss? {
  if path.a.id == radio.id { return room.losses.get(path.b.name) }
  if path.b.id == radio.id { return room.losses.get(path.a.name) }
  none
}

// The radio's paths to the access points. There are none if the radio or the room is unknown.
pub spec fn Layout.paths_in(self, radio_name: Str, room_name: Str) -> [Int] {
  radio = @radios.first_where(radio => radio.name == radio_name) else return []
  room = @rooms.first_where(room => room.name == room_name) else return []
  range_list(0, @paths.size).filter(index => wanted_on(@paths[index], radio, room) is not none)
}

// Whether the targets ask for the room's loss on each of those paths, and for nothing else.
pub spec fn Layout.places(self, radio_name: Str, room_name: Str, targets: [Target]) -> Bool {
  radio = @radios.first_where(radio => radio.name == radio_name) else return false
  room = @rooms.first_where(room => room.name == room_name) else return false
  paths_of(targets) == @paths_in(radio_name, room_name) and every target in targets {
    0 <= target.path < @paths.size and wanted_on(@paths[target.path], radio, room) == target.wanted
  }
}

pub proof fn rooms_have_the_same_paths(hardware: Layout, radio: Str, one: Str, other: Str) {
  require hardware.paths_in(radio, one).size > 0, hardware.paths_in(radio, other).size > 0
  claim hardware.paths_in(radio, one) == hardware.paths_in(radio, other)

  walker = hardware.radios.first_where(it => it.name == radio) else return
  first = hardware.rooms.first_where(room => room.name == one) else return
  second = hardware.rooms.first_where(room => room.name == other) else return
  prove every name: Text { first.losses.has(name) == second.losses.has(name) }
  filter_same(
    range_list(0, hardware.paths.size),
    index => wanted_on(hardware.paths[index], walker, first) is not none,
    index => wanted_on(hardware.paths[index], walker, second) is not none,
  )
}

// The losses that make a radio seem to be in a room, in the order of the paths.
pub fn Layout.targets_in(self, radio_name: Str, room_name: Str) -> List<Target> {
  claim succeeds == (@paths_in(radio_name, room_name).size > 0)
  claim if succeeds {
    @places(radio_name, room_name, result) and have_distinct_paths(result)
  }

  claim if fails reason {
    reason is :unknown_radio(_) | :unknown_room(_) | :no_path(_, _)
  }

  radio = @radio(radio_name)
  room = @room(room_name)
  var targets = List<Target>()
  for index, path in @paths {
    invariant paths_of(targets)
      == range_list(0, index).filter(done => wanted_on(@paths[done], radio, room) is not none)
    invariant every target in targets {
      0 <= target.path < index and wanted_on(@paths[target.path], radio, room) == target.wanted
    }

    invariant have_distinct_paths(targets)

    access_point = path.far_end(radio) else continue
    targets.push(Target { path: index, wanted: room.losses.get(access_point.name) else continue })
  }

  if targets.is_empty() { fail Refusal.no_path(radio_name, room_name) }
  targets
}
