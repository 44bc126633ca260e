import ./samples

fn house_with_cables(extra: [(Str, Str)]) -> RackFile {
  var file = samples.house_file()
  file.splitters.push(SplitterEntry { name: "spare", leg_loss_db: [3, 3] })
  for (from, to) in extra { file.cables.push(CableEntry { from, to, loss_db: 1 }) }
  file
}

test "a path goes through splitters, but never from one leg to another" {
  paths = samples.house().paths
  expect paths.map(path => "{path.a.name} {path.b.name}")
    == ["router phone", "router laptop", "mesh phone", "mesh laptop"]
  expect paths[1].parts.map(part => part.name) == [
    "router~trunk.a", "trunk", "trunk.b~router-split.common", "router-split.2",
    "router-split.2~a2.a", "a2", "a2.b~laptop-split.1", "laptop-split.1",
    "laptop~laptop-split.common",
  ]
}

test "each relay's id is its position" {
  for position, relay in samples.house().relays { expect relay.id == position }
}

test "a cable needs two free ports" {
  expect house_with_cables([("spare.1", "spare.3")]).to_layout() fails BadRack {
    reason: "there's no port spare.3",
  }

  expect house_with_cables([("spare.1", "phone")]).to_layout() fails BadRack {
    reason: "two cable ends are plugged into phone",
  }

  expect house_with_cables([("spare.1", "spare.1")]).to_layout() fails BadRack {
    reason: "two cable ends are plugged into spare.1",
  }
}

test "a signal that comes round again is refused" {
  var file = house_with_cables([("tv", "spare.common"), ("spare.1", "spare.2")])
  file.radios.push(RadioEntry { name: "tv", transmit_dbm: 10, max_input_dbm: 0 })
  expect file.to_layout() fails BadRack { reason: "the signal from tv reaches tv by two routes" }
}

test "two devices can't share a name" {
  var file = samples.house_file()
  file.splitters[0].name = "phone"
  expect file.to_layout() fails BadRack { reason: "the name phone is used twice" }
}

test "every room names the same radios" {
  var file = samples.house_file()
  file.rooms[1].loss_db["phone"] = 50
  expect file.to_layout() fails BadRack {
    reason: "the rooms lounge and hall name different radios",
  }

  file.rooms[0].loss_db["tv"] = 50
  expect file.to_layout() fails BadRack { reason: "the room lounge names tv, which isn't a radio" }
}
