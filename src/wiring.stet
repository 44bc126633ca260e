// Follows the cables from each radio, to find the paths between radios.
import ./layout { Part, Path, Radio }

pub data BadRack { reason: Text }

// A way to get to another port, through one part.
pub data Hop { to: Text, through: Part }

pub type Wiring {
  // For each port, where a signal that enters its device there comes out.
  crossings: Map<Text, List<Hop>> = Map(),
  cables: Map<Text, Hop> = Map(),
  pub readonly radios: Map<Text, Radio> = Map(),
}
  claim every port, radio in @radios { radio.name == port }

  // Each part passes a signal both ways.
  claim every port: Text, hop: Hop {
    if @has_cable(port, hop) { @has_cable(hop.to, Hop { to: port, through: hop.through }) }
  }

  claim every port: Text, hop: Hop {
    if @has_crossing(port, hop) {
      @has_crossing(hop.to, Hop { to: port, through: hop.through })
    }
  }

pub fn Wiring.new() -> Wiring { Wiring {} }

// A radio has one port, which has the radio's name.
pub fn Wiring.add_radio(edit self, radio: Radio) {
  @radios[radio.name] = radio
  _ = @crossings.get_or_insert(radio.name, [])
}

// Joins two ports of one device.
pub fn Wiring.add_crossing(edit self, from: Str, to: Str, through: Part) {
  claim every port: Text, hop: Hop {
    @has_crossing(port, hop)
      == ((old self).has_crossing(port, hop)
        or (links(port, hop, from, to) and hop.through == through))
  }

  @crossings.get_or_insert(from, []).push(Hop { to, through })
  @crossings.get_or_insert(to, []).push(Hop { to: from, through })
}

// Call this once the devices have been added.
pub fn Wiring.add_cable(edit self, from: Str, to: Str, cable: Part) {
  claim if succeeds {
    every port: Text, hop: Hop {
      @has_cable(port, hop)
        == ((old self).has_cable(port, hop)
          or (links(port, hop, from, to) and hop.through == cable))
    }
  }

  for end in [from, to] {
    if not @crossings.has(end) { fail BadRack { reason: "there's no port {end}" } }
    if @cables.has(end) or from == to {
      fail BadRack { reason: "two cable ends are plugged into {end}" }
    }
  }

  @cables[from] = Hop { to, through: cable }
  @cables[to] = Hop { to: from, through: cable }
}

// ## What the claims mean

// Whether the hop goes from the port to the other one of these two.
pub spec fn links(port: Str, hop: Hop, one: [u8], other: [u8]) -> Bool {
  (port == one and hop.to == other) or (port == other and hop.to == one)
}

pub spec fn Wiring.has_cable(self, port: Str, hop: Hop) -> Bool { @cables.get(port) == hop }

pub spec fn Wiring.has_crossing(self, port: Str, hop: Hop) -> Bool {
  @crossings.get(port) is some(ways) and ways.has(hop)
}

// Whether a signal from the port can go this way: along a cable, across a device, along a cable,
// and so on.
spec fn Wiring.is_route(self, source: Str, hops: [Hop]) -> Bool {
  every at, hop in hops {
    port = if at == 0 { source } else { hops[at - 1].to }
    if at % 2 == 0 { @has_cable(port, hop) } else { @has_crossing(port, hop) }
  }
}

spec fn Wiring.reaches_radio(self, source: Str, hops: [Hop]) -> Bool {
  @is_route(source, hops) and hops.size % 2 == 1 and @radios.has(hops[hops.size - 1].to)
}

// Whether a signal can get from one radio to the other through just these parts, in this order.
pub spec fn Wiring.joins(self, from: Radio, to: Radio, parts: [Part]) -> Bool {
  @radios.get(from.name) == from and any hops: List<Hop> {
    @reaches_radio(from.name, hops)
      and @radios.get(hops[hops.size - 1].to) == to
      and parts == hops.map(hop => hop.through)
  }
}

// Every path is a real route, no route between two radios is missed in either direction, and no two
// radios have a second path.
pub spec fn Wiring.has_paths(self, paths: [Path]) -> Bool {
  (every path in paths { path.a.id < path.b.id and @joins(path.a, path.b, path.parts) })
    and (every a: Radio, b: Radio, parts: List<Part> {
      if a.id < b.id and (@joins(a, b, parts) or @joins(b, a, parts.reversed())) {
        paths.has(Path { a, b, parts })
      }
    })
    and has_each_pair_once(paths)
}

spec fn has_each_pair_once(paths: [Path]) -> Bool {
  every a: Radio, b: Radio { paths.count(path => path.a == a and path.b == b) <= 1 }
}

// ## Finding the paths

// Returns each path once, in the order of the radios.
pub fn Wiring.paths(self) -> List<Path> {
  claim if succeeds { @has_paths(result) }

  var paths = List<Path>()
  for _, source in @radios {
    invariant every path in paths {
      path.a.id < path.b.id and @joins(path.a, path.b, path.parts) and not _rest.has(path.a.name)
    }

    invariant every a: Radio, b: Radio, parts: List<Part> {
      if a.id < b.id and @joins(a, b, parts) and not _rest.has(a.name) {
        paths.has(Path { a, b, parts })
      }
    }

    invariant has_each_pair_once(paths)

    all = @paths_from(source)
    found = all.filter(path => path.a.id < path.b.id)
    prove has_each_pair_once(found)
    prove every a: Radio, b: Radio {
      (paths + found).count(path => path.a == a and path.b == b) <= 1
    } by {
      if a == source {
        prove paths.count(path => path.a == a and path.b == b) == 0
      } else {
        prove found.count(path => path.a == a and path.b == b) == 0
      }
    }

    paths.append(found)
  }

  prove every a: Radio, b: Radio, parts: List<Part> {
    if @joins(b, a, parts.reversed()) { @joins(a, b, parts) }
  } by {
    works_both_ways(self, b, a, parts.reversed())
  }

  paths.sorted_by(path => (path.a.id, path.b.id))
}

fn Wiring.paths_from(self, source: Radio) -> List<Path> {
  proved require @radios.get(source.name) == source
  claim if succeeds {
    every path: Path {
      result.has(path) == (path.a == source and @joins(source, path.b, path.parts))
    }
  }

  claim if succeeds { has_each_pair_once(result) }

  @routes_from(source.name).map(hops => Path {
    a: source,
    b: @radios[hops[hops.size - 1].to],
    parts: hops.map(hop => hop.through),
  })
}

// Returns the way to each radio that hears this one.
fn Wiring.routes_from(self, source: Str) -> List<List<Hop>> {
  claim if succeeds {
    every hops: List<Hop> { result.has(hops) == @reaches_radio(source, hops) }
  }

  claim if succeeds { have_distinct_ends(result) }

  var routes = List<List<Hop>>(), reached = Set<Text>()

  // The ways to the ports that the signal is about to leave by.
  var unfinished: List<List<Hop>> = [[]]
  while not unfinished.is_empty() {
    invariant every hops in unfinished { @is_route(source, hops) and hops.size % 2 == 0 }
    invariant every hops in routes {
      @reaches_radio(source, hops) and reached.has(hops[hops.size - 1].to)
    }

    invariant have_distinct_ends(routes)
    invariant every hops: List<Hop> {
      if @reaches_radio(source, hops) {
        routes.has(hops) or any start in unfinished { start.is_prefix_of(hops) }
      }
    }

    passed = unfinished.remove(unfinished.size - 1)
    exit = if passed.is_empty() { source } else { passed[passed.size - 1].to }
    cable = @cables.get(exit) else continue  // A port with no cable is terminated.

    // Two copies of a signal would add or cancel by their phases, so the loss wouldn't be a sum.
    if not reached.add(cable.to) {
      fail BadRack { reason: "the signal from {source} reaches {cable.to} by two routes" }
    }

    spec before = passed
    route = passed + [cable]
    if @radios.has(cable.to) { routes.push(route) }
    onward = @crossings[cable.to].map(hop => route + [hop])
    prove every hops: List<Hop> {
      if @reaches_radio(source, hops) and before.is_prefix_of(hops) {
        routes.has(hops) or any start in onward { start.is_prefix_of(hops) }
      }
    } by {
      prove hops.size > before.size and hops[before.size] == cable
      if hops.size == route.size {
        prove hops == route
      } else {
        prove @crossings[cable.to].has(hops[route.size])
        prove (route + [hops[route.size]]).is_prefix_of(hops)
      }
    }

    unfinished.extend(onward)
  }

  routes
}

spec fn have_distinct_ends(routes: [List<Hop>]) -> Bool {
  every later in 0..routes.size {
    every earlier in 0..later { routes[earlier].last()?.to != routes[later].last()?.to }
  }
}

proof fn works_both_ways(board: Wiring, from: Radio, to: Radio, parts: [Part]) {
  require board.joins(from, to, parts)
  claim board.joins(to, from, parts.reversed())

  prove every hops: List<Hop> {
    if board.reaches_radio(from.name, hops)
        and board.radios.get(hops[hops.size - 1].to) == to
        and parts == hops.map(hop => hop.through) {
      board.joins(to, from, parts.reversed())
    }
  } by {
    back = range_list(0, hops.size).map(at => Hop {
      to: if at == hops.size - 1 { from.name } else { hops[hops.size - 2 - at].to },
      through: hops[hops.size - 1 - at].through,
    })

    prove board.is_route(to.name, back)
    prove parts.reversed() == back.map(hop => hop.through)
  }
}
