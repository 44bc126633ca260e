// Follows the cables from each radio, to find the paths between radios.
import ./layout { Part, Path, Radio }

pub data BadRack { reason: Text }

// A way to get to another port, through one part.
data Hop { to: Text, through: Part }

pub type Wiring {
  // For each port, where a signal that enters its device there comes out.
  crossings: Map<Text, List<Hop>> = Map(),
  cables: Map<Text, Hop> = Map(),
  radios: Map<Text, Radio> = Map(),
}

pub fn Wiring.new() -> Wiring { Wiring {} }

// A radio has one port, which has the radio's name.
pub fn Wiring.add_radio(edit self, radio: Radio) {
  @radios[radio.name] = radio
  @crossings[radio.name] = []
}

// Joins two ports of one device.
pub fn Wiring.add_crossing(edit self, from: Str, to: Str, through: Part) {
  @crossings.get_or_insert(from, []).push(Hop { to, through })
  @crossings.get_or_insert(to, []).push(Hop { to: from, through })
}

// Call this once the devices have been added.
pub fn Wiring.add_cable(edit self, from: Str, to: Str, cable: Part) {
  for (near, far) in [(from, to), (to, from)] {
    if not @crossings.has(near) { fail BadRack { reason: "there's no port {near}" } }
    if @cables.has(near) {
      fail BadRack { reason: "two cable ends are plugged into {near}" }
    }

    @cables[near] = Hop { to: far, through: cable }
  }
}

// ## What the claims mean

// Whether a signal from the port can go this way: along a cable, across a device, along a cable,
// and so on.
spec fn Wiring.is_route(self, source: Str, hops: [Hop]) -> Bool {
  every at, hop in hops {
    port = if at == 0 { source } else { hops[at - 1].to }
    if at % 2 == 0 {
      @cables.get(port) == hop
    } else {
      @crossings.get(port) is some(ways) and ways.has(hop)
    }
  }
}

spec fn Wiring.reaches_radio(self, source: Str, hops: [Hop]) -> Bool {
  @is_route(source, hops) and hops.size % 2 == 1 and @radios.has(hops[hops.size - 1].to)
}

// ## Finding the paths

// Returns each path once, in the order of the radios.
pub fn Wiring.paths(self) -> List<Path> {
  var paths = List<Path>()
  for _, a in @radios {
    for hops in @routes_from(a.name) {
      b = @radios[hops[hops.size - 1].to]
      if a.id < b.id {
        paths.push(Path { a, b, parts: hops.map(hop => hop.through) })
      }
    }
  }

  paths.sorted_by(path => (path.a.id, path.b.id))
}

// Returns the way to each radio that hears this one.
fn Wiring.routes_from(self, source: Str) -> List<List<Hop>> {
  claim if succeeds {
    every hops: List<Hop> { result.has(hops) == @reaches_radio(source, hops) }
  }

  claim if succeeds { have_distinct_ends(result) }

  var routes = List<List<Hop>>(), reached = Set<Text>()

  // The ways to the ports that the signal is about to leave by.
  var unfinished: List<List<Hop>> = [[]]
  while not unfinished.is_empty() {
    invariant every hops in unfinished { @is_route(source, hops) and hops.size % 2 == 0 }
    invariant every hops in routes {
      @reaches_radio(source, hops) and reached.has(hops[hops.size - 1].to)
    }

    invariant have_distinct_ends(routes)
    invariant every hops: List<Hop> {
      if @reaches_radio(source, hops) {
        routes.has(hops) or any start in unfinished { start.is_prefix_of(hops) }
      }
    }

    passed = unfinished.remove(unfinished.size - 1)
    exit = if passed.is_empty() { source } else { passed[passed.size - 1].to }
    cable = @cables.get(exit) else continue  // A port with no cable is terminated.

    // Two copies of a signal would add or cancel by their phases, so the loss wouldn't be a sum.
    if not reached.add(cable.to) {
      fail BadRack { reason: "the signal from {source} reaches {cable.to} by two routes" }
    }

    spec before = passed
    route = passed + [cable]
    if @radios.has(cable.to) { routes.push(route) }
    onward = @crossings[cable.to].map(hop => route + [hop])
    prove every hops: List<Hop> {
      if @reaches_radio(source, hops) and before.is_prefix_of(hops) {
        routes.has(hops) or any start in onward { start.is_prefix_of(hops) }
      }
    } by {
      prove hops.size > before.size and hops[before.size] == cable
      if hops.size == route.size {
        prove hops == route
      } else {
        prove @crossings[cable.to].has(hops[route.size])
        prove (route + [hops[route.size]]).is_prefix_of(hops)
      }
    }

    unfinished.extend(onward)
  }

  routes
}

spec fn have_distinct_ends(routes: [List<Hop>]) -> Bool {
  every later in 0..routes.size {
    every earlier in 0..later { routes[earlier].last()?.to != routes[later].last()?.to }
  }
}
