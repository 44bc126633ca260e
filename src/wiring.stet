// Follows the cables from each radio, to find the paths between radios.
import ./layout { Part, Path, Radio }

pub data BadRack { reason: Text }

// A way to get to another port, through one part.
data Hop { to: Text, through: Part }

pub type Wiring {
  // For each port, where a signal that enters its device there comes out.
  crossings: Map<Text, List<Hop>> = Map(),
  cables: Map<Text, Hop> = Map(),
  radios: Map<Text, Radio> = Map(),
}

pub fn Wiring.new() -> Wiring { Wiring {} }

// A radio has one port, which has the radio's name.
pub fn Wiring.add_radio(edit self, radio: Radio) {
  @radios[radio.name] = radio
  @crossings[radio.name] = []
}

// Joins two ports of one device.
pub fn Wiring.add_crossing(edit self, from: Str, to: Str, through: Part) {
  @crossings.get_or_insert(from, []).push(Hop { to, through })
  @crossings.get_or_insert(to, []).push(Hop { to: from, through })
}

// Call this once the devices have been added.
pub fn Wiring.add_cable(edit self, from: Str, to: Str, cable: Part) {
  for (near, far) in [(from, to), (to, from)] {
    if not @crossings.has(near) { fail BadRack { reason: "there's no port {near}" } }
    if @cables.has(near) {
      fail BadRack { reason: "two cable ends are plugged into {near}" }
    }

    @cables[near] = Hop { to: far, through: cable }
  }
}

// Returns each path once, in the order of the radios.
pub fn Wiring.paths(self) -> List<Path> {
  var paths = List<Path>()
  for _, radio in @radios {
    paths.append(@paths_from(radio).filter(path => path.a.id < path.b.id))
  }

  paths.sorted_by(path => (path.a.id, path.b.id))
}

fn Wiring.paths_from(self, source: Radio) -> List<Path> {
  var paths = List<Path>(), reached = Set<Text>()

  // The ports that the signal is about to leave by, each with the parts that it has passed.
  var exits: List<(Text, List<Part>)> = [(source.name, [])]
  while exits.pop() is some((exit, passed)) {
    cable = @cables.get(exit) else continue  // A port with no cable is terminated.

    // Two copies of a signal would add or cancel by their phases, so the loss wouldn't be a sum.
    if not reached.add(cable.to) {
      fail BadRack { reason: "the signal from {source.name} reaches {cable.to} by two routes" }
    }

    parts = passed + [cable.through]
    if @radios.get(cable.to) is some(radio) { paths.push(Path { a: source, b: radio, parts }) }
    for hop in @crossings[cable.to] { exits.push((hop.to, parts + [hop.through])) }
  }

  paths
}
