// The order in which relays switch, since a rack can only click one at a time.

pub data Switch { relay: Int, goes_in: Bool }

// Whether a relay is in after these switches, if those in `start` were in before them.
pub spec fn is_in_after(start: Set<Int>, switches: [Switch], relay: Int) -> Bool {
  last = switches.last() else return start.has(relay)
  if last.relay == relay { return last.goes_in }
  is_in_after(start, switches[..switches.size - 1], relay)
}

pub spec fn leads_to(start: Set<Int>, switches: [Switch], end: Set<Int>) -> Bool {
  every relay: Int { end.has(relay) == is_in_after(start, switches, relay) }
}

// Each switch takes a relay from where it was to where it ends up, so none goes there and back.
pub spec fn has_no_detour(start: Set<Int>, switches: [Switch], end: Set<Int>) -> Bool {
  every switch in switches {
    start.has(switch.relay) != switch.goes_in and end.has(switch.relay) == switch.goes_in
  }
}

pub spec fn leaves_in(start: Set<Int>, switches: [Switch], kept: Set<Int>) -> Bool {
  every relay in kept { is_in_after(start, switches, relay) }
}

// Every relay goes in before any comes out. So at each moment, the rack has at least all of its old
// loss or all of its new loss. It's not enough to do this for each attenuator in turn, since two of
// them can be on one path.
pub fn order(start: Set<Int>, end: Set<Int>) -> List<Switch> {
  claim leads_to(start, result, end) and has_no_detour(start, result, end)
  claim every done in 0..=result.size {
    leaves_in(start, result[..done], start) or leaves_in(start, result[..done], end)
  }

  var switches = List<Switch>()
  going_in = end.keys().filter(relay => not start.has(relay)).sorted()
  for at, relay in going_in {
    invariant every other: Int {
      is_in_after(start, switches, other) == (start.has(other) or going_in[..at].has(other))
    }

    invariant every done in 0..=switches.size { leaves_in(start, switches[..done], start) }

    switches.push(Switch { relay, goes_in: true })
  }

  going_out = start.keys().filter(relay => not end.has(relay)).sorted()
  for at, relay in going_out {
    invariant every other: Int {
      is_in_after(start, switches, other)
        == (end.has(other) or (start.has(other) and not going_out[..at].has(other)))
    }

    invariant every done in 0..=switches.size {
      leaves_in(start, switches[..done], start) or leaves_in(start, switches[..done], end)
    }

    switches.push(Switch { relay, goes_in: false })
  }

  switches
}

test "only the relays that differ switch, and those that go in are first" {
  expect order(Set.of([3, 1, 0]), Set.of([4, 2, 1])).map(it => (it.relay, it.goes_in))
    == [(2, true), (4, true), (0, false), (3, false)]
}
