// Checks a walk before it starts, and starts it.
part of bench

// Puts each radio in its first room. `step_walk` takes them on from there.
pub fn Bench.start_walk(edit self, asked: [WalkPart], now: MonotonicTime) -> Change {
  require asked.any(part => not part.legs.is_empty())
  spec hardware = old @rack.hardware

  // A walk that's refused moves no relay and starts nothing.
  claim if fails { identical(self, old self) }

  // Otherwise it starts now, in its first rooms, and has a safe setting whenever it reaches a room.
  claim if succeeds {
    @walks.size == (old @walks).size + 1
      and @walks.last() is some(walk)
      and walk.radios == asked.map(part => Text(part.radio))
      and walk.started == now
      and walk.at == 0
      and walk.held == 0
      and walk.disturbed.is_empty()
      and walk.trip.follows(hardware.value, asked)
      and (any parts: List<List<Target>> {
        walk.trip.asks_for(0, parts) and (old self).is_met(@rack, parts, result)
      })
      and every at: Seconds {
        if walk.trip.reaches_a_room(at) { (old self).can_serve_at(walk.trip.value, at) }
      }
  }

  // Its radios are then on that walk, and every other radio is on the one that it was on.
  claim if succeeds {
    every radio: Text {
      if asked.any(part => part.radio == radio) {
        identical(@walk_of(radio), @walks.last())
      } else {
        identical(@walk_of(radio), (old self).walk_of(radio))
      }
    }
  }

  // A walk through known rooms is only refused if another is in its way, or there's a conflict or
  // an overload as a radio reaches a room.
  claim if Trip.new(hardware.value, asked) returns trip {
    if fails reason {
      match reason {
        :busy(other) => any walk in old @walks {
          walk.radios[0] == other and (old self).is_in_the_way(walk, asked, trip)
        }
        else => any at: Seconds {
          trip.reaches_a_room(at) and (old self).would_refuse(trip, at, reason)
        }
      }
    }
  }

  trip = Trip.new(@rack.hardware.value, asked)
  if @walk_in_the_way(asked, trip) is some(other) { fail Refusal.busy(other) }
  @rehearse(trip)

  made = @apply(trip.parts_at(0))
  radios = asked.map(part => Text(part.radio))
  @walks.push(Walk { radios, paths: trip.paths(), trip: Frozen.of(trip), started: now })
  made
}

// Two walks never share a relay, so neither can come to need one that the other is using.
fn Bench.walk_in_the_way(self, asked: [WalkPart], trip: Trip) -> Text? {
  claim match result {
    some(other) => any walk in @walks {
      walk.radios[0] == other and @is_in_the_way(walk, asked, trip)
    }
    none => every walk in @walks { not @is_in_the_way(walk, asked, trip) }
  }

  paths = trip.paths()
  relays = @relays_on(paths)
  for walk in @walks {
    shares_radio = asked.any(part => walk.radios.has(part.radio))
    shares_path = walk.paths.any(index => paths.has(index))
    if shares_radio or shares_path or @relays_on(walk.paths).has_any(relays) {
      return walk.radios[0]
    }
  }

  none
}

// Plans for each time that a radio reaches a room, from the plan before, so that a walk into a
// conflict or an overload is refused before it starts.
fn Bench.rehearse(self, trip: Trip) {
  claim if succeeds {
    every at: Seconds {
      if trip.reaches_a_room(at) { @can_serve_at(trip, at) }
    }
  }

  claim if fails reason {
    any at: Seconds { trip.reaches_a_room(at) and @would_refuse(trip, at, reason) }
  }

  hardware = @rack.hardware
  times = trip.room_times()
  var inserted = copy @rack.inserted
  for index, at in times {
    invariant every id: Int {
      is_on(hardware.paths, trip.all_paths(), id) or inserted.has(id) == @rack.inserted.has(id)
    }

    invariant every done in times[..index] { @can_serve_at(trip, done) }

    parts = trip.parts_at(at)
    chosen = @plan(inserted, parts).chosen
    proof same_relays(hardware.paths, all_of(parts))
    prove serves(@rack, all_of(parts), chosen)
    @refuse_conflict(inserted, parts, chosen)
    if power.first_overloaded(hardware.value, @rack.powers, chosen) is some(radio) {
      fail Refusal.overload(radio.name)
    }

    inserted = chosen
  }
}

proof fn same_relays(paths: [Path], targets: [Target]) {
  claim every id: Int {
    is_asked_for(paths, targets, id) == is_on(paths, paths_of(targets), id)
  }
}

fn Bench.relays_on(self, paths: [Int]) -> Set<Int> {
  claim every id: Int { result.has(id) == is_on(@rack.hardware.paths, paths, id) }

  Set.of(paths.flat_map(index => @rack.hardware.paths[index].relays()).map(relay => relay.id))
}
