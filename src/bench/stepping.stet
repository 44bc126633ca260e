// Takes the steps of the walks that are under way, and ends them.
part of bench

// Returns the position in `walks` of the walk that this radio is on.
fn Bench.find_walk(self, radio: Str) -> Int? { @walks.find_where(walk => walk.radios.has(radio)) }

pub fn Bench.is_walking(self, radio: Str) -> Bool { @find_walk(radio) is not none }

pub fn Bench.walk_of(self, radio: Str) -> read Walk? {
  claim (result is not none) == @is_walking(radio)
  claim every walk in @walks {
    if walk.radios.has(radio) { result is some(found) and identical(found, walk) }
  }

  @walks[try @find_walk(radio)]
}

// Whether the radio's walk has got to the end of its longest route.
pub spec fn Bench.has_arrived(self, radio: Str) -> Bool {
  any walk in @walks { walk.radios.has(radio) and walk.at == walk.trip.length() }
}

// All the radios of this one's walk stay where they have got to.
pub fn Bench.end_walk(edit self, radio: Str) {
  claim identical(@rack, old @rack)
  claim identical(@walks, (old @walks).filter(walk => not walk.radios.has(radio)))

  @walks.retain(walk => not walk.radios.has(radio))
}

pub data NextStep { radio: Text, due: MonotonicTime }

// Steps are timed from the start of their walk, so a late one doesn't delay the rest.
fn Walk.due(self) -> MonotonicTime {
  claim result == @started + 100ms * (@at.units + 1)

  @started + route.step_time * (@at.units + 1)
}

pub fn Bench.next_step(self) -> NextStep? {
  claim (result is none) == @walks.is_empty()
  claim if result is some(step) {
    (any walk in @walks { walk.radios[0] == step.radio and walk.due() == step.due })
      and every walk in @walks { step.due <= walk.due() }
  }

  @walks.map(walk => NextStep { radio: walk.radios[0], due: walk.due() }).min_by(step => step.due)
}

// A step that's held moves no relay, and its walk goes on.
pub type Step = taken(Change) | held(Refusal)

pub data Progress { at: Seconds, step: Step, has_arrived: Bool }

// Takes or holds a walk's next step. If that's refused or is the last, the caller has to end the
// walk.
pub fn Bench.step_walk(edit self, radio: Str) -> Progress {
  claim if fails { identical(self, old self) }
  claim if succeeds and result.step is :held(_) { identical(@rack, old @rack) }

  // No other walk can hold it up. It's only refused if what it asks for next is a conflict or an
  // overload.
  claim if fails reason {
    any walk in old @walks {
      walk.radios.has(radio) and any at: Seconds {
        at.units == walk.at.units + 1 and (old self).would_refuse(walk.trip.value, at, reason)
      }
    }
  }

  // A walk never gives up between rooms.
  claim if fails {
    any walk in old @walks {
      walk.radios.has(radio) and any at: Seconds {
        at.units == walk.at.units + 1 and walk.trip.reaches_a_room(at)
      }
    }
  }

  // Otherwise the walk is one step further on. It has the losses that all its routes ask for there,
  // unless it's between rooms and they're a conflict or an overload. Then that step is counted.
  claim if succeeds {
    @walks.size == (old @walks).size and every index, walk in old @walks {
      if walk.radios.has(radio) {
        next = @walks[index]
        result.at.units == walk.at.units + 1
          and identical(next, Walk {
            ..walk,
            at: result.at,
            held: next.held,
            disturbed: next.disturbed,
          })
          and result.has_arrived == (result.at == walk.trip.length())
          and match result.step {
            :taken(made) => next.held == walk.held and any parts: List<List<Target>> {
              walk.trip.asks_for(result.at, parts) and (old self).is_met(@rack, parts, made)
            }
            :held(reason) => next.held == walk.held + 1
              and not walk.trip.reaches_a_room(result.at)
              and (old self).would_refuse(walk.trip.value, result.at, reason)
          }
      } else {
        identical(@walks[index], walk) and walk.is_left_alone(old @rack, @rack)
      }
    }
  }

  // The paths that it lists as shared are those that changed and aren't the walk's.
  spec own_paths = (old self).walk_of(radio)?.paths else []
  claim if succeeds and result.step is :taken(made) {
    every other, path in @rack.hardware.paths {
      is_disturbed = not own_paths.has(other)
        and changes(@rack.hardware.paths, other, old @rack.inserted, @rack.inserted)
      match made.shared_was(other) {
        some(was) => is_disturbed and was.units == path_total(path, old @rack.inserted)
        none => not is_disturbed
      }
    }
  }

  // And the walk keeps a list of them.
  claim if succeeds {
    (old self).walk_of(radio) is some(walk)
      and @walk_of(radio) is some(next)
      and walk.notes_step(old @rack, @rack, next.disturbed.value)
  }

  index = @find_walk(radio) else panic("the radio is walking")
  trip = copy @walks[index].trip
  at = @walks[index].at + Seconds.units(1)
  parts = trip.parts_at(at)
  prove every other: Int {
    own_paths.has(other) == all_of(parts).any(target => target.path == other)
  }

  prove every walk in @walks {
    walk.is_stepping(radio)
      or not overlap(@rack.hardware.paths, walk.paths, paths_of(all_of(parts)))
  }

  step = Step.taken(@apply(parts, radio)) catch reason {
    if trip.room_times().has(at) { fail reason }
    @walks[index].held += 1
    Step.held(reason)
  }

  if step is :taken(made) {
    @walks[index].disturbed.edit_value(listed => change.note_disturbed(edit listed, made))
  }

  @walks[index].at = at
  Progress { at, step, has_arrived: at == trip.length() }
}
