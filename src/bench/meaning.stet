// What the bench's claims mean. None of this runs.
part of bench

// Whether two lists of paths have a path or a relay in common.
spec fn overlap(paths: [Path], some_paths: [Int], others: [Int]) -> Bool {
  some_paths.any(index => others.has(index))
    or any id: Int { is_on(paths, some_paths, id) and is_on(paths, others, id) }
}

spec fn is_on(paths: [Path], indexes: [Int], id: Int) -> Bool {
  any index in indexes { 0 <= index < paths.size and has_relay(paths[index], id) }
}

spec fn are_apart(paths: [Path], one: Walk, other: Walk) -> Bool {
  not one.radios.any(radio => other.radios.has(radio))
    and not overlap(paths, one.paths, other.paths)
}

spec fn Walk.is_left_alone(self, before: Rack, after: Rack) -> Bool {
  every index in @paths {
    not changes(before.hardware.paths, index, before.inserted, after.inserted)
  }
}

// Whether moving the relays to `plan` would get in the way of this walk.
spec fn Bench.disturbs(self, walk: Walk, targets: [Target], plan: Set<Int>) -> Bool {
  any index in walk.paths {
    touches(@rack.hardware.paths, targets, @rack.inserted, plan, index)
  }
}

// Whether this path ends over 1.00 dB further off in `plan` than its part alone would bring it.
spec fn Bench.drags(self, parts: [List<Target>], plan: Set<Int>, index: Int) -> Bool {
  is_conflict(@planner.value, @rack.hardware.paths, @rack.inserted, parts, plan, index)
}

spec fn Bench.is_fair(self, parts: [List<Target>], plan: Set<Int>) -> Bool {
  every index: Int { not @drags(parts, plan, index) }
}

// A plan has to be carried out if it's safe, has no conflict, and disturbs no walk but that of
// `walker`.
spec fn Bench.allows(self, parts: [List<Target>], plan: Set<Int>, walker: Str?) -> Bool {
  is_safe(@rack.hardware.value, @rack.powers, plan)
    and @is_fair(parts, plan)
    and every walk in @walks {
      walk.is_stepping(walker) or not @disturbs(walk, all_of(parts), plan)
    }
}

// Whether a LOSS or a PLACE with these parts has to be carried out.
spec fn Bench.accepts(self, parts: [List<Target>]) -> Bool {
  have_distinct_paths(all_of(parts)) and @allows(parts, @plan(@rack.inserted, parts).chosen, none)
}

// Whether the setting meets the targets, and differs from the rack's only on their paths.
spec fn serves(rack: Rack, targets: [Target], setting: Set<Int>) -> Bool {
  meets(rack.hardware.paths, targets, setting)
    and moves_only_asked(rack.hardware.paths, targets, rack.inserted, setting)
}

// Whether the targets were met on the way from one rack to the other, and `made` says what
// happened.
pub spec fn is_done(before: Rack, after: Rack, targets: [Target], made: Change) -> Bool {
  paths = before.hardware.paths
  serves(before, targets, after.inserted)
    and identical(after.powers, before.powers)
    and moves_only_for_a_change(paths, targets, before.inserted, after.inserted)
    and spares_others(paths, targets, before.inserted, after.inserted)
    and are_effects(made.effects, paths, targets, before.inserted, after.inserted)
    and leads_to(before.inserted, made.switches, after.inserted)
    and has_no_detour(before.inserted, made.switches, after.inserted)
    and is_safe_throughout(before.hardware.value, before.powers, before.inserted, made.switches)
}

// The same for all the parts of a request, none of which is in conflict.
spec fn Bench.is_met(self, after: Rack, parts: [List<Target>], made: Change) -> Bool {
  is_done(@rack, after, all_of(parts), made)
    and @is_fair(parts, after.inserted)
    and every part in parts { is_near_its_best(@rack.hardware.paths, part, after.inserted) }
}

// Whether a setting that serves the targets is safe, or overloads this receiver.
spec fn can_be_served(rack: Rack, targets: [Target]) -> Bool {
  any setting: Set<Int> {
    serves(rack, targets, setting) and is_safe(rack.hardware.value, rack.powers, setting)
  }
}

spec fn would_overload(rack: Rack, targets: [Target], receiver: Str) -> Bool {
  any setting: Set<Int> {
    serves(rack, targets, setting)
      and overloads(rack.hardware.value, rack.powers, setting, receiver)
  }
}

// Whether the parts have this conflict or overload, if the relays start from some position.
spec fn Bench.could_refuse(self, parts: [List<Target>], reason: Refusal) -> Bool {
  match reason {
    :conflict(_, _) => parts.size > 1 and any start: Set<Int>, setting: Set<Int> {
      serves(@rack, all_of(parts), setting)
        and is_first_conflict(@planner.value, @rack.hardware.paths, start, parts, setting, reason)
    }
    :overload(receiver) => would_overload(@rack, all_of(parts), receiver)
    else => false
  }
}

// The same for what the trip asks for at this time.
spec fn Bench.would_refuse(self, trip: Trip, at: Seconds, reason: Refusal) -> Bool {
  any parts: List<List<Target>> { trip.asks_for(at, parts) and @could_refuse(parts, reason) }
}

spec fn Bench.can_serve_at(self, trip: Trip, at: Seconds) -> Bool {
  any parts: List<List<Target>> {
    trip.asks_for(at, parts) and can_be_served(@rack, all_of(parts))
  }
}

spec fn Bench.is_in_the_way(self, walk: Walk, asked: [WalkPart], trip: Trip) -> Bool {
  asked.any(part => walk.radios.has(part.radio))
    or overlap(@rack.hardware.paths, walk.paths, trip.all_paths())
}

// Whether `listed` is the walk's list after a step from one rack to the other. It gains each other
// path that the step changed, with its loss before the step, unless an earlier step listed it.
pub spec fn Walk.notes_step(self, before: Rack, after: Rack, listed: Disturbed) -> Bool {
  paths = before.hardware.paths
  every index, path in paths {
    earlier = @disturbed.get(index)
    has_changed = changes(paths, index, before.inserted, after.inserted)
    if earlier is none and has_changed and not @paths.has(index) {
      listed.get(index)?.units == path_total(path, before.inserted)
    } else {
      listed.get(index) == earlier
    }
  }
}
