// The requests that are over at once: LOSS, PLACE and POWER.
part of bench

pub fn Bench.set_loss(edit self, asked: [LossPart]) -> Change {
  spec hardware = old @rack.hardware
  claim if fails { identical(self, old self) }
  claim if joining.loss_targets(hardware.value, asked) returns parts {
    succeeds == (old self).accepts(parts) and (fails or (old self).is_met(@rack, parts, result))
  } else {
    fails
  }

  // If a path shares no attenuator, the planner needn't be taken on trust. No setting of the rack
  // is nearer than the one that it gets. It's only refused if it's a walk's, or that loss is an
  // overload.
  claim if asked is [part] and hardware.path_between(part.from, part.to) returns path {
    not is_unshared(hardware.paths, path)
      or ((fails
          or is_ideal(hardware.paths, path, part.wanted.units, old @rack.inserted, @rack.inserted))
        and every ideal: Set<Int> {
          not is_ideal(hardware.paths, path, part.wanted.units, old @rack.inserted, ideal)
            or succeeds
              == (is_safe(hardware.value, old @rack.powers, ideal)
                and not (old @walks).any(walk => walk.paths.has(path)))
        })
  }

  // If it shares just one, it ends within 1 dB, or else no setting of the rack is nearer.
  claim if asked is [part] and hardware.path_between(part.from, part.to) returns index {
    path = hardware.paths[index]
    fails
      or not shares_one(hardware.paths, index)
      or is_close_or_best(path, part.wanted.units, path_total(path, @rack.inserted))
  }

  parts = joining.loss_targets(@rack.hardware.value, asked)
  proof if parts is [[target]] and is_unshared(hardware.paths, target.path) {
    chosen = @plan(@rack.inserted, parts).chosen
    plan_is_ideal(hardware.value, @rack.powers, target, @rack.inserted, chosen)
  }

  @set_targets(parts)
}

pub fn Bench.place(edit self, asked: [PlacePart]) -> Change {
  spec hardware = old @rack.hardware
  claim if fails { identical(self, old self) }
  claim if joining.room_targets(hardware.value, asked) returns parts {
    succeeds == (old self).accepts(parts) and (fails or (old self).is_met(@rack, parts, result))
  } else {
    fails
  }

  @set_targets(joining.room_targets(@rack.hardware.value, asked))
}

// LOSS and PLACE differ only in how they name their targets.
fn Bench.set_targets(edit self, parts: [List<Target>]) -> Change {
  joining.refuse_repeats(@rack.hardware.paths, parts)
  @apply(parts)
}

// No walk is in the way of this, since a power changes no path's loss.
pub fn Bench.set_power(edit self, radio: Str, transmit: Power) {
  claim if fails { identical(self, old self) }
  claim if succeeds { is_power_set(old @rack, @rack, radio, transmit) }
  claim succeeds
    == any Rack.set_power(_, named, asked) returned _ { named == radio and asked == transmit }

  @rack.set_power(radio, transmit)
}

proof fn plan_is_ideal(
  hardware: Layout,
  powers: [Power],
  target: Target,
  before: Set<Int>,
  plan: Set<Int>,
) {
  require is_unshared(hardware.paths, target.path), is_nearest(hardware.paths, target, plan)
  require moves_only_asked(hardware.paths, [target], before, plan)
  claim is_ideal(hardware.paths, target.path, target.wanted.units, before, plan)
  claim every ideal: Set<Int> {
    if is_ideal(hardware.paths, target.path, target.wanted.units, before, ideal) {
      is_safe(hardware, powers, ideal) == is_safe(hardware, powers, plan)
    }
  } by {
    power.same_losses_are_as_safe(hardware, powers, ideal, plan)
  }

  sharing.nearest_is_best(hardware.paths, target, plan)
  prove every index, path in hardware.paths {
    if index != target.path { path_total(path, before) == path_total(path, plan) }
  } by {
    sharing.loss_is_kept(path, before, plan)
  }
}
