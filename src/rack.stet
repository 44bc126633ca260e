// The positions of the rack's relays, and its radios' powers. Only this module can change them.
import ./layout { Layout }
import ./power { is_safe, overloads }
import ./refusal { Refusal }
import ./switching { Switch, has_no_detour, leads_to }
import ./units { Power }

pub type Rack {
  pub readonly hardware: Frozen<Layout>,
  pub readonly powers: List<Power>,
  pub readonly inserted: Set<Int>,
}
  // No receiver is overloaded.
  claim is_safe(@hardware.value, @powers, @inserted)

// A rack starts with every relay in, which is the most loss that it has, and with the powers in its
// file.
pub fn Rack.new(take hardware: Layout) -> Rack {
  claim if succeeds {
    identical(result.hardware.value, old hardware)
      and result.powers == result.hardware.radios.map(radio => radio.starting_power)
      and every relay in result.hardware.relays { result.inserted.has(relay.id) }
  }

  powers = hardware.radios.map(radio => radio.starting_power)
  inserted = Set.of(hardware.relays.map(relay => relay.id))
  if power.first_overloaded(hardware, powers, inserted) is some(radio) {
    fail Refusal.overload(radio.name)
  }

  Rack { hardware: Frozen.of(hardware), powers, inserted }
}

// No receiver is overloaded after any one of the switches.
pub spec fn is_safe_throughout(
  hardware: Layout,
  powers: [Power],
  start: Set<Int>,
  switches: [Switch],
) -> Bool {
  every done in 0..=switches.size {
    every moment: Set<Int> {
      if leads_to(start, switches[..done], moment) { is_safe(hardware, powers, moment) }
    }
  }
}

// Moves the relays until just those in `target` are in, and returns the switches in order.
pub fn Rack.move_to(edit self, target: Set<Int>) -> List<Switch> {
  // It's refused only if it would end in an overload, and then nothing moves.
  claim succeeds == is_safe(@hardware.value, @powers, target)
  claim if fails { identical(self, old self) }
  claim if fails reason {
    reason is :overload(name) and overloads(@hardware.value, @powers, target, name)
  }

  claim if succeeds {
    identical(@inserted, target) and leads_to(old @inserted, result, target)
  }

  claim if succeeds { has_no_detour(old @inserted, result, target) }
  claim if succeeds {
    is_safe_throughout(@hardware.value, @powers, old @inserted, result)
  }

  if power.first_overloaded(@hardware.value, @powers, target) is some(radio) {
    fail Refusal.overload(radio.name)
  }

  switches = switching.order(@inserted, target)
  prove every moment: Set<Int> {
    if moment.has_all(@inserted) or moment.has_all(target) {
      is_safe(@hardware.value, @powers, moment)
    }
  } by {
    if moment.has_all(@inserted) {
      power.more_relays_are_safe(@hardware.value, @powers, @inserted, moment)
    }

    if moment.has_all(target) {
      power.more_relays_are_safe(@hardware.value, @powers, target, moment)
    }
  }

  @inserted = target
  switches
}

// Sets the power at which a radio sends. It's refused if that would overload a receiver.
pub fn Rack.set_power(edit self, name: Str, transmit: Power) {
  var powers = copy @powers
  powers[@hardware.radio(name).id] = transmit
  if power.first_overloaded(@hardware.value, powers, @inserted) is some(receiver) {
    fail Refusal.overload(receiver.name)
  }

  @powers = powers
}
