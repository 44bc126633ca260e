// The positions of the rack's relays, and its radios' powers. Only this module can change them.
import ./layout { Layout, Radio }
import ./power { is_safe, overloads }
import ./refusal { Refusal }
import ./switching { Switch, has_no_detour, leads_to }
import ./units { Power }

pub type Rack {
  pub readonly hardware: Frozen<Layout>,
  pub readonly powers: List<Power>,
  pub readonly inserted: Set<Int>,
}
  claim @powers.size == @hardware.radios.size

  // No receiver is overloaded.
  claim is_safe(@hardware.value, @powers, @inserted)

// A rack starts with every relay in, which is the most loss that it has, and with the powers in its
// file.
pub fn Rack.new(take hardware: Layout) -> Rack {
  claim if succeeds {
    identical(result.hardware.value, old hardware)
      and result.powers == result.hardware.radios.map(radio => radio.starting_power)
      and every relay in result.hardware.relays { result.inserted.has(relay.id) }
  }

  powers = hardware.radios.map(radio => radio.starting_power)
  inserted = Set.of(hardware.relays.map(relay => relay.id))
  if power.first_overloaded(hardware, powers, inserted) is some(radio) {
    fail Refusal.overload(radio.name)
  }

  Rack { hardware: Frozen.of(hardware), powers, inserted }
}

// No receiver is overloaded after any one of the switches.
pub spec fn is_safe_throughout(
  hardware: Layout,
  powers: [Power],
  start: Set<Int>,
  switches: [Switch],
) -> Bool {
  every done in 0..=switches.size {
    every moment: Set<Int> {
      if leads_to(start, switches[..done], moment) { is_safe(hardware, powers, moment) }
    }
  }
}

// Moves the relays until just those in `target` are in, and returns the switches in order.
pub fn Rack.move_to(edit self, target: Set<Int>) -> List<Switch> {
  // It's refused only if it would end in an overload, and then nothing moves.
  claim succeeds == is_safe(@hardware.value, @powers, target)
  claim if fails { identical(self, old self) }
  claim if fails reason {
    reason is :overload(name) and overloads(@hardware.value, @powers, target, name)
  }

  claim if succeeds {
    identical(@inserted, target) and leads_to(old @inserted, result, target)
  }

  claim if succeeds { has_no_detour(old @inserted, result, target) }
  claim if succeeds {
    is_safe_throughout(@hardware.value, @powers, old @inserted, result)
  }

  if power.first_overloaded(@hardware.value, @powers, target) is some(radio) {
    fail Refusal.overload(radio.name)
  }

  switches = switching.order(@inserted, target)
  prove every moment: Set<Int> {
    if moment.has_all(@inserted) or moment.has_all(target) {
      is_safe(@hardware.value, @powers, moment)
    }
  } by {
    if moment.has_all(@inserted) {
      power.more_relays_are_safe(@hardware.value, @powers, @inserted, moment)
    }

    if moment.has_all(target) {
      power.more_relays_are_safe(@hardware.value, @powers, target, moment)
    }
  }

  @inserted = target
  switches
}

// Whether the radio with this name now sends at `transmit`, and nothing else has changed.
pub spec fn is_power_set(before: Rack, after: Rack, name: Str, transmit: Power) -> Bool {
  identical(after.hardware, before.hardware)
    and identical(after.inserted, before.inserted)
    and before.hardware.radio(name) returns sender
    and every radio in before.hardware.radios {
      radio.sends_at(after.powers)
        == if radio == sender { transmit.units } else { radio.sends_at(before.powers) }
    }
}

// The powers as they would be if this radio sent at `transmit`.
pub spec fn Rack.powers_with(self, sender: Radio, transmit: Power) -> [Power] {
  range_list(0, @powers.size).map(id => if id == sender.id { transmit } else { @powers[id] })
}

// Sets the power at which a radio sends. It's refused if that would overload a receiver.
pub fn Rack.set_power(edit self, name: Str, transmit: Power) {
  claim if fails { identical(self, old self) }
  claim if succeeds { is_power_set(old self, self, name, transmit) }

  // It's refused only for an unknown radio or a real overload, and never for turning a radio down.
  claim if @hardware.radio(name) returns radio {
    asked = (old self).powers_with(radio, transmit)
    succeeds == is_safe(@hardware.value, asked, @inserted)
      and (succeeds or transmit.units > radio.sends_at(old @powers))
      and if fails reason {
        reason is :overload(receiver) and overloads(@hardware.value, asked, @inserted, receiver)
      }
  }

  sender = @hardware.radio(name)
  var powers = copy @powers
  powers[sender.id] = transmit
  prove powers == @powers_with(sender, transmit)
  proof if transmit <= @powers[sender.id] {
    power.less_power_is_safe(@hardware.value, @powers, powers, @inserted)
  }

  if power.first_overloaded(@hardware.value, powers, @inserted) is some(receiver) {
    fail Refusal.overload(receiver.name)
  }

  @powers = powers
}
