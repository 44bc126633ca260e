// The positions of the rack's relays. Only this module can move one.
import ./layout { Layout }
import ./power { is_safe }
import ./refusal { Refusal }

pub type Rack { pub readonly hardware: Frozen<Layout>, pub readonly inserted: Set<Int> }
  // No receiver is overloaded.
  claim is_safe(@hardware.value, @inserted)

// A rack starts with every relay in, which is the most loss that it has.
pub fn Rack.new(take hardware: Layout) -> Rack {
  inserted = Set.of(hardware.relays.map(relay => relay.id))
  if power.first_overloaded(hardware, inserted) is some(radio) { fail Refusal.overload(radio.name) }
  Rack { hardware: Frozen.of(hardware), inserted }
}
