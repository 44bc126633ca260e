// The positions of the rack's relays.
import ./layout { Layout }

pub type Rack { pub readonly hardware: Frozen<Layout>, pub readonly inserted: Set<Int> }

// A rack starts with every relay in, which is the most loss that it has.
pub fn Rack.new(take hardware: Layout) -> Rack {
  inserted = Set.of(hardware.relays.map(relay => relay.id))
  Rack { hardware: Frozen.of(hardware), inserted }
}
