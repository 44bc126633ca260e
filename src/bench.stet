// The rack as scripts use it. Nothing here waits or reads the clock.
import ./change { Change }
import ./layout { Target }
import ./planner { Planner }
import ./rack { Rack }
import ./units { Loss }

pub type Bench { pub readonly rack: Rack, planner: Frozen<Planner> }

pub fn Bench.new(take rack: Rack) -> Bench {
  Bench { planner: Frozen.of(Planner.new(rack.hardware.value)), rack }
}

pub fn Bench.set_loss(edit self, from: Str, to: Str, wanted: Loss) -> Change {
  @apply([Target { path: @rack.hardware.path_between(from, to), wanted }])
}

pub fn Bench.place(edit self, radio: Str, room: Str) -> Change {
  @apply(@rack.hardware.targets_in(radio, room))
}

// Every relay that moves is moved here.
fn Bench.apply(edit self, targets: [Target]) -> Change {
  claim if fails { identical(self, old self) }

  before = copy @rack.inserted
  chosen = @planner.choose(@rack.hardware.value, before, targets)
  switches = @rack.move_to(chosen)
  Change {
    switches,
    effects: change.effects(@rack.hardware.paths, before, @rack.inserted, targets),
  }
}
