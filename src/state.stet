// The state that all connections share. A change runs on a draft, so if it's refused or panics, the
// state stays as it was and the other connections carry on.
import shared_state { SharedState }
import ./bench { Bench }
import ./protocol { Action }
import ./rack { Rack }
import ./report

pub shared port Shared = SharedState<State>

pub type State { pub readonly bench: Bench }

pub fn new(take rack: Rack) -> SharedState<State> {
  shared_state.new(State { bench: Bench.new(rack) })
}

// Returns the lines of the reply that come before its OK.
pub fn State.act(edit self, action: Action) -> Text {
  made = match action {
    :loss(from, to, wanted) => @bench.set_loss(from, to, wanted)
    :place(radio, room) => @bench.place(radio, room)
  }

  report.change_lines(@bench.rack.hardware.value, made)
}
