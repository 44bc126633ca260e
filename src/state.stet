// The state that all connections share. A change runs on a draft, so if it's refused or panics, the
// state stays as it was and the other connections carry on.
import shared_state { SharedState, Tx }
import tasks
import ./bench { Bench }
import ./protocol { Action }
import ./rack { Rack }
import ./refusal { Refusal }
import ./report

pub const walk_started = tasks.Notify.new()

pub shared port Shared = SharedState<State>

pub type State { pub readonly bench: Bench }

pub fn new(take rack: Rack) -> SharedState<State> {
  shared_state.new(State { bench: Bench.new(rack) })
}

// Returns the lines of the reply that come before its OK.
pub fn State.act(edit self, edit tx: Tx, action: Action, now: MonotonicTime) -> Text {
  made = match action {
    :loss(from, to, wanted) => @bench.set_loss(from, to, wanted)
    :place(radio, room) => @bench.place(radio, room)
    :walk(radio, room, legs) => {
      tx.wake_all(walk_started)
      @bench.start_walk(radio, room, legs, now)
    }
    :stop(radio) => {
      _ = @bench.rack.hardware.radio(radio)
      if not @bench.is_walking(radio) { fail Refusal.not_walking(radio) }
      @end_walk(radio)
      return ""
    }
  }

  report.change_lines(@bench.rack.hardware.value, made)
}

pub fn State.step_walk(edit self, radio: Str) {
  progress = @bench.step_walk(radio) catch _ { return @end_walk(radio) }
  if progress.has_arrived { @end_walk(radio) }
}

pub fn State.end_walk(edit self, radio: Str) { @bench.end_walk(radio) }
