// Takes each walk's steps when they're due. It runs apart from the connections, so a script that's
// slow to read, or has gone, doesn't hold a walk up.
import shared_state
import tasks
import ./bench { NextStep }
import ./state { Shared, walk_started }

const timer_moved_on = tasks.Notify.new()

pub fn run() {
  while tasks.yield_now() {
    timer_moved_on.wake_all()
    next = next_step()
    delay = if next is some(step) { step.due - Clock.monotonic() } else { forever }
    if next is some(step) and delay <= 0s {
      take_step(step)
    } else {
      _ = walk_started.wait_until(delay, () => next_step() != next)
    }
  }
}

// Requests run between the timer's steps, so unless they waited here, enough of them would leave
// the walks further and further behind.
pub fn wait_for_due_steps() {
  now = Clock.monotonic()
  _ = timer_moved_on.wait_until(forever, () => not (next_step() is some(step) and step.due <= now))
}

fn next_step() -> NextStep? { shared_state.read(Shared, state => state.bench.next_step()) }

// A bug in one step ends that walk, and not the server.
fn take_step(step: NextStep) {
  tasks.isolated(() => shared_state.change(Shared, (state, tx) => {
    // The walk may have been stopped while this task was starting.
    if state.bench.next_step() == step { state.step_walk(edit tx, step.radio) }
  })) catch why {
    Log.line("the walk of {step.radio} failed: {why}")
    shared_state.change(Shared, (state, tx) => state.end_walk(edit tx, step.radio, :failed))
  }
}
