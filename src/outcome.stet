// What WAIT says of a walk that has ended.
import ./change { Disturbed }
import ./refusal { Refusal }

// `failed` means that a step hit a bug.
pub type Ending = arrived | stopped | refused(Refusal) | failed

// How the walk ended, how many of its steps were held, and the other paths that its steps changed.
pub data Outcome { ending: Ending, held: Int, disturbed: Frozen<Disturbed> }

pub fn Ending.words(self) -> Text {
  match self {
    :arrived => "arrived"
    :stopped => "stopped"
    :refused(reason) => reason.words()
    :failed => "failed"
  }
}

// The last line of the reply to a WAIT.
pub fn Ending.last_line(self) -> Text {
  claim if self is :arrived { result == "OK\n" } else { result.starts_with("ERR ") }

  if self is :arrived { "OK\n" } else { "ERR {@words()}\n" }
}
