// What WAIT says of a walk that has ended.
import ./change { Disturbed }
import ./refusal { Refusal }

// `failed` means that a step hit a bug.
pub type Ending = arrived | stopped | refused(Refusal) | failed

// How the walk ended, how many of its steps were held, and the other paths that its steps changed.
pub data Outcome { ending: Ending, held: Int, disturbed: Frozen<Disturbed> }
