// The reasons for refusing a request.

pub type Refusal =
  | unknown_command
  | usage(form: Text)
  | unknown_radio(name: Text)
  | unknown_room(name: Text)
  | no_path(from: Text, to: Text)
  | twice(a: Text, b: Text)
  | conflict(a: Text, b: Text)
  | overload(receiver: Text)
  | busy(walker: Text)
  | not_walking(radio: Text)
  | too_costly

// What follows `ERR` in the reply.
pub fn Refusal.words(self) -> Text {
  match self {
    :unknown_command => "unknown_command"
    :usage(form) => "usage {form}"
    :unknown_radio(name) => "unknown_radio {name}"
    :unknown_room(name) => "unknown_room {name}"
    :no_path(from, to) => "no_path {from} {to}"
    :twice(a, b) => "twice {a} {b}"
    :conflict(a, b) => "conflict {a} {b}"
    :overload(receiver) => "overload {receiver}"
    :busy(walker) => "busy {walker}"
    :not_walking(radio) => "not_walking {radio}"
    :too_costly => "too_costly"
  }
}
