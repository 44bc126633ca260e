// The requests that a script can send, and the reasons for refusing one.

pub type Request = radios

pub type Refusal = unknown_command | usage(Text)

// The line that ends the reply.
pub fn Refusal.line(self) -> Text {
  match self {
    :unknown_command => "ERR unknown_command\n"
    :usage(form) => "ERR usage {form}\n"
  }
}

// Returns none for a blank line or a comment.
pub fn parse(line: [u8]) -> Request? {
  text = line.utf8() else fail Refusal.unknown_command
  words = text.cut('#').0.words().list()
  command = try words.first()
  arguments = words[1..]
  match command.upper_ascii() {
    "RADIOS" => if arguments.is_empty() { Request.radios } else { fail Refusal.usage("RADIOS") }
    else => fail Refusal.unknown_command
  }
}
