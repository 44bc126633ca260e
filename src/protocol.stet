// The requests that a script can send.
import ./refusal { Refusal }
import ./route { Leg, LegTime, Seconds }
import ./units { Db, Loss, Name }

table Command | form: Str {
  radios      | "RADIOS"
  relays      | "RELAYS"
  paths       | "PATHS"
  rooms       | "ROOMS"
  parts       | "PARTS radio radio"
  loss        | "LOSS radio radio dB"
  place       | "PLACE radio room"
  walk        | "WALK radio room seconds room [seconds room]..."
  stop        | "STOP radio"
  wait        | "WAIT radio"
  watch       | "WATCH"
}

// A request that changes nothing.
pub type Query = radios | relays | paths | rooms | parts(from: Name, to: Name)

// A request that moves relays.
pub type Action =
  | loss(from: Name, to: Name, wanted: Loss)
  | place(radio: Name, room: Name)
  | walk(radio: Name, first_room: Name, legs: List<Leg>)

pub type Request = query(Query) | action(Action) | stop(radio: Name) | wait(radio: Name) | watch

// Returns none for a blank line or a comment.
pub fn parse(line: [u8]) -> Request? {
  text = line.cut('#').0.utf8() else fail Refusal.unknown_command
  words = text.words().list()
  command = Command.from_name((try words.first()).lower_ascii()) else fail Refusal.unknown_command
  request = parse_arguments(command, words[1..]) else fail Refusal.usage(command.form)
  request
}

fn parse_arguments(command: Command, words: [Str]) -> Request? {
  match (command, words) {
    (:radios, []) => :query(:radios)
    (:relays, []) => :query(:relays)
    (:paths, []) => :query(:paths)
    (:rooms, []) => :query(:rooms)
    (:parts, [from, to]) => :query(:parts(try Name.of(from), try Name.of(to)))
    (:loss, [from, to, wanted]) => {
      :action(:loss(try Name.of(from), try Name.of(to), try Loss.of(try Db.read(wanted))))
    }
    (:place, [radio, room]) => :action(:place(try Name.of(radio), try Name.of(room)))
    (:walk, [radio, room, _, _, ..]) => {
      :action(:walk(try Name.of(radio), try Name.of(room), try parse_legs(words[2..])))
    }
    (:stop, [radio]) => :stop(try Name.of(radio))
    (:wait, [radio]) => :wait(try Name.of(radio))
    (:watch, []) => :watch
    else => none
  }
}

fn parse_legs(words: [Str]) -> List<Leg>? {
  var legs = List<Leg>()
  for pair in words.chunks(2) {
    [time, room] = pair else return none
    legs.push(Leg { time: try LegTime.of(try Seconds.read(time)), room: try Name.of(room) })
  }

  legs
}
