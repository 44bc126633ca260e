// The requests that a script can send.
import ./joining { LossPart, PlacePart }
import ./refusal { Refusal }
import ./route { Leg, LegTime, Seconds }
import ./trip { WalkPart }
import ./units { Db, Loss, Name, Power }

table Command | form: Str {
  radios      | "RADIOS"
  relays      | "RELAYS"
  paths       | "PATHS"
  rooms       | "ROOMS"
  parts       | "PARTS radio radio"
  loss        | "LOSS radio radio dB"
  place       | "PLACE radio room"
  walk        | "WALK radio room seconds room [seconds room]..."
  power       | "POWER radio dBm"
  stop        | "STOP radio"
  wait        | "WAIT radio"
  watch       | "WATCH"
}

// A request that changes nothing.
pub type Query = radios | relays | paths | rooms | parts(from: Name, to: Name)

// A request that moves relays.
pub type Move = loss(List<LossPart>) | place(List<PlacePart>) | walk(List<WalkPart>)

// A request that changes the rack, which watchers are told of.
pub type Action = move(Move) | power(radio: Name, transmit: Power)

pub type Request = query(Query) | action(Action) | stop(radio: Name) | wait(radio: Name) | watch

// Returns none for a blank line or a comment.
pub fn parse(line: [u8]) -> Request? {
  text = line.cut('#').0.utf8() else fail Refusal.unknown_command
  words = text.words().list()
  command = Command.from_name((try words.first()).lower_ascii()) else fail Refusal.unknown_command
  request = parse_arguments(command, words[1..]) else fail Refusal.usage(command.form)
  request
}

fn parse_arguments(command: Command, words: [Str]) -> Request? {
  match (command, words) {
    (:radios, []) => :query(:radios)
    (:relays, []) => :query(:relays)
    (:paths, []) => :query(:paths)
    (:rooms, []) => :query(:rooms)
    (:parts, [from, to]) => :query(:parts(try Name.of(from), try Name.of(to)))
    (:loss, _) => :action(:move(:loss(try parse_parts(words, parse_loss))))
    (:place, _) => :action(:move(:place(try parse_parts(words, parse_place))))
    (:walk, _) => {
      parts = try parse_parts(words, parse_walk)
      if parts.all(part => part.legs.is_empty()) { return none }
      :action(:move(:walk(parts)))
    }
    (:power, [radio, transmit]) =>
      :action(:power(try Name.of(radio), try Power.of(try Db.read(transmit))))
    (:stop, [radio]) => :stop(try Name.of(radio))
    (:wait, [radio]) => :wait(try Name.of(radio))
    (:watch, []) => :watch
    else => none
  }
}

// Returns none if any part is empty or malformed.
fn parse_parts<T>(words: [Str], parse_part: fn([Str]) -> T?) -> List<T>? {
  var parts = List<T>()
  for part in words.split_where(word => word == "&") { parts.push(try parse_part(part)) }

  parts
}

fn parse_loss(words: [Str]) -> LossPart? {
  [from, to, wanted] = words else return none
  LossPart {
    from: try Name.of(from),
    to: try Name.of(to),
    wanted: try Loss.of(try Db.read(wanted)),
  }
}

fn parse_place(words: [Str]) -> PlacePart? {
  [radio, room] = words else return none
  PlacePart { radio: try Name.of(radio), room: try Name.of(room) }
}

fn parse_walk(words: [Str]) -> WalkPart? {
  [radio, room, ..] = words else return none
  WalkPart {
    radio: try Name.of(radio),
    first_room: try Name.of(room),
    legs: try parse_legs(words[2..]),
  }
}

fn parse_legs(words: [Str]) -> List<Leg>? {
  var legs = List<Leg>()
  for pair in words.chunks(2) {
    [time, room] = pair else return none
    legs.push(Leg { time: try LegTime.of(try Seconds.read(time)), room: try Name.of(room) })
  }

  legs
}
