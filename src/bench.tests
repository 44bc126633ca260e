import ./samples
import ./units

const start = MonotonicTime.distant_past()

fn new_house() -> Bench { Bench.new(Rack.new(samples.house())) }

fn Bench.walk(edit self, radio: units.Name, from: units.Name, to: units.Name) {
  legs: List<route.Leg> = [route.Leg { time: 1, room: to }]
  _ = @start_walk([WalkPart { radio, first_room: from, legs }], start)
}

test "a walk takes a step every tenth of a second, and ends in its last room" {
  var house = new_house()
  house.walk("phone", "lounge", "bedroom")
  for step in 1..=10 {
    expect house.next_step() == NextStep { radio: "phone", due: start + 100ms * step }
    progress = house.step_walk("phone")
    expect progress.at.units == step and progress.has_arrived == (step == 10)
    if step == 10 {
      expect progress.step is :taken(made) and made.effects.filter_map(it => it.wanted) == [81, 47]
    }
  }

  house.end_walk("phone")
  expect house.next_step() is none
}

test "a walk into an overload is refused before it starts" {
  var house = new_house()
  expect house.walk("phone", "hall", "cupboard") fails Refusal.overload("router")
  expect house.rack.inserted == new_house().rack.inserted and not house.is_walking("phone")
}

test "while a radio walks, only requests that leave its paths alone are allowed" {
  var house = new_house()
  house.walk("phone", "lounge", "bedroom")
  busy = Refusal.busy("phone")
  expect house.set_loss([LossPart { from: "router", to: "phone", wanted: 48 }]) fails busy
  expect house.place([PlacePart { radio: "phone", room: "hall" }]) fails busy
  expect house.walk("phone", "hall", "lounge") fails busy
  expect house.walk("laptop", "hall", "garden") fails busy  // They share the trunk.

  // The trunk would have to move for the first of these.
  expect house.set_loss([LossPart { from: "router", to: "laptop", wanted: 40.5 }]) fails busy
  _ = house.set_loss([LossPart { from: "router", to: "laptop", wanted: 70 }])

  house.end_walk("phone")
  house.walk("laptop", "hall", "garden")
}

test "two radios can't walk at once if only a cable joins them" {
  pair = samples.decode("""
    \{"radios": [\{"name": "a", "transmit_dbm": 0, "max_input_dbm": 0},
                \{"name": "b", "transmit_dbm": 0, "max_input_dbm": 0}],
     "cables": [\{"from": "a", "to": "b", "loss_db": 50}],
     "rooms": [\{"name": "hall", "loss_db": \{"a": 40, "b": 60}}]}
    """)
  var house = Bench.new(Rack.new(samples.layout_of(pair)))
  house.walk("a", "hall", "hall")
  expect house.walk(each("a", "b"), "hall", "hall") fails Refusal.busy("a")
}
