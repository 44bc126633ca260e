// Racks for the tests.
import json
import ./layout { Layout }
import ./rack_file { RackFile }

pub const house_json: Str = embed "../racks/house.json"

// A fine shared attenuator in front of two coarse ones. Both paths start at 94 dB.
pub const fork_json = """
  \{"radios": [\{"name": "ap", "transmit_dbm": 10, "max_input_dbm": -10},
              \{"name": "p", "transmit_dbm": 10, "max_input_dbm": -10},
              \{"name": "q", "transmit_dbm": 10, "max_input_dbm": -10}],
   "splitters": [\{"name": "split", "leg_loss_db": [3, 3]}],
   "attenuators": [\{"name": "fine", "insertion_loss_db": 0, "steps_db": [1, 2, 4, 8, 16]},
                   \{"name": "to-p", "insertion_loss_db": 0, "steps_db": [30, 30]},
                   \{"name": "to-q", "insertion_loss_db": 0, "steps_db": [30, 30]}],
   "cables": [\{"from": "ap", "to": "fine.a", "loss_db": 0},
              \{"from": "fine.b", "to": "split.common", "loss_db": 0},
              \{"from": "split.1", "to": "to-p.a", "loss_db": 0},
              \{"from": "to-p.b", "to": "p", "loss_db": 0},
              \{"from": "split.2", "to": "to-q.a", "loss_db": 0},
              \{"from": "to-q.b", "to": "q", "loss_db": 0}],
   "rooms": [\{"name": "near", "loss_db": \{"ap": 40}}, \{"name": "far", "loss_db": \{"ap": 90}}]}
  """

// The same with three legs, and two more rooms.
pub const three_way_json = """
  \{"radios": [\{"name": "ap", "transmit_dbm": 10, "max_input_dbm": -10},
              \{"name": "p", "transmit_dbm": 10, "max_input_dbm": -10},
              \{"name": "q", "transmit_dbm": 10, "max_input_dbm": -10},
              \{"name": "r", "transmit_dbm": 10, "max_input_dbm": -10}],
   "splitters": [\{"name": "split", "leg_loss_db": [3, 3, 3]}],
   "attenuators": [\{"name": "fine", "insertion_loss_db": 0, "steps_db": [1, 2, 4, 8, 16]},
                   \{"name": "to-p", "insertion_loss_db": 0, "steps_db": [30, 30]},
                   \{"name": "to-q", "insertion_loss_db": 0, "steps_db": [30, 30]},
                   \{"name": "to-r", "insertion_loss_db": 0, "steps_db": [30, 30]}],
   "cables": [\{"from": "ap", "to": "fine.a", "loss_db": 0},
              \{"from": "fine.b", "to": "split.common", "loss_db": 0},
              \{"from": "split.1", "to": "to-p.a", "loss_db": 0},
              \{"from": "to-p.b", "to": "p", "loss_db": 0},
              \{"from": "split.2", "to": "to-q.a", "loss_db": 0},
              \{"from": "to-q.b", "to": "q", "loss_db": 0},
              \{"from": "split.3", "to": "to-r.a", "loss_db": 0},
              \{"from": "to-r.b", "to": "r", "loss_db": 0}],
   "rooms": [\{"name": "desk", "loss_db": \{"ap": 22}}, \{"name": "near", "loss_db": \{"ap": 40}},
             \{"name": "mid", "loss_db": \{"ap": 70}}, \{"name": "far", "loss_db": \{"ap": 90}}]}
  """

// The sample house with one more attenuator, which is on both of the phone's paths.
pub fn house_with_body_json() -> Text {
  house_json
    .replace(
      `"steps_db": [15, 15]}`,
      `"steps_db": [15, 15]}, {"name": "body", "insertion_loss_db": 0, "steps_db": [10, 20, 40]}`,
    )
    .replace(
      `{"from": "phone", `,
      `{"from": "phone", "to": "body.a", "loss_db": 0}, {"from": "body.b", `,
    )
}

pub fn house_file() -> RackFile {
  json.try_decode<RackFile>(house_json) else panic("the sample is a rack file")
}

pub fn house() -> Layout { rack(house_json) }

pub fn rack(text: Str) -> Layout {
  file = json.try_decode<RackFile>(text) else panic("the sample is a rack file")
  file.to_layout() catch _ { panic("the sample is a good rack") }
}
