{
  "radios": [
    {"name": "router", "transmit_dbm": 20, "max_input_dbm": -20},
    {"name": "mesh", "transmit_dbm": 17, "max_input_dbm": -20},
    {"name": "phone", "transmit_dbm": 15, "max_input_dbm": -25},
    {"name": "laptop", "transmit_dbm": 18, "max_input_dbm": -20}
  ],
  "splitters": [
    {"name": "router-split", "leg_loss_db": [3.2, 3.3]},
    {"name": "mesh-split", "leg_loss_db": [3.25, 3.15]},
    {"name": "phone-split", "leg_loss_db": [3.1, 3.4]},
    {"name": "laptop-split", "leg_loss_db": [3.3, 3.2]}
  ],
  "attenuators": [
    {"name": "trunk", "insertion_loss_db": 0.8, "steps_db": [10, 20.2]},
    {"name": "a1", "insertion_loss_db": 1.5, "steps_db": [0.5, 1, 2.1, 3.9, 8, 16.2, 31.5]},
    {"name": "a2", "insertion_loss_db": 1.4, "steps_db": [1, 2, 4, 4, 10, 20, 20]},
    {"name": "a3", "insertion_loss_db": 1.6, "steps_db": [0.55, 1.05, 2, 4.1, 7.9, 15.8, 32]},
    {"name": "a4", "insertion_loss_db": 0.6, "steps_db": [10, 19.9, 40.3]},
    {"name": "a5", "insertion_loss_db": 0.9, "steps_db": [1, 2, 3, 4]},
    {"name": "a6", "insertion_loss_db": 0.7, "steps_db": [15, 15]}
  ],
  "cables": [
    {"from": "router", "to": "trunk.a", "loss_db": 0.45},
    {"from": "trunk.b", "to": "router-split.common", "loss_db": 0.3},
    {"from": "mesh", "to": "mesh-split.common", "loss_db": 0.5},
    {"from": "phone", "to": "phone-split.common", "loss_db": 0.85},
    {"from": "laptop", "to": "laptop-split.common", "loss_db": 0.7},
    {"from": "router-split.1", "to": "a1.a", "loss_db": 0.25},
    {"from": "a1.b", "to": "phone-split.1", "loss_db": 0.35},
    {"from": "router-split.2", "to": "a2.a", "loss_db": 0.25},
    {"from": "a2.b", "to": "laptop-split.1", "loss_db": 0.4},
    {"from": "mesh-split.1", "to": "a3.a", "loss_db": 0.3},
    {"from": "a3.b", "to": "a6.a", "loss_db": 0.1},
    {"from": "a6.b", "to": "phone-split.2", "loss_db": 0.35},
    {"from": "mesh-split.2", "to": "a4.a", "loss_db": 0.3},
    {"from": "a4.b", "to": "a5.a", "loss_db": 0.1},
    {"from": "a5.b", "to": "laptop-split.2", "loss_db": 0.4}
  ],
  "rooms": [
    {"name": "lounge", "loss_db": {"router": 48, "mesh": 78}},
    {"name": "hall", "loss_db": {"router": 62, "mesh": 63}},
    {"name": "bedroom", "loss_db": {"router": 81, "mesh": 47}},
    {"name": "garden", "loss_db": {"router": 97, "mesh": 88}},
    {"name": "cupboard", "loss_db": {"router": 30, "mesh": 80}}
  ]
}
