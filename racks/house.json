{
  "radios": [
    {"name": "router", "transmit_dbm": 20, "max_input_dbm": -20},
    {"name": "mesh", "transmit_dbm": 17, "max_input_dbm": -20},
    {"name": "phone", "transmit_dbm": 15, "max_input_dbm": -25},
    {"name": "laptop", "transmit_dbm": 18, "max_input_dbm": -20}
  ]
}
