// The rack file, and the requests that only read the rack.
import json
import server/scenarios
import ../main { ask, expect_bad_rack, expect_refusal, send, with_house, with_rack_json }
import ../samples

test "RADIOS lists the radios in the rack file" with scenarios {
  with_house(() => {
    expect send("a", "# a comment\n\nradios\r\n") == """
      RADIO router transmit 20.00 max_input -20.00
      RADIO mesh transmit 17.00 max_input -20.00
      RADIO phone transmit 15.00 max_input -25.00
      RADIO laptop transmit 18.00 max_input -20.00
      OK

      """
  })
}

test "PARTS shows what a path's loss is made of, from the end that's named first" with scenarios {
  with_house(() => {
    expect send("a", "PARTS phone router\n") == """
      PART cable phone~phone-split.common 0.85
      PART splitter phone-split.1 3.10
      PART cable a1.b~phone-split.1 0.35
      PART attenuator a1 64.70
      PART cable router-split.1~a1.a 0.25
      PART splitter router-split.1 3.20
      PART cable trunk.b~router-split.common 0.30
      PART attenuator trunk 31.00
      PART cable router~trunk.a 0.45
      PATH router phone 104.20
      SIGNAL router -89.20 from phone
      SIGNAL phone -84.20 from router
      OK

      """
    expect_refusal("PARTS phone laptop", "no_path phone laptop")
    expect_refusal("PARTS phone phone", "no_path phone phone")
    expect_refusal("PARTS phone tv", "unknown_radio tv")
  })
}

test "a spare leg is terminated, and a signal just under 0 dBm keeps its sign" with scenarios {
  rack_json = """
    \{"radios": [\{"name": "a", "transmit_dbm": 3.5, "max_input_dbm": 0},
                \{"name": "b", "transmit_dbm": 3.55, "max_input_dbm": 0}],
     "splitters": [\{"name": "split", "leg_loss_db": [9, 3.25]}],
     "cables": [\{"from": "split.2", "to": "a", "loss_db": 0.1},
                \{"from": "split.common", "to": "b", "loss_db": 0.2}]}
    """
  with_rack_json(rack_json, () => {
    expect send("a", "PARTS a b\n") == """
      PART cable split.2~a 0.10
      PART splitter split.2 3.25
      PART cable split.common~b 0.20
      PATH a b 3.55
      SIGNAL a 0.00 from b
      SIGNAL b -0.05 from a
      OK

      """
  })
}

test "the rack starts with every relay in" with scenarios {
  with_house(() => {
    relays = send("a", "RELAYS\n")
    expect relays.starts_with(
      "RELAY trunk 1 in 10.00\nRELAY trunk 2 in 20.20\nRELAY a1 1 in 0.50\n"
    )
    expect relays.count(" in ") == 32 and relays.count(" out ") == 0
    expect send("a", "PATHS\n").count("PATH ") == 4
  })
}

test "a rack file needs no rooms" with scenarios {
  var fields = json.decode<Map<Text, json.RawJson>>(samples.house_json)
  expect fields.swap_remove("rooms") is not none
  with_rack_json(json.encode(fields), () => {
    expect send("a", "ROOMS\n") == "OK\n"
    expect_refusal("PLACE phone hall", "unknown_room hall")
    expect_refusal("WALK phone hall 1 hall", "unknown_room hall")
    expect ask("LOSS mesh laptop 60") == ["PATH mesh laptop 60.15 was 90.05 wanted 60.00", "OK"]
  })
}

test "a bad rack file stops the server from starting" with scenarios {
  (from, to) = each(
    (`"transmit_dbm": 20`, `"transmit_dbm": 90`),  // It overloads the phone with every relay in.
    (`"trunk.a"`, `"trunk.c"`),
    (`"splitters"`, `"spliters"`),
    ("0.45", "0.455"),
    ("0.45", "-1"),
  )
  expect_bad_rack(samples.house_json.replace(from, to))
}
