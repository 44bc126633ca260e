// POWER.
import server/scenarios { wait }
import ../main {
  ask, brief, expect_refusal, losses_of, send, send_at_once, with_house, with_rack_json,
}

// The same as `expect_refusal`, and no power changes and no watcher is told.
fn expect_power_refusal(arguments: Str, reason: Str) {
  before = send("a", "RADIOS\n")
  _ = send("watcher", "WATCH\n")
  expect_refusal("POWER {arguments}", reason)
  expect send("a", "RADIOS\n") == before and send("watcher", "") == ""
}

test "POWER sets one radio's power for every connection, and moves no relay" with scenarios {
  with_house(() => {
    relays = send("a", "RELAYS\n")
    expect send("a", "POWER router 14\n") == """
      RADIO router transmit 14.00 max_input -20.00
      SIGNAL phone -90.20 from router
      SIGNAL laptop -88.10 from router
      OK

      """
    expect send("a", "RELAYS\n") == relays
    expect send("b", "RADIOS\n") == """
      RADIO router transmit 14.00 max_input -20.00
      RADIO mesh transmit 17.00 max_input -20.00
      RADIO phone transmit 15.00 max_input -25.00
      RADIO laptop transmit 18.00 max_input -20.00
      OK

      """
  })
}

test "a device's power can be set, and can be negative" with scenarios {
  with_house(() => {
    _ = ask("PLACE phone hall")
    expect send("a", "POWER phone -3.25\n") == """
      RADIO phone transmit -3.25 max_input -25.00
      SIGNAL router -65.35 from phone
      SIGNAL mesh -66.20 from phone
      OK

      """
    expect send("a", "PARTS router phone\n").ends_with("""
      PATH router phone 62.10
      SIGNAL router -65.35 from phone
      SIGNAL phone -42.10 from router
      OK

      """)
  })
}

test "a later LOSS shows the new power" with scenarios {
  with_house(() => {
    _ = ask("power mesh 23")
    reply = send("a", "LOSS mesh laptop 60\n")
    expect reply.starts_with("SWITCH ")
    expect reply.lines().filter(line => not line.starts_with("SWITCH ")) == [
      "PATH mesh laptop 60.15 was 90.05 wanted 60.00",
      "SIGNAL mesh -42.15 from laptop",
      "SIGNAL laptop -37.15 from mesh",
      "OK",
    ]
  })
}

test "a walk goes on through a POWER, and its later steps show the new strengths" with scenarios {
  (request, at_router, at_phone) =
    each(("POWER router 10", "-66.00", "-71.00"), ("POWER phone 5", "-76.00", "-61.00"))
  with_house(() => {
    _ = send("watcher", "WATCH\n")
    _ = send("walker", "WALK phone lounge 2 bedroom\n")
    expect ask(request).last() == "OK"
    wait(2s)
    heard = send("watcher", "")
    expect heard.count("* STEP phone ") == 20 and heard.ends_with("* END phone arrived\n")
    last_step = heard.cut_text("* STEP phone 2.0\n").1 else panic("there are 20 steps")
    expect losses_of(brief(last_step), "router phone") == ["81.00"]
    expect last_step.contains(
      "* SIGNAL router {at_router} from phone\n* SIGNAL phone {at_phone} from router\n"
    )
  })
}

test "a radio that nothing hears can have any power" with scenarios {
  alone = `{"radios": [{"name": "a", "transmit_dbm": 0, "max_input_dbm": 0}], "cables": []}`
  with_rack_json(alone, () => {
    expect send("a", "POWER a 200\n") == "RADIO a transmit 200.00 max_input 0.00\nOK\n"
  })
}

// ## Refusals

test "POWER takes one known radio, and -200 to 200 dBm in hundredths" with scenarios {
  with_house(() => {
    for rest in ["", "loud", "14.125", "-200.01", "200.01", "14 & mesh 14"] {
      expect_power_refusal("router {rest}", "usage POWER radio dBm")
    }

    expect_power_refusal("tablet 201", "usage POWER radio dBm")
    expect_power_refusal("tablet 10", "unknown_radio tablet")
    expect_power_refusal("trunk 10", "unknown_radio trunk")
    expect ask("POWER router -200") == ["RADIO router transmit -200.00 max_input -20.00", "OK"]
  })
}

test "a POWER that would overload a receiver is refused" with scenarios {
  with_house(() => {
    expect_power_refusal("router 200", "overload phone")  // The laptop would be overloaded too.

    // The phone is 48.00 from the router, and its limit of -25 has to cover the mesh as well.
    _ = ask("PLACE phone lounge")
    expect_power_refusal("router 30", "overload phone")
    expect_power_refusal("router 23", "overload phone")
    expect ask("POWER router 22.99").last() == "OK"
  })
}

test "later requests are checked for overloads at the new power" with scenarios {
  with_house(() => {
    expect ask("POWER router 30").last() == "OK"
    for request in ["LOSS router phone 48", "PLACE phone lounge", "WALK phone hall 1 lounge"] {
      expect_refusal(request, "overload phone")
    }

    // The cupboard is an overload at the powers in the rack file.
    _ = ask("POWER router 0\nPOWER phone 0")
    expect ask("PLACE phone cupboard").last() == "OK"
    expect_power_refusal("router 20", "overload phone")
  })
}

test "of a POWER and another request that are only safe apart, one is refused" with scenarios {
  requests = ["POWER router 79\n", each("POWER mesh 68\n", "PLACE phone hall\n")]
  with_house(() => {
    replies = send_at_once(requests)
    expect replies.count(reply => reply.ends_with("OK\n")) == 1
    expect replies.count(reply => reply == "ERR overload phone\n") == 1
  })
}
