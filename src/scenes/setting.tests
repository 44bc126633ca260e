// LOSS and PLACE, with one part.
import server/scenarios
import ../main {
  ask, expect_refusal, losses_of, send, send_at_once, with_fork, with_house, with_rack,
  with_three_way,
}
import ../samples
import ../units { Loss }

test "LOSS shows the switches, and the effect on a path that shares them" with scenarios {
  with_house(() => {
    _ = ask("LOSS router laptop 41.1")
    expect send("b", "LOSS laptop router 40.2\n") == """
      SWITCH a2 1 in
      SWITCH a2 3 in
      SWITCH a2 4 in
      SWITCH trunk 1 out
      PATH router phone 94.20 was 104.20 shared
      SIGNAL router -79.20 from phone
      SIGNAL phone -74.20 from router
      PATH router laptop 40.10 was 41.10 wanted 40.20
      SIGNAL router -22.10 from laptop
      SIGNAL laptop -20.10 from router
      OK

      """
  })
}

test "a loss that would overload a receiver is refused, and nothing moves" with scenarios {
  with_house(() => { expect_refusal("LOSS router phone 44", "overload phone") })
}

test "a loss has to be from 0 to 1000 dB, in hundredths" with scenarios {
  with_house(() => {
    for wanted in ["-1", "1000.01", "60.001", "NaN", "99999999999999999999999", ""] {
      expect_refusal("LOSS router phone {wanted}", "usage LOSS radio radio dB")
    }
  })
}

test "PLACE sets a radio's path to each access point" with scenarios {
  with_house(() => {
    expect send("a", "ROOMS\n").starts_with("ROOM lounge router 48.00 mesh 78.00\nROOM hall ")
    expect ask("PLACE laptop hall") == [
      "PATH router laptop 62.10 was 102.10 wanted 62.00",
      "PATH mesh laptop 63.15 was 90.05 wanted 63.00",
      "OK",
    ]
    expect_refusal("PLACE laptop moon", "unknown_room moon")
    expect_refusal("PLACE router hall", "no_path router hall")

    // The path to the mesh would be safe, but it doesn't move either.
    expect_refusal("PLACE laptop cupboard", "overload router")
  })
}

test "PLACE and WALK skip an access point that the radio has no path to" with scenarios {
  var file = samples.house_file()
  _ = samples.remove_cable(edit file, "a6.b", "phone-split.2")
  with_rack(file, () => {
    expect ask("PLACE phone hall") == ["PATH router phone 62.10 was 104.20 wanted 62.00", "OK"]
    expect_refusal("LOSS mesh phone 63", "no_path mesh phone")
    expect ask("WALK phone hall 0.5 bedroom").last() == "OK"
    expect send("a", "WAIT phone\n") == "OK\n"
    expect ask("PATHS")
      == ["PATH router phone 81.00", "PATH router laptop 102.10", "PATH mesh laptop 90.05", "OK"]
  })
}

test "of two requests that are only safe apart, one is refused" with scenarios {
  with_house(() => {
    requests = ["LOSS router phone 46.5\n", "LOSS mesh phone 43.5\n"]
    replies = send_at_once(requests)
    expect replies.count(reply => reply.ends_with("OK\n")) == 1
    expect replies.count(reply => reply == "ERR overload phone\n") == 1
  })
}

// ## Second looks

test "a miss of more than 1 dB moves a fine shared attenuator" with scenarios {
  // 48.5 is a tie between 48 and 49.
  wanted = each("49.00", "48.50")
  with_fork(() => {
    expect ask("LOSS ap p {wanted}")
      == ["PATH ap p 49.00 was 94.00 wanted {wanted}", "PATH ap q 79.00 was 94.00 shared", "OK"]
  })
}

test "a miss of exactly 1 dB disturbs no other path" with scenarios {
  with_fork(() => {
    expect ask("LOSS ap p 63") == ["PATH ap p 64.00 was 94.00 wanted 63.00", "OK"]
    expect ask("LOSS ap p 62.99")
      == ["PATH ap p 63.00 was 64.00 wanted 62.99", "PATH ap q 93.00 was 94.00 shared", "OK"]
  })
}

test "a second look that would change a walk's path is refused as busy" with scenarios {
  with_fork(() => {
    expect ask("WALK q far 60 far")
      == ["PATH ap p 90.00 was 94.00 shared", "PATH ap q 90.00 was 94.00 wanted 90.00", "OK"]
    expect_refusal("LOSS ap p 49", "busy q")
    expect ask("LOSS ap p 60.5") == ["PATH ap p 60.00 was 90.00 wanted 60.50", "OK"]
    expect send("a", "STOP q\nWAIT q\n") == "OK\nERR stopped\n"
  })
}

test "a second look that would overload is refused, though the first choice was safe"
    with scenarios {
  // With the shared attenuator on 7 in place of 31, p would be at 40 and q at 10.
  with_fork(() => {
    expect ask("LOSS ap q 34").last() == "OK"
    for request in ["LOSS ap p 40", "PLACE p near", "WALK p far 1 near"] {
      expect_refusal(request, "overload ap")
    }
  })
}

// ## Losses that are out of range

test "a loss that's out of range doesn't spoil the room's other path" with scenarios {
  (router, mesh, made) = each(
    (48, 1000, "48.00 104.45"),
    (60, 200, "60.00 114.45"),
    (1000, 50, "134.20 50.00"),
    (1000, 1000, "174.20 174.45"),
  )
  with_rack(samples.house_with_shed(Loss(router), Loss(mesh)), () => {
    reply = ask("PLACE phone shed")
    expect reply.size == 3 and reply.last() == "OK"  // So the laptop's paths didn't change.
    expect (losses_of(reply, "router phone") + losses_of(reply, "mesh phone")).join(" ") == made
  })
}

test "a refusal is judged on the choice that stands" with scenarios {
  // The first choice would have left the router at a safe 80.80.
  with_rack(samples.house_with_shed(router: 42, mesh: 1000), () => {
    expect_refusal("PLACE phone shed", "overload phone")
  })

  // Alone, p would have every relay in.
  with_three_way(() => expect_refusal("LOSS ap p 200 & ap q 40", "conflict ap p"))
}
