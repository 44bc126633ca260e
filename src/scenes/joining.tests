// LOSS and PLACE, with parts that `&` joins.
import server/scenarios
import ../main {
  ask, brief, expect_refusal, losses_of, send, with_house, with_rack, with_three_way,
}
import ../samples

test "a joined LOSS holds one path in place while the trunk moves for another" with scenarios {
  with_house(() => {
    _ = ask("PLACE phone lounge")
    expect_refusal("LOSS router laptop 40.2", "overload router")
    expect ask("LOSS router laptop 40.2 & phone router 48") == [
      "PATH router phone 48.20 was 48.00 wanted 48.00",
      "PATH router laptop 40.10 was 102.10 wanted 40.20",
      "OK",
    ]
  })
}

test "a joined PLACE is one change, with its paths in the order of PATHS" with scenarios {
  with_house(() => {
    _ = send("watcher", "WATCH\n")
    lines: List<Text> = [
      "PATH router phone 62.10 was 104.20 wanted 62.00",
      "PATH router laptop 48.10 was 102.10 wanted 48.00",
      "PATH mesh phone 62.95 was 104.45 wanted 63.00",
      "PATH mesh laptop 78.05 was 90.05 wanted 78.00",
    ]
    expect ask("PLACE laptop lounge & phone hall") == lines + ["OK"]
    expect brief(send("watcher", "")) == ["* CHANGE"] + lines.map(line => "* {line}")
  })
}

test "a joined LOSS or PLACE gets the first refusal that applies" with scenarios {
  with_house(() => {
    for parts in ["phone hall &", "& phone hall", "phone hall & & laptop hall", "tv hall & phone"] {
      expect_refusal("PLACE {parts}", "usage PLACE radio room")
    }

    expect_refusal("PLACE phone hall &laptop hall", "usage PLACE radio room")
    expect_refusal("LOSS tv phone 60 & mesh phone -1", "usage LOSS radio radio dB")
    expect_refusal("PARTS router phone & mesh phone", "usage PARTS radio radio")
    expect_refusal("PLACE phone hall & phone attic & tablet hall", "unknown_room attic")
    expect_refusal("LOSS phone laptop 60 & tv phone 60", "no_path phone laptop")
    expect_refusal("PLACE phone hall & phone hall & tv hall", "unknown_radio tv")
    expect_refusal("PLACE phone hall & laptop cupboard", "overload router")

    _ = ask("WALK phone hall 60 hall")
    expect_refusal("LOSS phone mesh 60 & mesh phone 60", "twice mesh phone")
    expect_refusal("PLACE phone hall & laptop hall & phone garden", "twice router phone")
    expect_refusal(
      "PLACE laptop hall & laptop hall & phone hall & phone hall",
      "twice router phone",
    )
    expect_refusal("PLACE laptop cupboard & phone hall", "busy phone")
  })
}

// ## Conflicts

test "parts are in conflict only if one misses by over 1 dB more than alone" with scenarios {
  with_three_way(() => {
    expect_refusal("LOSS ap p 43 & ap q 40", "conflict ap q")
    expect_refusal("PLACE p desk & q desk", "overload ap")
    expect ask("LOSS ap p 200 & ap q 64")
      == ["PATH ap p 94.00 was 94.00 wanted 200.00", "PATH ap q 64.00 was 94.00 wanted 64.00", "OK"]
    expect ask("LOSS ap p 42 & ap q 40") == [
      "PATH ap p 41.00 was 94.00 wanted 42.00",
      "PATH ap q 41.00 was 64.00 wanted 40.00",
      "PATH ap r 71.00 was 94.00 shared",
      "OK",
    ]
  })
}

test "the miss that a part would have alone isn't held against it" with scenarios {
  with_three_way(() => {
    // Both would get 41, and p alone would get 42 for the first and 43 for the second.
    expect ask("LOSS ap p 42.4 & ap q 40").first() == "PATH ap p 41.00 was 94.00 wanted 42.40"
    expect_refusal("LOSS ap p 42.51 & ap q 39.6", "conflict ap p")
  })
}

test "a loss that's out of range is in conflict by how far it is from the range's end"
    with scenarios {
  with_three_way(() => {
    // The range is 3 to 94. Alone, p would have every relay in, and q every relay out.
    expect_refusal("LOSS ap p 95 & ap q 2", "conflict ap p")
    expect ask("LOSS ap p 94.5 & ap q 92").first() == "PATH ap p 93.00 was 94.00 wanted 94.50"
  })
}

test "a part that's weighed alone leaves out its loss that's out of range too" with scenarios {
  with_rack(samples.house_with_shed(router: 48, mesh: 1000), () => {
    // If the mesh had its way alone, its 104.45 here would be a conflict.
    reply = ask("PLACE phone shed & laptop hall")
    expect reply.last() == "OK"
    expect losses_of(reply, "router phone") + losses_of(reply, "mesh phone") == ["48.00", "104.45"]
  })
}

test "a conflict names the first such path, and comes after busy and before overload"
    with scenarios {
  with_three_way(() => {
    expect_refusal("LOSS r ap 46 & q ap 40 & p ap 43", "conflict ap q")
    expect_refusal("LOSS ap p 20 & ap q 10", "conflict ap p")
    _ = ask("WALK r far 60 far")
    expect_refusal("LOSS ap p 43 & ap q 40", "busy r")
  })
}
