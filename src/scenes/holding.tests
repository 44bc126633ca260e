// Steps that have a conflict or an overload, which are held or else end their walk.
import server/scenarios { wait }
import ../main {
  ask, brief, expect_refusal, losses_of, phone_losses, send, with_house, with_rack, with_three_way,
}
import ../samples

// The first line of each notice of a walk.
fn headings(notices: Str) -> List<Text> {
  brief(notices).filter(line => line.words().get(1) is some("STEP" | "HELD" | "END"))
}

// A heading for each step in this range, in which `_` stands for its time.
fn for_steps(first: Int, last: Int, heading: Str) -> List<Text> {
  List.filled_by(
    last - first + 1,
    at => heading.replace("_", "{(first + at) / 10}.{(first + at) % 10}"),
  )
}

// ## Between rooms

test "a step that would overload between two safe rooms is held, and the walk arrives"
    with scenarios {
  var file = samples.house_file()
  samples.add_room(edit file, "desk", router: 50, mesh: 44)
  samples.add_room(edit file, "sofa", router: 48, mesh: 45)
  with_rack(file, () => {
    _ = send("watcher", "WATCH\n")
    expect ask("WALK phone desk 2 sofa").last() == "OK"
    wait(2s)
    heard = send("watcher", "")
    expect headings(heard)
      == for_steps(1, 17, "* STEP phone _")
        + for_steps(18, 19, "* HELD phone _ overload phone")
        + ["* STEP phone 2.0", "* END phone arrived"]
    expect heard.contains("1.8 overload phone\n* HELD phone 1.9 overload phone\n* STEP phone 2.0\n")
    expect send("a", "WAIT phone\nWAIT phone\n") == "HELD 2\nOK\nHELD 2\nOK\n"
    expect phone_losses() == ["PATH router phone 48.00", "PATH mesh phone 45.05"]

    _ = ask("WALK phone hall 0.2 hall")
    expect send("a", "WAIT phone\n") == "OK\n"
  })
}

test "a joined walk's step that's in conflict is held, and the walk arrives" with scenarios {
  // The paths' own attenuators have wide gaps, so each wants the fine trunk somewhere else.
  var file = samples.house_file()
  samples.set_steps(edit file, "trunk", [1, 2, 4, 8, 16])
  samples.set_steps(edit file, "a1", [4, 16, 32])
  samples.set_steps(edit file, "a2", [4, 16, 32])
  with_rack(file, () => {
    _ = send("watcher", "WATCH\n")
    expect ask("WALK phone lounge 2 hall & laptop hall").last() == "OK"
    wait(2s)
    expect headings(send("watcher", "")).filter(line => not line.starts_with("* STEP")) == [
      "* HELD phone,laptop 0.8 conflict router phone",
      "* HELD phone,laptop 0.9 conflict router laptop",
      "* HELD phone,laptop 1.0 conflict router phone",
      "* END phone,laptop arrived",
    ]
    expect send("a", "WAIT laptop\n") == "HELD 3\nOK\n"
    expect ask("PATHS")[..2] == ["PATH router phone 61.80", "PATH router laptop 61.90"]
  })
}

test "a conflict in a room refuses a walk, and one between rooms holds a step" with scenarios {
  with_three_way(() => {
    expect_refusal("WALK p near 1 far & q near", "conflict ap p")
    expect ask("WAIT p") == ["ERR not_walking p"]

    _ = send("watcher", "WATCH\n")
    expect ask("WALK p near 3 mid & q near").last() == "OK"
    wait(1s)
    notices = brief(send("watcher", ""))
    for path in ["ap p", "ap q"] {
      expect losses_of(notices, path) == ["40.00", "40.00", "41.00", "42.00"]
    }

    expect notices.has("* HELD p,q 0.4 conflict ap p")

    // p can only have q's loss or 30 more, so the steps at which it wants 44 to 67 are held.
    wait(2s)
    expect ask("WAIT q") == ["HELD 24", "PATH ap r 70.00 was 70.00 shared", "OK"]
  })
}

// ## Into a room

test "a step into a room isn't held, and ends the walk" with scenarios {
  with_house(() => {
    _ = send("watcher", "WATCH\n")
    expect send("a", "WALK phone hall 2 lounge\nPOWER router 30\n").count("OK\n") == 2
    wait(2s)
    expect headings(send("watcher", ""))
      == for_steps(1, 9, "* STEP phone _")
        + for_steps(10, 19, "* HELD phone _ overload phone")
        + ["* END phone overload phone"]
    expect send("a", "WAIT phone\n") == "HELD 10\nERR overload phone\n"
    expect phone_losses()[0] == "PATH router phone 55.50"
  })
}

test "a walk stops short of an overload that came about after it started" with scenarios {
  // This louder laptop leaves the router almost no room for the phone's signal in the lounge.
  var file = samples.house_file()
  samples.set_power(edit file, "laptop", 21)
  with_rack(file, () => {
    expect send("a", "WALK phone garden 10 lounge\nLOSS router laptop 41.1\n").count("OK\n") == 2
    wait(10s)
    expect send("a", "WAIT phone\n") == "HELD 6\nERR overload router\n"
    expect ask("PLACE phone garden").last() == "OK"
  })
}

test "a walk stops short of an overload that a POWER has put in its way" with scenarios {
  with_house(() => {
    _ = ask("WALK phone garden 10 lounge")
    expect ask("POWER router 30").last() == "OK"
    wait(10s)
    expect ask("WAIT phone") == ["HELD 14", "ERR overload phone"]

    // The next step would take the router's signal over the phone's limit, at under 55 dB.
    expect phone_losses()[0].starts_with("PATH router phone 55.")
  })
}

test "a walk can end at a middle room, and other requests leave its ending alone" with scenarios {
  with_house(() => {
    ending = "HELD 10\nERR overload phone\n"
    expect send("a", "WALK phone hall 2 lounge 2 hall\nPOWER router 30\n").count("OK\n") == 2
    wait(2s)
    expect send("a", "WAIT phone\n") == ending
    expect_refusal("WALK phone hall 1 lounge", "overload phone")
    expect send("a", "WAIT phone\n") == ending
    expect ask("PLACE phone garden").last() == "OK"
    expect send("a", "WAIT phone\n") == ending
  })
}

test "one radio's room ends a joined walk, though the radio at fault is between rooms"
    with scenarios {
  with_house(() => {
    _ = ask("WALK phone hall 2 lounge & laptop garden 1.5 garden\nPOWER router 30")
    wait(2s)
    for radio in ["phone", "laptop"] {
      expect send("a", "WAIT {radio}\n") == "HELD 5\nERR overload phone\n"
    }
  })
}

test "the last room of a radio that has finished doesn't end a joined walk" with scenarios {
  with_house(() => {
    script = "WALK phone hall 2 lounge & laptop garden 0.5 garden\nPOWER router 30\n"
    expect send("a", script).count("OK\n") == 2
    wait(2s)
    expect send("a", "WAIT laptop\n") == "HELD 10\nERR overload phone\n"
    expect ask("PATHS")[..2] == ["PATH router phone 55.50", "PATH router laptop 97.10"]
  })
}
