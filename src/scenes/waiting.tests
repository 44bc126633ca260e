// WAIT.
import server/scenarios { checkpoint, wait }
import ../main { ask, brief, expect_refusal, send, with_fork, with_house, with_three_way }

// Returns what arrives for a script of three requests, and how many milliseconds that takes.
fn run_timed(script: Str) -> (Text, Int) {
  since = checkpoint()
  reply =
    scenarios.write_bytes_until("a", script, 100s, it => it.bytes().utf8_lossy().count("OK\n") == 3)
  (reply.bytes().utf8_lossy(), checkpoint().at - since.at)
}

const laptop_disturbed = """
  PATH router laptop 50.10 was 40.10 shared
  SIGNAL router -32.10 from laptop
  SIGNAL laptop -30.10 from router

  """

// ## When it replies, and about which walk

test "WAIT holds a script's next request until the walk arrives, on time" with scenarios {
  with_house(() => {
    expect_refusal("WAIT phone", "not_walking phone")
    (_, overhead_ms) = run_timed("RADIOS\nRADIOS\nPATHS\n")
    (reply, elapsed_ms) = run_timed("WALK phone lounge 50 bedroom\nWAIT phone\nPATHS\n")
    expect reply.contains("OK\nOK\nPATH router phone 81.00\n")
    expect (elapsed_ms - overhead_ms - 50_000).abs() <= 1  // The test's clock is read in whole ms.
    expect send("b", "WAIT phone\n") == "OK\n"
  })
}

test "WAIT on a radio that has finished is answered when the whole walk ends" with scenarios {
  with_house(() => {
    (_, overhead_ms) = run_timed("RADIOS\nRADIOS\nPATHS\n")
    (_, elapsed_ms) =
      run_timed("WALK phone lounge 2 bedroom & laptop bedroom 1 hall\nWAIT laptop\nPATHS\n")
    expect (elapsed_ms - overhead_ms - 2000).abs() <= 1
  })
}

test "WAIT is about the radio's latest walk, even if another script started it" with scenarios {
  with_house(() => {
    expect ask("WALK phone hall 60 garden").last() == "OK"
    expect send("b", "STOP phone\n") == "OK\n"
    expect send("b", "WALK phone hall 0.1 hall\n").ends_with("OK\n")
    expect send("a", "WAIT phone\n") == "OK\n"
  })
}

test "each waiter hears how its own walk ended, even if another starts at once" with scenarios {
  with_house(() => {
    _ = ask("WALK phone lounge 60 bedroom")
    expect send("b", "WAIT phone\n") == "" and send("c", "WAIT phone\n") == ""
    _ = simulate(only: [], () => send("a", "STOP phone\nWALK phone hall 0.1 lounge\n"))
    expect send("b", "") == "ERR stopped\n" and send("c", "") == "ERR stopped\n"
  })
}

test "a stopped walk's count goes to each waiter, and each radio keeps it until its next walk"
    with scenarios {
  with_three_way(() => {
    _ = send("watcher", "WATCH\n")
    _ = ask("WALK p near 3 mid & q near")
    expect send("on-p", "WAIT p\n") == ""
    _ = simulate(only: [], () => send("a", "STOP p\nWALK p far 0.1 far\n"))
    held = send("watcher", "").count("* HELD p,q ")
    expect held > 0
    expect brief(send("on-p", ""))
      == ["HELD {held}", "PATH ap r 72.00 was 70.00 shared", "ERR stopped"]
    expect ask("WAIT q") == ["HELD {held}", "PATH ap r 90.00 was 70.00 shared", "ERR stopped"]
    expect ask("WAIT p") == ["OK"]
  })
}

// ## The other paths that it lists

test "WAIT lists the other paths that the steps changed, until the next walk" with scenarios {
  with_house(() => {
    _ = ask("LOSS router laptop 40.2\nWALK phone hall 1 garden")
    wait(1s)
    expect send("a", "WAIT phone\n") == laptop_disturbed + "OK\n"

    // Neither a walk that's refused nor another radio's begins a new list.
    expect_refusal("WALK phone hall 1 cupboard", "overload router")
    _ = ask("WALK laptop hall 0.1 hall")
    expect send("a", "WAIT laptop\n") == "OK\n"
    _ = ask("LOSS router laptop 60.1")
    expect send("b", "WAIT phone\n") == """
      PATH router laptop 60.10 was 40.10 shared
      SIGNAL router -42.10 from laptop
      SIGNAL laptop -40.10 from router
      OK

      """

    _ = ask("WALK phone garden 1 hall")
    wait(1s)
    expect send("a", "WAIT phone\n") == "OK\n"
  })
}

test "WAIT lists a path once, even if it's back where the first placing left it" with scenarios {
  with_fork(() => {
    _ = ask("WALK p near 1 far 1 near")
    var reply = send("a", "WAIT p\n")
    wait(2s)
    reply += send("a", "")
    expect reply == """
      PATH ap q 70.00 was 70.00 shared
      SIGNAL ap -60.00 from q
      SIGNAL q -60.00 from ap
      OK

      """
  })
}

test "WAIT gives a path's loss from just before the first step that changed it" with scenarios {
  with_house(() => {
    _ = ask("LOSS router laptop 40.2\nWALK phone hall 5 hall 1 garden")
    expect ask("LOSS router laptop 45.1").last() == "OK"
    wait(6s)
    expect ask("WAIT phone") == ["PATH router laptop 55.10 was 45.10 shared", "OK"]
  })
}

test "WAIT lists what the steps changed before one was refused, and not that one" with scenarios {
  with_fork(() => {
    _ = ask("WALK p far 5 far 1 near\nLOSS ap q 30")
    wait(6s)

    // The steps take q to 25. Those at which p wants 80 to 65, or 50 and less, would take it to 20
    // or less, where ap is overloaded.
    expect ask("WAIT p") == ["HELD 6", "PATH ap q 25.00 was 30.00 shared", "ERR overload ap"]
  })
}

test "WAIT shows the power that a radio has when the reply is made" with scenarios {
  with_house(() => {
    _ = ask("LOSS router laptop 40.2\nWALK phone hall 1 garden")
    wait(1s)
    _ = ask("POWER laptop 8")
    expect send("a", "WAIT phone\n") == laptop_disturbed.replace("-32.10", "-42.10") + "OK\n"
  })
}

test "each waiter gets a stopped walk's list, even if another starts at once" with scenarios {
  requests = each("STOP phone\n", "STOP phone\nWALK phone lounge 0.1 hall\n")
  with_house(() => {
    _ = ask("LOSS router laptop 40.2\nWALK phone hall 1 garden 60 garden")
    expect send("b", "WAIT phone\n") == "" and send("c", "WAIT phone\n") == ""
    wait(2s)
    _ = simulate(only: [], () => send("a", requests))
    for waiter in ["b", "c"] {
      expect send(waiter, "") == laptop_disturbed + "ERR stopped\n"
    }
  })
}

test "each radio keeps its walk's list until its own next walk" with scenarios {
  with_three_way(() => {
    _ = ask("WALK p near 1 far & q near 1 far")
    wait(1s)
    for radio in ["p", "q"] {
      expect ask("WAIT {radio}") == ["PATH ap r 90.00 was 70.00 shared", "OK"]
    }

    _ = ask("WALK p far 0.1 far")
    expect ask("WAIT p") == ["OK"]
    _ = ask("WALK p far 60 far\nSTOP p")
    expect ask("WAIT q") == ["PATH ap r 90.00 was 70.00 shared", "OK"]
  })
}
