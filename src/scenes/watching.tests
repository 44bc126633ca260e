// WATCH.
import server/scenarios { wait }
import ../main { brief, change_notice, send, with_house }

test "a watcher sees other scripts' changes, and each step of a walk" with scenarios {
  with_house(() => {
    expect send("watcher", "WATCH\n") == "OK\n"
    wait(2h)  // That's longer than any other client may stay silent.
    reply = send("a", "LOSS router phone 60\n")
    expect send("watcher", "") == change_notice(reply)

    // Its own request is only reported in the reply.
    var seen = send("watcher", "WALK laptop hall 0.2 bedroom\nWAIT laptop\n")
    wait(1s)
    seen += send("watcher", "")
    expect brief(seen) == [
      "PATH router laptop 62.10 was 102.10 wanted 62.00",
      "PATH mesh laptop 63.15 was 90.05 wanted 63.00",
      "OK",
      "* STEP laptop 0.1",
      "* PATH router laptop 71.10 was 62.10 wanted 71.50",
      "* PATH mesh laptop 55.15 was 63.15 wanted 55.00",
      "* STEP laptop 0.2",
      "* PATH router laptop 81.10 was 71.10 wanted 81.00",
      "* PATH mesh laptop 46.75 was 55.15 wanted 47.00",
      "* END laptop arrived",
      "OK",
    ]
  })
}

test "a watcher hears of another's POWER, even if the radio had that power" with scenarios {
  with_house(() => {
    _ = send("watcher", "WATCH\n")
    reply = send("a", "POWER laptop 18\n")
    expect send("watcher", "") == """
      * CHANGE
      * RADIO laptop transmit 18.00 max_input -20.00
      * SIGNAL router -84.10 from laptop
      * SIGNAL mesh -72.05 from laptop

      """
    expect send("watcher", "POWER laptop 18\n") == reply
  })
}

test "a second WATCH adds nothing, and a LOSS that moves no relay is still a change"
    with scenarios {
  with_house(() => {
    for _ in 0..2 { expect send("watcher", "WATCH\n") == "OK\n" }
    first = send("a", "LOSS mesh laptop 60\n")
    second = send("a", "LOSS mesh laptop 60\n")
    expect second == """
      PATH mesh laptop 60.15 was 60.15 wanted 60.00
      SIGNAL mesh -42.15 from laptop
      SIGNAL laptop -43.15 from mesh
      OK

      """
    expect send("watcher", "") == change_notice(first) + change_notice(second)
  })
}
