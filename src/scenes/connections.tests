// How lines are read, and what ends a connection.
import server/scenarios { checkpoint, close, send_sigterm, wait, write_bytes }
import ../main { ask, change_notice, expect_refusal, send, with_house }

test "a command ignores case, and a name doesn't and has at most 40 characters" with scenarios {
  with_house(() => {
    expect_refusal("place Phone hall", "unknown_radio Phone")
    expect_refusal("PLACE phone Hall", "unknown_room Hall")
    expect_refusal("WAIT {"x".repeat(40)}", "unknown_radio {"x".repeat(40)}")
    expect_refusal("WAIT {"x".repeat(41)}", "usage WAIT radio")
    expect ask("Place phone hall").last() == "OK"
  })
}

test "a comment that isn't UTF-8 is ignored like any other" with scenarios {
  with_house(() => {
    reply = write_bytes("a", concat(["WATCH # 10 ", [0xb5], "W\n"]), 1s)  // That's Latin-1's µ.
    expect reply.bytes() == "OK\n" and not reply.is_closed()
  })
}

test "a line that's no command or too long closes the connection, and bad usage doesn't"
    with scenarios {
  with_house(() => {
    expect_refusal("RADIOS please", "usage RADIOS")

    reply = write_bytes("a", "DANCE\nRADIOS\n", 1s)
    expect reply.bytes() == "ERR unknown_command\n"
    expect reply.is_closed()

    not_text = write_bytes("c", [0xff, '\n'], 1s)
    expect not_text.bytes() == "ERR unknown_command\n" and not_text.is_closed()

    too_long = write_bytes("b", "x".repeat(5000) + "\n", 1s)
    expect too_long.bytes() == "ERR too_long\n" and too_long.is_closed()
  })
}

test "a last line with no line end is dropped" with scenarios {
  with_house(() => {
    before = send("a", "RELAYS\n")
    expect send("b", "LOSS mesh laptop 60") == ""
    close("b")
    wait(1s)
    expect send("a", "RELAYS\n") == before
  })
}

// ## Silences

test "a pause in the middle of a line doesn't end the connection" with scenarios {
  with_house(() => {
    expect send("watcher", "WATCH\n  ") == "OK\n" and send("a", "RAD") == ""
    wait(70s)
    radios = send("a", "IOS\n")
    expect radios.count("RADIO ") == 4 and radios.ends_with("\nOK\n")
    reply = send("a", "POWER laptop 18\n")
    expect reply.count("\n") == 4 and send("watcher", "") == change_notice(reply)
  })
}

test "wherever a silence begins, it may last an hour, or forever for a watcher" with scenarios {
  is_watching = each(false, true)
  pause = each(59m, 61m, 100h)
  request = "RADIOS # all\r\n"
  sent = each(0..request.size)
  with_house(() => {
    radios = send("a", request)
    _ = send("a", "{if is_watching { "WATCH" } else { "" }}\n{request[..sent]}")
    wait(pause)
    is_kept = is_watching or pause < 1h
    expect write_bytes("a", "", 1s).is_closed() != is_kept
    if is_kept { expect send("a", request[sent..]) == radios }
  })
}

test "part of a line can wait behind a WAIT of over an hour" with scenarios {
  sent = each(0, 3)
  with_house(() => {
    _ = send("a", "WALK phone hall 3700 hall\nWAIT phone\n{"RADIOS"[..sent]}")
    wait(3800s)
    expect send("a", "") == "OK\n" and send("a", "RADIOS\n"[sent..]).count("RADIO ") == 4
  })
}

// ## Shutting down

test "a shutdown ends a WAIT without saying that the walk arrived" with scenarios {
  with_house(() => {
    _ = ask("WALK phone lounge 60 bedroom\nWAIT phone")
    since = checkpoint()
    send_sigterm()
    expect since.exit_codes() == [0] and checkpoint().at - since.at < 2000
    reply = write_bytes("a", "", 1s)
    expect reply.bytes() == "" and reply.is_closed()
  })
}

test "a shutdown doesn't wait for an idle client" with scenarios {
  with_house(() => {
    expect ask("RADIOS").last() == "OK"
    expect send("b", "DANCE\n") == "ERR unknown_command\n"  // Nor for one that has yet to hang up.
    since = checkpoint()
    send_sigterm()
    expect since.exit_codes() == [0]
    elapsed_ms = checkpoint().at - since.at
    expect elapsed_ms < 1000
  })
}
