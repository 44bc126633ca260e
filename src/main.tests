// These tests run the real main on a simulated network and clock, with the sample house.
import server/scenarios { checkpoint, send_sigterm, write_bytes }
import ./samples

fn with_server(scenario: fn()) {
  scenarios.run(
    main,
    settings: ["--listen", "127.0.0.1:8090", "--rack", "rack.json"],
    files: [("rack.json", samples.house_json)],
    scenario,
  )
}

// Sends text on the named connection, which stays open, and returns what arrives within a second.
fn send(connection: Str, text: Str) -> Text {
  write_bytes(connection, text, 1s).bytes().utf8_lossy()
}

test "RADIOS lists the radios in the rack file" with scenarios {
  with_server(() => {
    expect send("a", "# a comment\n\nradios\r\n") == """
      RADIO router transmit 20.00 max_input -20.00
      RADIO mesh transmit 17.00 max_input -20.00
      RADIO phone transmit 15.00 max_input -25.00
      RADIO laptop transmit 18.00 max_input -20.00
      OK

      """
  })
}

test "only a line that isn't a command closes the connection" with scenarios {
  with_server(() => {
    expect send("a", "RADIOS please\n") == "ERR usage RADIOS\n"

    reply = write_bytes("a", "DANCE\nRADIOS\n", 1s)
    expect reply.bytes() == "ERR unknown_command\n"
    expect reply.is_closed()

    expect send("b", "x".repeat(5000) + "\n") == "ERR too_long\n"
  })
}

test "a shutdown doesn't wait for an idle client" with scenarios {
  with_server(() => {
    expect send("a", "RADIOS\n").ends_with("OK\n")
    since = checkpoint()
    send_sigterm()
    expect since.exit_codes() == [0]
    elapsed_ms = checkpoint().at - since.at
    expect elapsed_ms < 1000
  })
}
