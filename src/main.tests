// These tests run the real main on a simulated network and clock, with the sample racks.
import json
import tasks
import server/scenarios { checkpoint, close, send_sigterm, wait, write_bytes }
import ./samples

fn with_server(scenario: fn()) { with_rack(samples.house_json, scenario) }

fn with_rack(rack_json: Str, scenario: fn()) {
  scenarios.run(
    main,
    settings: ["--listen", "127.0.0.1:8090", "--rack", "rack.json"],
    files: [("rack.json", rack_json)],
    scenario,
  )
}

// Sends text on the named connection, which stays open, and returns what arrives within a second.
fn send(connection: Str, text: Str) -> Text {
  write_bytes(connection, text, 1s).bytes().utf8_lossy()
}

test "RADIOS lists the radios in the rack file" with scenarios {
  with_server(() => {
    expect send("a", "# a comment\n\nradios\r\n") == """
      RADIO router transmit 20.00 max_input -20.00
      RADIO mesh transmit 17.00 max_input -20.00
      RADIO phone transmit 15.00 max_input -25.00
      RADIO laptop transmit 18.00 max_input -20.00
      OK

      """
  })
}

test "PARTS shows what a path's loss is made of, from the end that's named first" with scenarios {
  with_server(() => {
    expect send("a", "PARTS phone router\n") == """
      PART cable phone~phone-split.common 0.85
      PART splitter phone-split.1 3.10
      PART cable a1.b~phone-split.1 0.35
      PART attenuator a1 64.70
      PART cable router-split.1~a1.a 0.25
      PART splitter router-split.1 3.20
      PART cable trunk.b~router-split.common 0.30
      PART attenuator trunk 31.00
      PART cable router~trunk.a 0.45
      PATH router phone 104.20
      SIGNAL router -89.20 from phone
      SIGNAL phone -84.20 from router
      OK

      """
    expect send("a", "PARTS phone laptop\n") == "ERR no_path phone laptop\n"
    expect send("a", "PARTS phone phone\n") == "ERR no_path phone phone\n"
    expect send("a", "PARTS phone tv\n") == "ERR unknown_radio tv\n"
  })
}

test "a spare leg is terminated, and a signal just under 0 dBm keeps its sign" with scenarios {
  rack_json = """
    \{"radios": [\{"name": "a", "transmit_dbm": 3.5, "max_input_dbm": 0},
                \{"name": "b", "transmit_dbm": 3.55, "max_input_dbm": 0}],
     "splitters": [\{"name": "split", "leg_loss_db": [9, 3.25]}],
     "cables": [\{"from": "split.2", "to": "a", "loss_db": 0.1},
                \{"from": "split.common", "to": "b", "loss_db": 0.2}]}
    """
  with_rack(rack_json, () => {
    expect send("a", "PARTS a b\n") == """
      PART cable split.2~a 0.10
      PART splitter split.2 3.25
      PART cable split.common~b 0.20
      PATH a b 3.55
      SIGNAL a 0.00 from b
      SIGNAL b -0.05 from a
      OK

      """
  })
}

test "the rack starts with every relay in" with scenarios {
  with_server(() => {
    relays = send("a", "RELAYS\n")
    expect relays.starts_with(
      "RELAY trunk 1 in 10.00\nRELAY trunk 2 in 20.20\nRELAY a1 1 in 0.50\n"
    )
    expect relays.count(" in ") == 32 and relays.count(" out ") == 0
    expect send("a", "PATHS\n").count("PATH ") == 4
  })
}

test "LOSS shows the switches, and the effect on a path that shares them" with scenarios {
  with_server(() => {
    _ = send("a", "LOSS router laptop 41.1\n")
    expect send("b", "LOSS laptop router 40.2\n") == """
      SWITCH a2 1 in
      SWITCH a2 3 in
      SWITCH a2 4 in
      SWITCH trunk 1 out
      PATH router phone 94.20 was 104.20 shared
      SIGNAL router -79.20 from phone
      SIGNAL phone -74.20 from router
      PATH router laptop 40.10 was 41.10 wanted 40.20
      SIGNAL router -22.10 from laptop
      SIGNAL laptop -20.10 from router
      OK

      """
  })
}

test "a loss that would overload a receiver is refused, and nothing moves" with scenarios {
  with_server(() => {
    before = send("a", "RELAYS\n")
    expect send("a", "LOSS router phone 44\n") == "ERR overload phone\n"
    expect send("a", "RELAYS\n") == before
  })
}

test "a loss has to be from 0 to 1000 dB, in hundredths" with scenarios {
  with_server(() => {
    for wanted in ["-1", "1000.01", "60.001", "NaN", "99999999999999999999999", ""] {
      expect send("a", "LOSS router phone {wanted}\n") == "ERR usage LOSS radio radio dB\n"
    }
  })
}

fn path_lines(reply: Str) -> List<Text> {
  reply.lines().filter(line => line.starts_with("PATH ")).map(line => "{line}")
}

test "a miss of more than 1 dB moves a fine shared attenuator" with scenarios {
  // 48.5 is a tie between 48 and 49.
  wanted = each("49.00", "48.50")
  with_rack(samples.fork_json, () => {
    expect path_lines(send("a", "LOSS ap p {wanted}\n"))
      == ["PATH ap p 49.00 was 94.00 wanted {wanted}", "PATH ap q 79.00 was 94.00 shared"]
  })
}

test "a miss of exactly 1 dB disturbs no other path" with scenarios {
  with_rack(samples.fork_json, () => {
    expect path_lines(send("a", "LOSS ap p 63\n")) == ["PATH ap p 64.00 was 94.00 wanted 63.00"]
    expect path_lines(send("a", "LOSS ap p 62.99\n"))
      == ["PATH ap p 63.00 was 64.00 wanted 62.99", "PATH ap q 93.00 was 94.00 shared"]
  })
}

test "a second look that would change a walk's path is refused as busy" with scenarios {
  with_rack(samples.fork_json, () => {
    expect path_lines(send("a", "WALK q far 60 far\n"))
      == ["PATH ap p 90.00 was 94.00 shared", "PATH ap q 90.00 was 94.00 wanted 90.00"]
    before = send("a", "RELAYS\n")
    expect send("a", "LOSS ap p 49\n") == "ERR busy q\n"
    expect send("a", "RELAYS\n") == before
    expect path_lines(send("a", "LOSS ap p 60.5\n")) == ["PATH ap p 60.00 was 90.00 wanted 60.50"]
    expect send("a", "STOP q\nWAIT q\n") == "OK\nERR stopped\n"
  })
}

test "a second look that would overload is refused, though the first choice was safe"
    with scenarios {
  // With the shared attenuator on 7 in place of 31, p would be at 40 and q at 10.
  with_rack(samples.fork_json, () => {
    expect send("a", "LOSS ap q 34\n").ends_with("OK\n")
    before = send("a", "RELAYS\n")
    for request in ["LOSS ap p 40", "PLACE p near", "WALK p far 1 near"] {
      expect send("a", "{request}\n") == "ERR overload ap\n"
    }

    expect send("a", "RELAYS\n") == before
  })
}

test "each step of a walk gets a second look" with scenarios {
  with_rack(samples.fork_json, () => {
    _ = send("watcher", "WATCH\n")
    expect path_lines(send("a", "WALK p near 1 far 1 near\n"))
      == ["PATH ap p 40.00 was 94.00 wanted 40.00", "PATH ap q 70.00 was 94.00 shared"]
    wait(2s)
    made = send("watcher", "").lines().filter_map(line => line.strip_prefix("* PATH ap p "))
    expect made.map(line => "{line.cut(' ').0}")
      == List.filled_by(21, step => "{90 - 5 * (step - 10).abs()}.00")
    expect path_lines(send("a", "PATHS\n")) == ["PATH ap p 40.00", "PATH ap q 70.00"]
  })
}

test "PLACE sets a radio's path to each access point" with scenarios {
  with_server(() => {
    expect send("a", "ROOMS\n").starts_with("ROOM lounge router 48.00 mesh 78.00\nROOM hall ")
    expect path_lines(send("a", "PLACE laptop hall\n")) == [
      "PATH router laptop 62.10 was 102.10 wanted 62.00",
      "PATH mesh laptop 63.15 was 90.05 wanted 63.00",
    ]
    expect send("a", "PLACE laptop moon\n") == "ERR unknown_room moon\n"
    expect send("a", "PLACE router hall\n") == "ERR no_path router hall\n"

    // The path to the mesh would be safe, but it doesn't move either.
    before = send("a", "RELAYS\n")
    expect send("a", "PLACE laptop cupboard\n") == "ERR overload router\n"
    expect send("a", "RELAYS\n") == before
  })
}

test "of two requests that are only safe apart, one is refused" with scenarios {
  with_server(() => {
    requests = ["LOSS router phone 46.5\n", "LOSS mesh phone 43.5\n"]
    replies = simulate(only: [], () => tasks.map_index(2, i => send("client-{i}", requests[i])))
    expect replies.count(reply => reply.ends_with("OK\n")) == 1
    expect replies.count(reply => reply == "ERR overload phone\n") == 1
  })
}

fn phone_losses() -> List<Text> {
  path_lines(send("reader", "PATHS\n")).filter(line => line.contains(" phone "))
}

test "a walk goes on after its script has gone, and stays in its last room" with scenarios {
  with_server(() => {
    expect send("a", "WALK phone lounge 2 hall 2 hall 2 bedroom\n").ends_with("OK\n")
    close("a")
    wait(3s)
    expect phone_losses() == ["PATH router phone 62.10", "PATH mesh phone 62.95"]
    expect send("b", "PLACE phone hall\n") == "ERR busy phone\n"
    wait(3s)
    expect phone_losses() == ["PATH router phone 81.00", "PATH mesh phone 47.00"]
    expect send("b", "PLACE phone hall\n").ends_with("OK\n")
  })
}

test "STOP leaves a radio where it has got to" with scenarios {
  with_server(() => {
    _ = send("a", "WALK phone lounge 10 bedroom\n")
    wait(5s)
    expect send("b", "STOP phone\n") == "OK\n"
    stopped_at = phone_losses()
    expect stopped_at[0].starts_with("PATH router phone 6")
    wait(10s)
    expect phone_losses() == stopped_at
    expect send("b", "STOP phone\nSTOP tv\n") == "ERR not_walking phone\nERR unknown_radio tv\n"
  })
}

// Returns what arrives for a script of three requests, and how many milliseconds that takes.
fn run_timed(script: Str) -> (Text, Int) {
  since = checkpoint()
  reply =
    scenarios.write_bytes_until("a", script, 100s, it => it.bytes().utf8_lossy().count("OK\n") == 3)
  (reply.bytes().utf8_lossy(), checkpoint().at - since.at)
}

test "WAIT holds a script's next request until the walk arrives, on time" with scenarios {
  with_server(() => {
    expect send("a", "WAIT phone\n") == "ERR not_walking phone\n"
    (_, overhead_ms) = run_timed("RADIOS\nRADIOS\nPATHS\n")
    (reply, elapsed_ms) = run_timed("WALK phone lounge 50 bedroom\nWAIT phone\nPATHS\n")
    expect reply.contains("OK\nOK\nPATH router phone 81.00\n")
    expect (elapsed_ms - overhead_ms - 50_000).abs() <= 1  // The test's clock is read in whole ms.
    expect send("b", "WAIT phone\n") == "OK\n"
  })
}

test "each waiter hears how its own walk ended, even if another starts at once" with scenarios {
  with_server(() => {
    _ = send("a", "WALK phone lounge 60 bedroom\n")
    expect send("b", "WAIT phone\n") == "" and send("c", "WAIT phone\n") == ""
    _ = simulate(only: [], () => send("a", "STOP phone\nWALK phone hall 0.1 lounge\n"))
    expect send("b", "") == "ERR stopped\n" and send("c", "") == "ERR stopped\n"
  })
}

const laptop_disturbed = """
  PATH router laptop 50.10 was 40.10 shared
  SIGNAL router -32.10 from laptop
  SIGNAL laptop -30.10 from router

  """

test "WAIT lists the other paths that the steps changed, until the next walk" with scenarios {
  with_server(() => {
    _ = send("a", "LOSS router laptop 40.2\nWALK phone hall 1 garden\n")
    wait(1s)
    expect send("a", "WAIT phone\n") == laptop_disturbed + "OK\n"

    // Neither a walk that's refused nor another radio's begins a new list.
    expect send("a", "WALK phone hall 1 cupboard\n") == "ERR overload router\n"
    _ = send("a", "WALK laptop hall 0.1 hall\n")
    expect send("a", "WAIT laptop\n") == "OK\n"
    _ = send("a", "LOSS router laptop 60.1\n")
    expect send("b", "WAIT phone\n") == """
      PATH router laptop 60.10 was 40.10 shared
      SIGNAL router -42.10 from laptop
      SIGNAL laptop -40.10 from router
      OK

      """

    _ = send("a", "WALK phone garden 1 hall\n")
    wait(1s)
    expect send("a", "WAIT phone\n") == "OK\n"
  })
}

test "WAIT lists a path once, even if it's back where the first placing left it" with scenarios {
  with_rack(samples.fork_json, () => {
    _ = send("a", "WALK p near 1 far 1 near\n")
    var reply = send("a", "WAIT p\n")
    wait(2s)
    reply += send("a", "")
    expect reply == """
      PATH ap q 70.00 was 70.00 shared
      SIGNAL ap -60.00 from q
      SIGNAL q -60.00 from ap
      OK

      """
  })
}

test "WAIT gives a path's loss from just before the first step that changed it" with scenarios {
  with_server(() => {
    _ = send("a", "LOSS router laptop 40.2\nWALK phone hall 5 hall 1 garden\n")
    expect send("a", "LOSS router laptop 45.1\n").ends_with("OK\n")
    wait(6s)
    expect path_lines(send("a", "WAIT phone\n")) == ["PATH router laptop 55.10 was 45.10 shared"]
  })
}

test "each waiter gets a stopped walk's list, even if another starts at once" with scenarios {
  requests = each("STOP phone\n", "STOP phone\nWALK phone lounge 0.1 hall\n")
  with_server(() => {
    _ = send("a", "LOSS router laptop 40.2\nWALK phone hall 1 garden 60 garden\n")
    expect send("b", "WAIT phone\n") == "" and send("c", "WAIT phone\n") == ""
    wait(2s)
    _ = simulate(only: [], () => send("a", requests))
    for waiter in ["b", "c"] {
      expect send(waiter, "") == laptop_disturbed + "ERR stopped\n"
    }
  })
}

test "WAIT lists what the steps changed before one was refused, and not that one" with scenarios {
  with_rack(samples.fork_json, () => {
    _ = send("a", "WALK p far 5 far 1 near\nLOSS ap q 30\n")
    wait(6s)

    // The steps take q to 25 and then toward 20, where ap would be overloaded.
    reply = send("a", "WAIT p\n")
    expect path_lines(reply) == ["PATH ap q 25.00 was 30.00 shared"]
    expect reply.ends_with("ERR overload ap\n")
  })
}

test "a walk stops short of an overload that came about after it started" with scenarios {
  with_rack(samples.house_json.replace(`"transmit_dbm": 18`, `"transmit_dbm": 21`), () => {
    // This louder laptop leaves the router almost no room for the phone's signal in the lounge.
    expect send("a", "WALK phone garden 10 lounge\nLOSS router laptop 41.1\n").count("OK\n") == 2
    wait(10s)
    expect send("a", "WAIT phone\n") == "HELD 6\nERR overload router\n"
    expect send("a", "PLACE phone garden\n").ends_with("OK\n")
  })
}

test "a watcher sees other scripts' changes, and each step of a walk" with scenarios {
  with_server(() => {
    expect send("watcher", "WATCH\n") == "OK\n"
    wait(2h)  // That's longer than any other client may stay silent.
    reply = send("a", "LOSS router phone 60\n")
    starred = reply.trim_suffix("OK\n").lines().map(line => "* {line}\n")
    expect send("watcher", "") == "* CHANGE\n" + starred.join("")

    // Its own request is only reported in the reply.
    var seen = send("watcher", "WALK laptop hall 0.2 bedroom\nWAIT laptop\n")
    wait(1s)
    seen += send("watcher", "")
    expect seen.lines().filter(line => not line.contains("SWITCH") and not line.contains("SIGNAL"))
      == [
        "PATH router laptop 62.10 was 102.10 wanted 62.00",
        "PATH mesh laptop 63.15 was 90.05 wanted 63.00",
        "OK",
        "* STEP laptop 0.1",
        "* PATH router laptop 71.10 was 62.10 wanted 71.50",
        "* PATH mesh laptop 55.15 was 63.15 wanted 55.00",
        "* STEP laptop 0.2",
        "* PATH router laptop 81.10 was 71.10 wanted 81.00",
        "* PATH mesh laptop 46.75 was 55.15 wanted 47.00",
        "* END laptop arrived",
        "OK",
      ]
  })
}

test "a walk needs a time in tenths of a second before each further room" with scenarios {
  with_server(() => {
    for rest in ["", "1", "0 hall", "-1 hall", "0.05 hall", "86400.1 hall", "1 hall 1", "hall 1"] {
      expect send("a", "WALK phone lounge {rest}\n").starts_with("ERR usage WALK ")
    }
  })
}

test "of two walks that share an attenuator and start at once, one is refused" with scenarios {
  with_server(() => {
    radios = ["phone", "laptop"]
    replies = simulate(
      only: [],
      () => tasks.map_index(2, i => send(radios[i], "WALK {radios[i]} lounge 60 hall\n")),
    )
    expect replies.count(reply => reply.ends_with("OK\n")) == 1
    expect replies.count(reply => reply.starts_with("ERR busy ")) == 1
  })
}

test "only a line that isn't a command closes the connection" with scenarios {
  with_server(() => {
    expect send("a", "RADIOS please\n") == "ERR usage RADIOS\n"

    reply = write_bytes("a", "DANCE\nRADIOS\n", 1s)
    expect reply.bytes() == "ERR unknown_command\n"
    expect reply.is_closed()

    not_text = write_bytes("c", [0xff, '\n'], 1s)
    expect not_text.bytes() == "ERR unknown_command\n" and not_text.is_closed()

    expect send("b", "x".repeat(5000) + "\n") == "ERR too_long\n"
  })
}

test "a comment that isn't UTF-8 is ignored like any other" with scenarios {
  with_server(() => {
    reply = write_bytes("a", concat(["WATCH # 10 ", [0xb5], "W\n"]), 1s)  // That's Latin-1's µ.
    expect reply.bytes() == "OK\n" and not reply.is_closed()
  })
}

test "a pause in the middle of a line doesn't end the connection" with scenarios {
  with_server(() => {
    expect send("watcher", "WATCH\n  ") == "OK\n" and send("a", "RAD") == ""
    wait(70s)
    radios = send("a", "IOS\n")
    expect radios.count("RADIO ") == 4 and radios.ends_with("\nOK\n")
    starred = send("a", "POWER laptop 18\n").trim_suffix("OK\n").lines().map(line => "* {line}\n")
    expect starred.size == 3 and send("watcher", "") == "* CHANGE\n" + starred.join("")
  })
}

test "wherever a silence begins, it may last an hour, or forever for a watcher" with scenarios {
  is_watching = each(false, true)
  pause = each(59m, 61m, 100h)
  request = "RADIOS # all\r\n"
  sent = each(0..request.size)
  with_server(() => {
    radios = send("a", request)
    _ = send("a", "{if is_watching { "WATCH" } else { "" }}\n{request[..sent]}")
    wait(pause)
    is_kept = is_watching or pause < 1h
    expect write_bytes("a", "", 1s).is_closed() != is_kept
    if is_kept { expect send("a", request[sent..]) == radios }
  })
}

test "part of a line can wait behind a WAIT of over an hour" with scenarios {
  sent = each(0, 3)
  with_server(() => {
    _ = send("a", "WALK phone hall 3700 hall\nWAIT phone\n{"RADIOS"[..sent]}")
    wait(3800s)
    expect send("a", "") == "OK\n" and send("a", "RADIOS\n"[sent..]).count("RADIO ") == 4
  })
}

test "a last line with no line end is dropped" with scenarios {
  with_server(() => {
    before = send("a", "RELAYS\n")
    expect send("b", "LOSS mesh laptop 60") == ""
    close("b")
    wait(1s)
    expect send("a", "RELAYS\n") == before
  })
}

test "a shutdown ends a WAIT without saying that the walk arrived" with scenarios {
  with_server(() => {
    _ = send("a", "WALK phone lounge 60 bedroom\nWAIT phone\n")
    since = checkpoint()
    send_sigterm()
    expect since.exit_codes() == [0] and checkpoint().at - since.at < 2000
    reply = write_bytes("a", "", 1s)
    expect reply.bytes() == "" and reply.is_closed()
  })
}

test "a shutdown doesn't wait for an idle client" with scenarios {
  with_server(() => {
    expect send("a", "RADIOS\n").ends_with("OK\n")
    expect send("b", "DANCE\n") == "ERR unknown_command\n"  // Nor for one that has yet to hang up.
    since = checkpoint()
    send_sigterm()
    expect since.exit_codes() == [0]
    elapsed_ms = checkpoint().at - since.at
    expect elapsed_ms < 1000
  })
}

test "a bad rack file stops the server from starting" with scenarios {
  (from, to) = each(
    (`"transmit_dbm": 20`, `"transmit_dbm": 90`),  // It overloads the phone with every relay in.
    (`"trunk.a"`, `"trunk.c"`),
    (`"splitters"`, `"spliters"`),
    ("0.45", "0.455"),
    ("0.45", "-1"),
  )
  files = [("rack.json", samples.house_json.replace(from, to).bytes)]
  scenarios.run(main, autostart: false, files: files, () => {
    since = checkpoint()
    scenarios.start(["--listen", "127.0.0.1:8090", "--rack", "rack.json"])
    expect since.exit_codes() == [2]
  })
}

// ## Joined requests

// The lines of a reply or of some notices, without those of switches and signals.
fn brief(text: Str) -> List<Text> {
  kept = text.lines().filter(line => not line.contains("SWITCH ") and not line.contains("SIGNAL "))
  kept.map(line => "{line}")
}

fn ask(request: Str) -> List<Text> { brief(send("a", "{request}\n")) }

// The refusal is the whole reply, no relay moves, and the connection stays open.
fn expect_refusal(request: Str, reason: Str) {
  before = send("a", "RELAYS\n")
  expect send("a", "{request}\n") == "ERR {reason}\n"
  expect send("a", "RELAYS\n") == before
}

test "a joined LOSS holds one path in place while the trunk moves for another" with scenarios {
  with_server(() => {
    _ = ask("PLACE phone lounge")
    expect_refusal("LOSS router laptop 40.2", "overload router")
    expect ask("LOSS router laptop 40.2 & phone router 48") == [
      "PATH router phone 48.20 was 48.00 wanted 48.00",
      "PATH router laptop 40.10 was 102.10 wanted 40.20",
      "OK",
    ]
  })
}

test "a joined PLACE is one change, with its paths in the order of PATHS" with scenarios {
  with_server(() => {
    _ = send("watcher", "WATCH\n")
    lines: List<Text> = [
      "PATH router phone 62.10 was 104.20 wanted 62.00",
      "PATH router laptop 48.10 was 102.10 wanted 48.00",
      "PATH mesh phone 62.95 was 104.45 wanted 63.00",
      "PATH mesh laptop 78.05 was 90.05 wanted 78.00",
    ]
    expect ask("PLACE laptop lounge & phone hall") == lines + ["OK"]
    expect brief(send("watcher", "")) == ["* CHANGE"] + lines.map(line => "* {line}")
  })
}

test "a joined LOSS or PLACE gets the first refusal that applies" with scenarios {
  with_server(() => {
    for parts in ["phone hall &", "& phone hall", "phone hall & & laptop hall", "tv hall & phone"] {
      expect_refusal("PLACE {parts}", "usage PLACE radio room")
    }

    expect_refusal("PLACE phone hall &laptop hall", "usage PLACE radio room")
    expect_refusal("LOSS tv phone 60 & mesh phone -1", "usage LOSS radio radio dB")
    expect_refusal("PARTS router phone & mesh phone", "usage PARTS radio radio")
    expect_refusal("PLACE phone hall & phone attic & tablet hall", "unknown_room attic")
    expect_refusal("LOSS phone laptop 60 & tv phone 60", "no_path phone laptop")
    expect_refusal("PLACE phone hall & phone hall & tv hall", "unknown_radio tv")
    expect_refusal("PLACE phone hall & laptop cupboard", "overload router")

    _ = ask("WALK phone hall 60 hall")
    expect_refusal("LOSS phone mesh 60 & mesh phone 60", "twice mesh phone")
    expect_refusal("PLACE phone hall & laptop hall & phone garden", "twice router phone")
    expect_refusal(
      "PLACE laptop hall & laptop hall & phone hall & phone hall",
      "twice router phone",
    )
    expect_refusal("PLACE laptop cupboard & phone hall", "busy phone")
  })
}

fn with_three_way(scenario: fn()) { with_rack(samples.three_way_json, scenario) }

test "parts are in conflict only if one misses by over 1 dB more than alone" with scenarios {
  with_three_way(() => {
    expect_refusal("LOSS ap p 43 & ap q 40", "conflict ap q")
    expect_refusal("PLACE p desk & q desk", "overload ap")
    expect ask("LOSS ap p 200 & ap q 64")
      == ["PATH ap p 94.00 was 94.00 wanted 200.00", "PATH ap q 64.00 was 94.00 wanted 64.00", "OK"]
    expect ask("LOSS ap p 42 & ap q 40") == [
      "PATH ap p 41.00 was 94.00 wanted 42.00",
      "PATH ap q 41.00 was 64.00 wanted 40.00",
      "PATH ap r 71.00 was 94.00 shared",
      "OK",
    ]
  })
}

test "the miss that a part would have alone isn't held against it" with scenarios {
  with_three_way(() => {
    // Both would get 41, and p alone would get 42 for the first and 43 for the second.
    expect ask("LOSS ap p 42.4 & ap q 40").first() == "PATH ap p 41.00 was 94.00 wanted 42.40"
    expect_refusal("LOSS ap p 42.51 & ap q 39.6", "conflict ap p")
  })
}

test "a loss that's out of range is in conflict by how far it is from the range's end"
    with scenarios {
  with_three_way(() => {
    // The range is 3 to 94. Alone, p would have every relay in, and q every relay out.
    expect_refusal("LOSS ap p 95 & ap q 2", "conflict ap p")
    expect ask("LOSS ap p 94.5 & ap q 92").first() == "PATH ap p 93.00 was 94.00 wanted 94.50"
  })
}

test "a conflict names the first such path, and comes after busy and before overload"
    with scenarios {
  with_three_way(() => {
    expect_refusal("LOSS r ap 46 & q ap 40 & p ap 43", "conflict ap q")
    expect_refusal("LOSS ap p 20 & ap q 10", "conflict ap p")
    _ = ask("WALK r far 60 far")
    expect_refusal("LOSS ap p 43 & ap q 40", "busy r")
  })
}

// ## Walking together

// The loss in each line about this path, as in "router phone", in a reply or in notices.
fn losses_of(lines: [Text], path: Str) -> List<Text> {
  lines.filter_map(line => line.cut_text("PATH {path} ").1).map(rest => "{rest.cut(' ').0}")
}

test "a joined WALK takes each step as one change, and lasts as long as its longest route"
    with scenarios {
  with_server(() => {
    _ = send("watcher", "WATCH\n")
    expect ask("WALK phone lounge 2 bedroom & laptop bedroom 1 hall").last() == "OK"
    expect ask("WAIT laptop") == []
    wait(2s)
    expect send("a", "") == "OK\n"

    notices = brief(send("watcher", ""))
    expect notices.size == 21 * 5 + 1 and notices.last() == "* END phone,laptop arrived"
    steps = notices[..21 * 5].chunks(5).list()
    paths = ["router phone", "router laptop", "mesh phone", "mesh laptop"]
    for step in 1..=20 {
      expect steps[step][0] == "* STEP phone,laptop {step / 10}.{step % 10}"
      for at, line in steps[step][1..] {
        expect line.starts_with("* PATH {paths[at]} ") and line.contains(" wanted ")
      }
    }

    expect [5, 10, 20].map(step => paths.flat_map(path => losses_of(steps[step], path)).join(" "))
      == ["56.50 71.10 70.35 55.15", "64.70 62.10 62.55 63.15", "81.00 62.10 47.00 63.15"]
  })
}

test "WAIT on a radio that has finished is answered when the whole walk ends" with scenarios {
  with_server(() => {
    (_, overhead_ms) = run_timed("RADIOS\nRADIOS\nPATHS\n")
    (_, elapsed_ms) =
      run_timed("WALK phone lounge 2 bedroom & laptop bedroom 1 hall\nWAIT laptop\nPATHS\n")
    expect (elapsed_ms - overhead_ms - 2000).abs() <= 1
  })
}

test "a radio that stands still keeps its loss while the trunk moves" with scenarios {
  with_server(() => {
    _ = ask("LOSS router laptop 40.2")
    _ = send("watcher", "WATCH\n")
    expect ask("WALK phone hall 1 garden & laptop lounge").last() == "OK"
    wait(1s)
    heard = send("watcher", "")
    expect heard.cut_text("* STEP ").1?.contains("SWITCH trunk ") == true
    expect losses_of(brief(heard), "router laptop") == List.filled(11, Text("48.10"))
    expect losses_of(brief(heard), "router phone").last() == "97.20"
    expect send("a", "WAIT phone\n") == "OK\n"
  })
}

test "a joined WALK gets the first refusal that applies" with scenarios {
  with_server(() => {
    usage = "usage WALK radio room seconds room [seconds room]..."
    for parts in ["phone hall & laptop hall", "phone hall 1 garden &", "tv hall 1 hall & phone"] {
      expect_refusal("WALK {parts}", usage)
    }

    expect_refusal("WALK phone hall 1 attic & tv hall", "unknown_room attic")
    expect_refusal("WALK phone hall 1 garden & laptop hall 0.5 cupboard", "overload router")
    expect ask("WAIT phone") == ["ERR not_walking phone"]

    _ = ask("WALK laptop hall 60 hall")
    expect_refusal("WALK laptop hall & phone hall 1 garden & laptop hall", "twice router laptop")
    expect_refusal("WALK phone cupboard & laptop hall 1 hall", "busy laptop")
  })
}

test "a conflict in a room refuses a walk, and one between rooms holds a step" with scenarios {
  with_three_way(() => {
    expect_refusal("WALK p near 1 far & q near", "conflict ap p")
    expect ask("WAIT p") == ["ERR not_walking p"]

    _ = send("watcher", "WATCH\n")
    expect ask("WALK p near 3 mid & q near").last() == "OK"
    wait(1s)
    notices = brief(send("watcher", ""))
    for path in ["ap p", "ap q"] {
      expect losses_of(notices, path) == ["40.00", "40.00", "41.00", "42.00"]
    }

    expect notices.has("* HELD p,q 0.4 conflict ap p")

    // p can only have q's loss or 30 more, so the steps at which it wants 44 to 67 are held.
    wait(2s)
    expect ask("WAIT q") == ["HELD 24", "PATH ap r 70.00 was 70.00 shared", "OK"]
  })
}

test "the earliest check that fails refuses a walk, with the others wherever they'd be"
    with scenarios {
  with_three_way(() => {
    // Every room of these is fine with any other, but q is on 55 when p reaches its second.
    expect_refusal("WALK p near 1 mid & q near 2 mid", "conflict ap p")
    expect_refusal("WALK p near 1 desk 1 far & q near 1 desk", "overload ap")
    expect_refusal("WALK p near 1 far 1 desk & q near 1 near 1 desk", "conflict ap p")
  })
}

test "each radio keeps its walk's list until its own next walk" with scenarios {
  with_three_way(() => {
    _ = ask("WALK p near 1 far & q near 1 far")
    wait(1s)
    for radio in ["p", "q"] {
      expect ask("WAIT {radio}") == ["PATH ap r 90.00 was 70.00 shared", "OK"]
    }

    _ = ask("WALK p far 0.1 far")
    expect ask("WAIT p") == ["OK"]
    _ = ask("WALK p far 60 far\nSTOP p")
    expect ask("WAIT q") == ["PATH ap r 90.00 was 70.00 shared", "OK"]
  })
}

test "busy names a walk's first radio, and STOP on any radio stops them all" with scenarios {
  with_three_way(() => {
    _ = ask("WALK q far & p far 60 far")
    for request in ["PLACE p near", "LOSS ap r 49", "WALK r far 1 far"] {
      expect_refusal(request, "busy q")
    }

    expect ask("LOSS ap r 60") == ["PATH ap r 60.00 was 90.00 wanted 60.00", "OK"]
    expect send("on-p", "WAIT p\n") == "" and send("on-q", "WAIT q\n") == ""
    expect ask("STOP p\nWAIT q\nSTOP q") == ["OK", "ERR stopped", "ERR not_walking q"]
    expect send("on-p", "") == "ERR stopped\n" and send("on-q", "") == "ERR stopped\n"
  })
}

test "of two joined walks that start at once, one gets all its radios and the other none"
    with scenarios {
  with_three_way(() => {
    requests = ["WALK p far 60 far & q far\n", "WALK r mid & q mid 60 mid\n"]
    replies = simulate(only: [], () => tasks.map_index(2, i => send("client-{i}", requests[i])))
    stops = ask("STOP p\nSTOP r")
    if replies[0].ends_with("OK\n") {
      expect replies[1] == "ERR busy p\n" and stops == ["OK", "ERR not_walking r"]
    } else {
      expect replies[0] == "ERR busy r\n" and stops == ["ERR not_walking p", "OK"]
    }
  })
}

// ## Transmit power

test "POWER sets one radio's power for every connection, and moves no relay" with scenarios {
  with_server(() => {
    relays = send("a", "RELAYS\n")
    expect send("a", "POWER router 14\n") == """
      RADIO router transmit 14.00 max_input -20.00
      SIGNAL phone -90.20 from router
      SIGNAL laptop -88.10 from router
      OK

      """
    expect send("a", "RELAYS\n") == relays
    expect send("b", "RADIOS\n") == """
      RADIO router transmit 14.00 max_input -20.00
      RADIO mesh transmit 17.00 max_input -20.00
      RADIO phone transmit 15.00 max_input -25.00
      RADIO laptop transmit 18.00 max_input -20.00
      OK

      """
  })
}

test "a device's power can be set, and can be negative" with scenarios {
  with_server(() => {
    _ = ask("PLACE phone hall")
    expect send("a", "POWER phone -3.25\n") == """
      RADIO phone transmit -3.25 max_input -25.00
      SIGNAL router -65.35 from phone
      SIGNAL mesh -66.20 from phone
      OK

      """
    expect send("a", "PARTS router phone\n").ends_with("""
      PATH router phone 62.10
      SIGNAL router -65.35 from phone
      SIGNAL phone -42.10 from router
      OK

      """)
  })
}

test "a later LOSS shows the new power" with scenarios {
  with_server(() => {
    _ = ask("power mesh 23")
    reply = send("a", "LOSS mesh laptop 60\n")
    expect reply.starts_with("SWITCH ")
    expect reply.lines().filter(line => not line.starts_with("SWITCH ")) == [
      "PATH mesh laptop 60.15 was 90.05 wanted 60.00",
      "SIGNAL mesh -42.15 from laptop",
      "SIGNAL laptop -37.15 from mesh",
      "OK",
    ]
  })
}

test "a watcher hears of another's POWER, even if the radio had that power" with scenarios {
  with_server(() => {
    _ = send("watcher", "WATCH\n")
    reply = send("a", "POWER laptop 18\n")
    expect send("watcher", "") == """
      * CHANGE
      * RADIO laptop transmit 18.00 max_input -20.00
      * SIGNAL router -84.10 from laptop
      * SIGNAL mesh -72.05 from laptop

      """
    expect send("watcher", "POWER laptop 18\n") == reply
  })
}

test "a walk goes on through a POWER, and its later steps show the new strengths" with scenarios {
  (request, at_router, at_phone) =
    each(("POWER router 10", "-66.00", "-71.00"), ("POWER phone 5", "-76.00", "-61.00"))
  with_server(() => {
    _ = send("watcher", "WATCH\n")
    _ = send("walker", "WALK phone lounge 2 bedroom\n")
    expect ask(request).last() == "OK"
    wait(2s)
    heard = send("watcher", "")
    expect heard.count("* STEP phone ") == 20 and heard.ends_with("* END phone arrived\n")
    last_step = heard.cut_text("* STEP phone 2.0\n").1 else panic("there are 20 steps")
    expect losses_of(brief(last_step), "router phone") == ["81.00"]
    expect last_step.contains(
      "* SIGNAL router {at_router} from phone\n* SIGNAL phone {at_phone} from router\n"
    )
  })
}

test "WAIT shows the power that a radio has when the reply is made" with scenarios {
  with_server(() => {
    _ = ask("LOSS router laptop 40.2\nWALK phone hall 1 garden")
    wait(1s)
    _ = ask("POWER laptop 8")
    expect send("a", "WAIT phone\n") == laptop_disturbed.replace("-32.10", "-42.10") + "OK\n"
  })
}

// The same as `expect_refusal`, and no power changes and no watcher is told.
fn expect_power_refusal(arguments: Str, reason: Str) {
  before = send("a", "RADIOS\n")
  _ = send("watcher", "WATCH\n")
  expect_refusal("POWER {arguments}", reason)
  expect send("a", "RADIOS\n") == before and send("watcher", "") == ""
}

test "POWER takes one known radio, and -200 to 200 dBm in hundredths" with scenarios {
  with_server(() => {
    for rest in ["", "loud", "14.125", "-200.01", "200.01", "14 & mesh 14"] {
      expect_power_refusal("router {rest}", "usage POWER radio dBm")
    }

    expect_power_refusal("tablet 201", "usage POWER radio dBm")
    expect_power_refusal("tablet 10", "unknown_radio tablet")
    expect_power_refusal("trunk 10", "unknown_radio trunk")
    expect ask("POWER router -200") == ["RADIO router transmit -200.00 max_input -20.00", "OK"]
  })
}

test "a radio that nothing hears can have any power" with scenarios {
  alone = `{"radios": [{"name": "a", "transmit_dbm": 0, "max_input_dbm": 0}], "cables": []}`
  with_rack(alone, () => {
    expect send("a", "POWER a 200\n") == "RADIO a transmit 200.00 max_input 0.00\nOK\n"
  })
}

test "a POWER that would overload a receiver is refused" with scenarios {
  with_server(() => {
    expect_power_refusal("router 200", "overload phone")  // The laptop would be overloaded too.

    // The phone is 48.00 from the router, and its limit of -25 has to cover the mesh as well.
    _ = ask("PLACE phone lounge")
    expect_power_refusal("router 30", "overload phone")
    expect_power_refusal("router 23", "overload phone")
    expect ask("POWER router 22.99").last() == "OK"
  })
}

test "later requests are checked for overloads at the new power" with scenarios {
  with_server(() => {
    expect ask("POWER router 30").last() == "OK"
    for request in ["LOSS router phone 48", "PLACE phone lounge", "WALK phone hall 1 lounge"] {
      expect_refusal(request, "overload phone")
    }

    // The cupboard is an overload at the powers in the rack file.
    _ = ask("POWER router 0\nPOWER phone 0")
    expect ask("PLACE phone cupboard").last() == "OK"
    expect_power_refusal("router 20", "overload phone")
  })
}

test "a walk stops short of an overload that a POWER has put in its way" with scenarios {
  with_server(() => {
    _ = ask("WALK phone garden 10 lounge")
    expect ask("POWER router 30").last() == "OK"
    wait(10s)
    expect ask("WAIT phone") == ["HELD 14", "ERR overload phone"]

    // The next step would take the router's signal over the phone's limit, at under 55 dB.
    expect phone_losses()[0].starts_with("PATH router phone 55.")
  })
}

test "of a POWER and another request that are only safe apart, one is refused" with scenarios {
  requests = ["POWER router 79\n", each("POWER mesh 68\n", "PLACE phone hall\n")]
  with_server(() => {
    replies = simulate(only: [], () => tasks.map_index(2, i => send("client-{i}", requests[i])))
    expect replies.count(reply => reply.ends_with("OK\n")) == 1
    expect replies.count(reply => reply == "ERR overload phone\n") == 1
  })
}

// ## Held steps

fn add_room(house_json: Str, name: Str, router: Int, mesh: Int) -> Text {
  room = "\{\"name\": \"{name}\", \"loss_db\": \{\"router\": {router}, \"mesh\": {mesh}}}"
  house_json.replace(`"rooms": [`, `"rooms": [` + room + ", ")
}

// The first line of each notice of a walk.
fn headings(notices: Str) -> List<Text> {
  brief(notices).filter(line => line.words().get(1) is some("STEP" | "HELD" | "END"))
}

// A heading for each step in this range, in which `_` stands for its time.
fn for_steps(first: Int, last: Int, heading: Str) -> List<Text> {
  List.filled_by(
    last - first + 1,
    at => heading.replace("_", "{(first + at) / 10}.{(first + at) % 10}"),
  )
}

test "a step that would overload between two safe rooms is held, and the walk arrives"
    with scenarios {
  with_rack(add_room(add_room(samples.house_json, "desk", 50, 44), "sofa", 48, 45), () => {
    _ = send("watcher", "WATCH\n")
    expect ask("WALK phone desk 2 sofa").last() == "OK"
    wait(2s)
    heard = send("watcher", "")
    expect headings(heard)
      == for_steps(1, 17, "* STEP phone _")
        + for_steps(18, 19, "* HELD phone _ overload phone")
        + ["* STEP phone 2.0", "* END phone arrived"]
    expect heard.contains("1.8 overload phone\n* HELD phone 1.9 overload phone\n* STEP phone 2.0\n")
    expect send("a", "WAIT phone\nWAIT phone\n") == "HELD 2\nOK\nHELD 2\nOK\n"
    expect phone_losses() == ["PATH router phone 48.00", "PATH mesh phone 45.05"]

    _ = ask("WALK phone hall 0.2 hall")
    expect send("a", "WAIT phone\n") == "OK\n"
  })
}

test "a joined walk's step that's in conflict is held, and the walk arrives" with scenarios {
  gappy_json = samples.house_json
    .replace("[10, 20.2]", "[1, 2, 4, 8, 16]")
    .replace("[0.5, 1, 2.1, 3.9, 8, 16.2, 31.5]", "[4, 16, 32]")
    .replace("[1, 2, 4, 4, 10, 20, 20]", "[4, 16, 32]")
  with_rack(gappy_json, () => {
    _ = send("watcher", "WATCH\n")
    expect ask("WALK phone lounge 2 hall & laptop hall").last() == "OK"
    wait(2s)
    expect headings(send("watcher", "")).filter(line => not line.starts_with("* STEP")) == [
      "* HELD phone,laptop 0.8 conflict router phone",
      "* HELD phone,laptop 0.9 conflict router laptop",
      "* HELD phone,laptop 1.0 conflict router phone",
      "* END phone,laptop arrived",
    ]
    expect send("a", "WAIT laptop\n") == "HELD 3\nOK\n"
    expect ask("PATHS")[..2] == ["PATH router phone 61.80", "PATH router laptop 61.90"]
  })
}

test "a step into a room isn't held, and ends the walk" with scenarios {
  with_server(() => {
    _ = send("watcher", "WATCH\n")
    expect send("a", "WALK phone hall 2 lounge\nPOWER router 30\n").count("OK\n") == 2
    wait(2s)
    expect headings(send("watcher", ""))
      == for_steps(1, 9, "* STEP phone _")
        + for_steps(10, 19, "* HELD phone _ overload phone")
        + ["* END phone overload phone"]
    expect send("a", "WAIT phone\n") == "HELD 10\nERR overload phone\n"
    expect phone_losses()[0] == "PATH router phone 55.50"
  })
}

test "one radio's room ends a joined walk, though the radio at fault is between rooms"
    with scenarios {
  with_server(() => {
    _ = ask("WALK phone hall 2 lounge & laptop garden 1.5 garden\nPOWER router 30")
    wait(2s)
    for radio in ["phone", "laptop"] {
      expect send("a", "WAIT {radio}\n") == "HELD 5\nERR overload phone\n"
    }
  })
}

test "a stopped walk's count goes to each waiter, and each radio keeps it until its next walk"
    with scenarios {
  with_three_way(() => {
    _ = send("watcher", "WATCH\n")
    _ = ask("WALK p near 3 mid & q near")
    expect send("on-p", "WAIT p\n") == ""
    _ = simulate(only: [], () => send("a", "STOP p\nWALK p far 0.1 far\n"))
    held = send("watcher", "").count("* HELD p,q ")
    expect held > 0
    expect brief(send("on-p", ""))
      == ["HELD {held}", "PATH ap r 72.00 was 70.00 shared", "ERR stopped"]
    expect ask("WAIT q") == ["HELD {held}", "PATH ap r 90.00 was 70.00 shared", "ERR stopped"]
    expect ask("WAIT p") == ["OK"]
  })
}

// ## Losses that are out of range

test "a loss that's out of range doesn't spoil the room's other path" with scenarios {
  (router, mesh, made) = each(
    (48, 1000, "48.00 104.45"),
    (60, 200, "60.00 114.45"),
    (1000, 50, "134.20 50.00"),
    (1000, 1000, "174.20 174.45"),
  )
  with_rack(add_room(samples.house_with_body_json(), "shed", router, mesh), () => {
    reply = ask("PLACE phone shed")
    expect reply.size == 3 and reply.last() == "OK"  // So the laptop's paths didn't change.
    expect (losses_of(reply, "router phone") + losses_of(reply, "mesh phone")).join(" ") == made
  })
}

test "a part that's weighed alone leaves out its loss that's out of range too" with scenarios {
  with_rack(add_room(samples.house_with_body_json(), "shed", 48, 1000), () => {
    // If the mesh had its way alone, its 104.45 here would be a conflict.
    reply = ask("PLACE phone shed & laptop hall")
    expect reply.last() == "OK"
    expect losses_of(reply, "router phone") + losses_of(reply, "mesh phone") == ["48.00", "104.45"]
  })
}

test "a walk's steps toward a loss that's out of range keep the other path near" with scenarios {
  with_rack(add_room(samples.house_with_body_json(), "shed", 48, 1000), () => {
    _ = send("watcher", "WATCH\n")
    _ = ask("WALK phone lounge 0.5 shed")  // The mesh is out of range from the first step on.
    expect ask("WAIT phone") == ["OK"]
    expect losses_of(brief(send("watcher", "")), "router phone") == List.filled(6, Text("48.00"))
  })
}

test "a refusal is judged on the choice that stands" with scenarios {
  // The first choice would have left the router at a safe 80.80.
  with_rack(add_room(samples.house_with_body_json(), "shed", 42, 1000), () => {
    expect_refusal("PLACE phone shed", "overload phone")
  })

  // Alone, p would have every relay in.
  with_three_way(() => expect_refusal("LOSS ap p 200 & ap q 40", "conflict ap p"))
}

// ## Corners that had no test

test "WAIT is about the radio's latest walk, even if another script started it" with scenarios {
  with_server(() => {
    expect ask("WALK phone hall 60 garden").last() == "OK"
    expect send("b", "STOP phone\n") == "OK\n"
    expect send("b", "WALK phone hall 0.1 hall\n").ends_with("OK\n")
    expect send("a", "WAIT phone\n") == "OK\n"
  })
}

test "a second WATCH adds nothing, and a LOSS that moves no relay is still a change"
    with scenarios {
  with_server(() => {
    for _ in 0..2 { expect send("watcher", "WATCH\n") == "OK\n" }
    first = send("a", "LOSS mesh laptop 60\n")
    second = send("a", "LOSS mesh laptop 60\n")
    expect second == """
      PATH mesh laptop 60.15 was 60.15 wanted 60.00
      SIGNAL mesh -42.15 from laptop
      SIGNAL laptop -43.15 from mesh
      OK

      """
    expect send("watcher", "") == change_notice(first) + change_notice(second)
  })
}

// What a watcher hears of a request that got this reply.
fn change_notice(reply: Str) -> Text {
  "* CHANGE\n" + reply.trim_suffix("OK\n").lines().map(line => "* {line}\n").join("")
}

test "a command ignores case, and a name doesn't and has at most 40 characters" with scenarios {
  with_server(() => {
    expect_refusal("place Phone hall", "unknown_radio Phone")
    expect_refusal("PLACE phone Hall", "unknown_room Hall")
    expect_refusal("WAIT {"x".repeat(40)}", "unknown_radio {"x".repeat(40)}")
    expect_refusal("WAIT {"x".repeat(41)}", "usage WAIT radio")
    expect ask("Place phone hall").last() == "OK"
  })
}

test "PLACE and WALK skip an access point that the radio has no path to" with scenarios {
  var file = samples.house_file()
  file.cables.retain(cable => (cable.from[..], cable.to[..]) != ("a6.b", "phone-split.2"))
  with_rack(json.encode(file), () => {
    expect ask("PLACE phone hall") == ["PATH router phone 62.10 was 104.20 wanted 62.00", "OK"]
    expect_refusal("LOSS mesh phone 63", "no_path mesh phone")
    expect ask("WALK phone hall 0.5 bedroom").last() == "OK"
    expect send("a", "WAIT phone\n") == "OK\n"
    expect ask("PATHS")
      == ["PATH router phone 81.00", "PATH router laptop 102.10", "PATH mesh laptop 90.05", "OK"]
  })
}

test "a rack file needs no rooms" with scenarios {
  var fields = json.decode<Map<Text, json.RawJson>>(samples.house_json)
  expect fields.swap_remove("rooms") is not none
  with_rack(json.encode(fields), () => {
    expect send("a", "ROOMS\n") == "OK\n"
    expect_refusal("PLACE phone hall", "unknown_room hall")
    expect_refusal("WALK phone hall 1 hall", "unknown_room hall")
    expect ask("LOSS mesh laptop 60") == ["PATH mesh laptop 60.15 was 90.05 wanted 60.00", "OK"]
  })
}

test "the last room of a radio that has finished doesn't end a joined walk" with scenarios {
  with_server(() => {
    script = "WALK phone hall 2 lounge & laptop garden 0.5 garden\nPOWER router 30\n"
    expect send("a", script).count("OK\n") == 2
    wait(2s)
    expect send("a", "WAIT laptop\n") == "HELD 10\nERR overload phone\n"
    expect ask("PATHS")[..2] == ["PATH router phone 55.50", "PATH router laptop 97.10"]
  })
}

test "a walk can end at a middle room, and other requests leave its ending alone" with scenarios {
  with_server(() => {
    ending = "HELD 10\nERR overload phone\n"
    expect send("a", "WALK phone hall 2 lounge 2 hall\nPOWER router 30\n").count("OK\n") == 2
    wait(2s)
    expect send("a", "WAIT phone\n") == ending
    expect_refusal("WALK phone hall 1 lounge", "overload phone")
    expect send("a", "WAIT phone\n") == ending
    expect ask("PLACE phone garden").last() == "OK"
    expect send("a", "WAIT phone\n") == ending
  })
}
