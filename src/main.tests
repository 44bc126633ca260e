// What the tests in scenes/ share. They run the real main on a simulated network and clock.
import json
import tasks
import server/scenarios { checkpoint, write_bytes }
import ./rack_file { RackFile }
import ./samples

// ## Running the server

pub fn with_rack_json(rack_json: Str, scenario: fn()) {
  scenarios.run(
    main,
    settings: ["--listen", "127.0.0.1:8090", "--rack", "rack.json"],
    files: [("rack.json", rack_json)],
    scenario,
  )
}

pub fn with_rack(file: RackFile, scenario: fn()) { with_rack_json(json.encode(file), scenario) }

pub fn with_house(scenario: fn()) { with_rack_json(samples.house_json, scenario) }

pub fn with_fork(scenario: fn()) { with_rack(samples.fork(), scenario) }

pub fn with_three_way(scenario: fn()) { with_rack(samples.fork(["p", "q", "r"]), scenario) }

// The server exits with 2 as it starts.
pub fn expect_bad_rack(rack_json: Str) {
  scenarios.run(main, autostart: false, files: [("rack.json", rack_json)], () => {
    since = checkpoint()
    scenarios.start(["--listen", "127.0.0.1:8090", "--rack", "rack.json"])
    expect since.exit_codes() == [2]
  })
}

// ## Talking to it

// Sends text on the named connection, which stays open, and returns what arrives within a second.
pub fn send(connection: Str, text: Str) -> Text {
  write_bytes(connection, text, 1s).bytes().utf8_lossy()
}

// Sends each request on a connection of its own, in any order, and returns their replies.
pub fn send_at_once(requests: [Str]) -> List<Text> {
  simulate(only: [], () => tasks.map_index(requests.size, i => send("client-{i}", requests[i])))
}

// Sends a request on the connection "a", and returns its reply in brief.
pub fn ask(request: Str) -> List<Text> { brief(send("a", "{request}\n")) }

// The refusal is the whole reply, no relay moves, and the connection stays open.
pub fn expect_refusal(request: Str, reason: Str) {
  before = send("a", "RELAYS\n")
  expect send("a", "{request}\n") == "ERR {reason}\n"
  expect send("a", "RELAYS\n") == before
}

// The PATH lines of the phone's paths, as they are now.
pub fn phone_losses() -> List<Text> {
  brief(send("reader", "PATHS\n")).filter(line => line.contains(" phone "))
}

// ## Reading what it sends

// The lines of a reply or of some notices, without those of switches and signals.
pub fn brief(text: Str) -> List<Text> {
  kept = text.lines().filter(line => not line.contains("SWITCH ") and not line.contains("SIGNAL "))
  kept.map(line => "{line}")
}

// The loss in each line about this path, as in "router phone", in a reply or in notices.
pub fn losses_of(lines: [Text], path: Str) -> List<Text> {
  lines.filter_map(line => line.cut_text("PATH {path} ").1).map(rest => "{rest.cut(' ').0}")
}

// What a watcher hears of a request that got this reply.
pub fn change_notice(reply: Str) -> Text {
  "* CHANGE\n" + reply.trim_suffix("OK\n").lines().map(line => "* {line}\n").join("")
}
