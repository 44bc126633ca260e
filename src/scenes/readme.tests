// The examples in README.md.
import server/scenarios { write_bytes_until }
import ../main { phone_losses, with_house }

const readme: Str = embed "../../README.md"

// Sends each request that's marked with "> ", and expects just the lines that follow it.
fn play(session: Str) {
  for exchange in session.split_text("\n> ").list()[1..] {
    (request, lines) = exchange.cut('\n')
    shown = "{lines else panic("each request has a reply")}\n"
    reply = write_bytes_until("a", "{request}\n", 10s, it => it.bytes().size >= shown.size)
    expect reply.bytes().utf8_lossy() == shown
  }
}

test "the sessions in README.md run as shown, one after the other" with scenarios {
  sessions = readme.split_text("\n```").filter_map(block => block.strip_prefix("session"))
  expect sessions.size == 2 and sessions.all(session => session.starts_with("\n> "))
  with_house(() => {
    play(sessions[0])
    expect phone_losses() == ["PATH router phone 62.10", "PATH mesh phone 62.95"]
    play(sessions[1])
  })
}
