import ./clients { ClientId }
import ./protocol
import ./rack { Rack }
import ./samples

fn carry_out_line(client: ClientId, line: Str) {
  request = protocol.parse(line) else panic("the line isn't blank")
  now = Clock.monotonic()
  shared_state.change(Shared, (state, tx) => state.carry_out(edit tx, client, request, now))
}

// Sends each request at its millisecond, and returns what a watcher hears of the walks, and when.
// It sends at even milliseconds and listens at odd ones, so that it never races with the timer.
fn timeline(script: [(Int, Str)]) -> List<Text> {
  // With no steps in the trunk, the two devices share no relay and can walk at once.
  var file = samples.house_file()
  samples.set_steps(edit file, "trunk", [])
  with Shared = state.new(Rack.new(samples.layout_of(file))) {
    client = shared_state.change(Shared, (state, _) => state.clients.join())
    carry_out_line(client, "WATCH")
    tasks.cancel_when(
      () => {
        var heard = List<Text>()
        for ms in 0..1000 by 2 {
          for (at, line) in script {
            if at == ms { carry_out_line(client, line) }
          }

          _ = tasks.sleep(1ms)
          mail = shared_state.change(Shared, (state, _) => state.clients.take_mail(client))
          for line in mail.text.lines() {
            if line.words().get(1) is some("STEP" | "HELD" | "END") { heard.push("{ms} {line}") }
          }

          _ = tasks.sleep(1ms)
        }

        heard
      },
      () => run(),
    )
  }
}

test "two walks at once each take every step on time, while other requests come in" {
  expect timeline([
    (0, "WALK phone lounge 0.2 hall 0.1 bedroom"),
    (30, "WALK laptop garden 0.4 hall"),
    (350, "PLACE phone lounge"),
  ])
    == [
      "100 * STEP phone 0.1",
      "130 * STEP laptop 0.1",
      "200 * STEP phone 0.2",
      "230 * STEP laptop 0.2",
      "300 * STEP phone 0.3",
      "300 * END phone arrived",
      "330 * STEP laptop 0.3",
      "430 * STEP laptop 0.4",
      "430 * END laptop arrived",
    ]
}

test "a walk that replaces a stopped one keeps its own time" {
  expect timeline([
    (0, "WALK phone lounge 60 hall"),
    (170, "STOP phone"),
    (170, "WALK phone hall 0.2 lounge"),
  ])
    == [
      "100 * STEP phone 0.1",
      "170 * END phone stopped",
      "270 * STEP phone 0.1",
      "370 * STEP phone 0.2",
      "370 * END phone arrived",
    ]
}

test "a held step takes its turn, and the later ones keep their times" {
  // The walk's middle steps are under the 55 dB that the louder router needs, until it's turned
  // down.
  expect timeline([
    (0, "WALK phone hall 0.5 lounge"),
    (50, "POWER router 30"),
    (450, "POWER router 20"),
  ])
    == [
      "100 * STEP phone 0.1",
      "200 * STEP phone 0.2",
      "300 * HELD phone 0.3 overload phone",
      "400 * HELD phone 0.4 overload phone",
      "500 * STEP phone 0.5",
      "500 * END phone arrived",
    ]
}

test "requests wait for the steps that are overdue, and go on if the walk is stopped instead" {
  is_stopped = each(false, true)
  with Shared = state.new(Rack.new(samples.house())) {
    client = shared_state.change(Shared, (state, _) => state.clients.join())
    carry_out_line(client, "WALK phone lounge 60 hall")
    _ = tasks.sleep(350ms)  // The timer isn't running yet, so three steps are overdue.
    simulate(
      only: [],
      () => tasks.cancel_when(
        () => tasks.each_index(3, task => {
          if task == 2 and is_stopped { return carry_out_line(client, "STOP phone") }
          asked_at = Clock.monotonic()
          wait_for_due_steps()
          expect if next_step() is some(step) { step.due > asked_at } else { is_stopped }
        }),
        () => run(),
      ),
    )
  }
}
