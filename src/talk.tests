import sim
import ./rack { Rack }
import ./samples

// What a request may change: the relays, the powers and the walks.
fn bench_now() -> Text {
  shared_state.read(Shared, state => {
    current = state.bench.rack
    "{current.inserted.keys()} {current.powers} {state.bench.next_step()?.radio else ""}"
  })
}

// A test's time limit counts calls and loop passes, so this stops the request all along its way.
test "wherever a request runs out of time, it's told so and changes nothing" {
  sim.allow_panics(1000)
  line = each("PLACE phone hall & laptop lounge", "WALK phone hall 9 garden", "POWER mesh 3")
  request = protocol.parse(line) else panic("the line isn't blank")
  house = Rack.new(samples.house())
  var outcomes = Set<Bool>()
  for micros in 1..400 {
    with Shared = state.new(house) {
      id = shared_state.change(Shared, (state, _) => state.clients.join())
      before = bench_now()
      refusal: Text? = {
        carry_out(tasks.Limits { cpu: :per_slice(1us * micros) }, id, request)
        none
      } catch Refusal(reason) {
        reason.words()
      }

      mail = shared_state.change(Shared, (state, _) => state.clients.take_mail(id))
      if refusal is none {
        expect mail.text.ends_with("OK\n") and bench_now() != before
      } else {
        expect refusal == "too_costly" and mail.text == "" and bench_now() == before
      }

      outcomes.add(refusal is none)
    }
  }

  expect outcomes.size == 2
}
