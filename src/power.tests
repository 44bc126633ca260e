import ./layout { Part }
import ./units { Loss }

// A receiver with a limit of -20 dBm, and a cable to it from a 0 dBm radio for each loss.
fn is_overloaded_through(losses: [Loss]) -> Bool {
  receiver = Radio { id: 0, name: "receiver", starting_power: -100, max_input: -20 }
  paths = List.filled_by(losses.size, at => Path {
    a: receiver,
    b: Radio { id: at + 1, name: "sender", starting_power: 0, max_input: 0 },
    parts: [Part { kind: :cable, name: "cable", fixed_loss: losses[at] }],
  })

  hardware = Layout { radios: [receiver], relays: [], paths, rooms: [] }
  powers = [receiver.starting_power] + paths.map(path => path.b.starting_power)
  first_overloaded(hardware, powers, Set()) is not none
}

test "one signal may be at the limit, but not above it" {
  expect not is_overloaded_through([])
  expect not is_overloaded_through([20])
  expect is_overloaded_through([19.99])
  expect is_overloaded_through([20, 1000])
}

test "signals add up as powers" {
  expect is_overloaded_through([23.01, 23.01])  // Half the power is 3.0103 dB less.
  expect not is_overloaded_through([23.02, 23.02])
  expect not is_overloaded_through(List.filled(10, Loss(30)))
  expect is_overloaded_through(List.filled(11, Loss(30)))
}
