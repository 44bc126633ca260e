import ./units { Step }

fn bank_of(steps: [Step]) -> Bank {
  Bank.new(List.filled_by(steps.size, id => Relay {
    id,
    attenuator: "a",
    number: id + 1,
    step: steps[id],
  }))
}

fn settle(steps: [Step], start: [Int], low: Db, high: Db) -> Db {
  bank = bank_of(steps)
  var inserted = Set.of(start)
  bank.aim_at(Window { low, high }, edit inserted)
  loss.of_relays(bank.relays, inserted)
}

// Looking the loss up and setting the relays have to agree.
fn nearest(steps: [Step], wanted: Db) -> Db {
  made = bank_of(steps).nearest(wanted)
  expect made == settle(steps, [], wanted, wanted)
  made
}

test "the nearest setting may leave out the largest step that fits" {
  expect nearest([6, 5, 4], 9) == 9
  expect nearest([0.5, 1, 2.1, 3.9], 3.7) == 3.6
}

test "a tie goes to more loss, wherever the relays were" {
  expect settle([10, 20], each([], [0], [1], [0, 1]), 15, 15) == 20
  expect nearest([10, 20], 14.99) == 10
}

test "a loss that's out of range gets the nearer end" {
  expect nearest([10, 20], -5) == 0 and nearest([10, 20], 500) == 30 and nearest([], 5) == 0
}

test "the nearest loss is found on, between and beyond the settings" {
  for halves in -2..=50 { _ = nearest([6, 1, 4, 4, 9], Db.units(50 * halves)) }
}

test "in a window, the bank changes as little as it can" {
  expect settle([10, 20], [0, 1], 5, 35) == 30
  expect settle([10, 20], [0, 1], 5, 25) == 20
  expect settle([10, 20], [], 5, 25) == 10
}

test "requests that disagree meet in the middle" { expect settle([1, 2, 4, 8], [], 12, 2) == 7 }

test "equal steps aren't swapped for each other" {
  start = Set.of([each(0, 1)])
  var inserted = copy start
  bank_of([4, 4]).aim_at(Window { low: 4.5, high: 4.5 }, edit inserted)
  expect inserted == start
  bank_of([4, 4]).set_nearest(4.5, edit inserted)
  expect inserted == start
}

test "a bank steps back a setting at a time, to the very relays that it began with" {
  bank = bank_of([4, 4, 10])
  start = Set.of([each(0, 1)])
  expect bank.step_back(start, Set.of([2])) == Set.of([0, 1])
  expect bank.step_back(start, Set.of(each([0, 1], []))) == start
  expect bank.step_back(start, start) is none
}
