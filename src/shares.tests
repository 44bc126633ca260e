import big { Nat }

fn power_of(base: Int, exponent: Size) -> Nat { Nat.from_u64(u64(base)).pow(exponent) }

// The exact share is 10^9 / 10^(headroom / 1000), so its 1000th power is a whole number.
test "every share is the exact one, rounded up" {
  entries = share_table.by_headroom
  for headroom in 0..1000 {
    exact = power_of(10, 9000 - headroom)
    expect power_of(entries[headroom], 1000).compare(exact) >= 0
    expect power_of(entries[headroom] - 1, 1000).compare(exact) < 0
  }

  // 10 dB more is a tenth of the power, and rounding up twice is the same as rounding up once.
  for headroom in 1000..=9000 {
    expect entries[headroom] == entries[headroom - 1000].ceil_div(10)
  }
}
