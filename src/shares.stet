// Turns decibels into power. A signal's headroom is how far it is under its receiver's limit, in
// hundredths of a dB, and its share is how much of that limit it uses up.

pub const full_load = 1_000_000_000

// The headroom at which a share falls to 1. A weaker signal also counts as 1.
pub const max_headroom = 9000

const ten_db = 1000

// Shares are worked out with nine more digits, so that rounding doesn't build up.
const fine_load = full_load * full_load
const one_hundredth_down = 997_700_063_822_553_318  // fine_load / 10^(1 / 1000), rounded up

type Share = Int where 1 <= it <= full_load

// Whether part / whole >= 10^(-headroom / 1000). Both sides are raised to the 1000th power, which
// leaves only whole numbers.
pub spec fn covers(part: Int, whole: Int, headroom: Int) -> Bool {
  covers_at(part, whole, headroom, ten_db)
}

// The lemmas take the exponent as `n`, so that the prover doesn't try to multiply it out.
spec fn covers_at(part: Int, whole: Int, headroom: Int, n: Int) -> Bool {
  opaque
  part >= 0
    and whole > 0
    and headroom >= 0
    and part.power(n) * Int(10).power(headroom) >= whole.power(n)
}

pub type ShareTable { pub readonly by_headroom: List<Share> }
  where by_headroom.size == max_headroom + 1
    and every at in 1..by_headroom.size { by_headroom[at] <= by_headroom[at - 1] }
  // Rounding never hides an overload.
  claim every headroom, share in @by_headroom { covers(share, full_load, headroom) }

pub const share_table = ShareTable.new()

fn ShareTable.new() -> ShareTable {
  var by_headroom = List<Share>(), fine = fine_load
  for headroom in 0..ten_db {
    // Each step rounds up, so `fine` never falls below the exact value.
    invariant covers(fine, fine_load, headroom)

    share = fine.ceil_div(full_load)
    proof rounds_up(fine, fine_load, headroom, share, full_load, ten_db)
    by_headroom.push(share)
    next = fine.mul_div(one_hundredth_down, fine_load, :ceiling) else panic("a share only falls")
    proof one_step()
    proof multiplies(fine, fine_load, headroom, one_hundredth_down, fine_load, 1, ten_db)
    proof rounds_up(
      fine * one_hundredth_down,
      fine_load * fine_load,
      headroom + 1,
      next,
      fine_load,
      ten_db,
    )
    fine = next
  }

  // 10 dB more is exactly a tenth of the power.
  for headroom in ten_db..max_headroom + 1 {
    invariant by_headroom.size == headroom
    invariant every done, share in by_headroom { covers(share, full_load, done) }

    louder = by_headroom[headroom - ten_db]
    share = louder.ceil_div(10)
    proof multiplies(louder, full_load, headroom - ten_db, 1, 10, ten_db, ten_db)
    proof rounds_up(louder, full_load * 10, headroom, share, full_load, ten_db)
    by_headroom.push(share)
  }

  ShareTable { by_headroom }
}

// ## Why the table is right

// A share that covers a signal covers a weaker one too.
pub proof fn covers_weaker(share: Int, headroom: Int, more: Int) {
  require covers(share, full_load, headroom), headroom <= more
  claim covers(share, full_load, more)

  // A factor of 1 covers any extra headroom.
  multiplies(share, full_load, headroom, 1, 1, more - headroom, ten_db)
}

proof fn one_step() { claim covers(one_hundredth_down, fine_load, 1) }

// A fraction that's no smaller covers the same headroom.
proof fn rounds_up(part: Int, whole: Int, headroom: Int, next: Int, next_whole: Int, n: Int) {
  require covers_at(part, whole, headroom, n), next_whole > 0, next * whole >= part * next_whole
  claim covers_at(next, next_whole, headroom, n)

  power_grows_with_base(part * next_whole, next * whole, n)
  power_of_product(part, next_whole, n)
  cancels(
    part.power(n),
    whole.power(n),
    next.power(n),
    next_whole.power(n),
    Int(10).power(headroom),
  )
}

proof fn cancels(a: Int, b: Int, c: Int, d: Int, gain: Int) {
  require b > 0, d > 0, gain > 0, a * gain >= b, c * b >= a * d
  claim c * gain >= d
}

// Multiplying powers adds their decibels.
proof fn multiplies(
  part: Int,
  whole: Int,
  headroom: Int,
  by_part: Int,
  by_whole: Int,
  more: Int,
  n: Int,
) {
  require covers_at(part, whole, headroom, n), covers_at(by_part, by_whole, more, n)
  claim covers_at(part * by_part, whole * by_whole, headroom + more, n)

  power_of_product(part, by_part, n)
  power_of_sum(10, headroom, more)
  prove (part.power(n) * Int(10).power(headroom)) * (by_part.power(n) * Int(10).power(more))
    >= whole.power(n) * by_whole.power(n)
}
