// Finds the best setting of one shared bank, for a second look.
import ./bank { Bank }
import ./loss { steps_in }
import ./sharing { beats }
import ./units { Db }

// What the shared bank and a path's own have to add to that path between them.
pub data Need { own: read Bank, total: Db }

// How far the path ends above what's wanted, if the shared bank makes this loss.
pub spec fn Need.excess(self, made: Int) -> Int {
  made + @own.nearest_to(@total.units - made) - @total.units
}

spec fn worst_miss(needs: [Need], made: Int) -> Int {
  claim result >= 0 and every need in needs { need.excess(made).abs() <= result }
  claim result == 0 or any need in needs { need.excess(made).abs() == result }

  last = needs.last() else return 0
  max(worst_miss(needs[..needs.size - 1], made), last.excess(made).abs())
}

// The smallest worst miss wins, then the most loss over all of the paths, then the least move from
// `was`, and then the most loss in the shared bank.
pub spec fn wins(needs: [Need], was: Int, made: Int, rival: Int) -> Bool {
  if worst_miss(needs, made) != worst_miss(needs, rival) {
    return worst_miss(needs, made) < worst_miss(needs, rival)
  }

  gain = needs.sum(need => need.excess(made)) - needs.sum(need => need.excess(rival))
  if gain != 0 { return gain > 0 }
  if (made - was).abs() != (rival - was).abs() { return (made - was).abs() < (rival - was).abs() }
  made >= rival
}

// `guess` is one of the bank's losses. The better it is, the fewer others have to be weighed.
pub fn best_loss(bank: Bank, needs: [Need], was: Db, guess: Db) -> Db {
  proved require bank.losses.has(guess)
  claim bank.losses.has(result)
  claim every rival in bank.losses { wins(needs, was.units, result.units, rival.units) }

  var best = guess, lowest = weigh(needs, guess, was), worth_weighing: Db? = none
  for at, made in bank.losses {
    invariant bank.losses.has(best) and is_weight(lowest, needs, best.units, was.units)

    // The best so far beats every loss that's been passed, whether it was weighed or skipped.
    invariant every rival in bank.losses[..at] { wins(needs, was.units, best.units, rival.units) }
    invariant every rival in bank.losses[at..] {
      if worth_weighing is some(least) and rival < least {
        worst_miss(needs, rival.units) > lowest.0.units
      }
    }

    if worth_weighing is some(least) and made < least { continue }
    weight = weigh(needs, made, was)
    if weight < lowest {
      best = made
      lowest = weight
    }

    // A miss shrinks by no more than the bank moves, so the losses before this can't even tie.
    worth_weighing = made + weight.0 - lowest.0
    prove every rival in bank.losses[at..] {
      worst_miss(needs, rival.units) >= weight.0.units - (rival.units - made.units)
    } by {
      misses_shrink_slowly(needs, made.units, rival.units)
    }
  }

  best
}

proof fn misses_shrink_slowly(needs: [Need], from: Int, to: Int) {
  claim worst_miss(needs, to) >= worst_miss(needs, from) - (to - from).abs()

  prove every need in needs {
    need.excess(to).abs() >= need.excess(from).abs() - (to - from).abs()
  }
}

// For one path, no setting of the two banks is nearer than the one that wins.
pub proof fn best_for_one_is_nearest(bank: Bank, needs: [Need], was: Int, best: Int) {
  require needs.size == 1, every rival in bank.losses { wins(needs, was, best, rival.units) }
  claim every rival: Set<Int> {
    beats(
      needs[0].total.units,
      needs[0].total.units + needs[0].excess(best),
      steps_in(bank.relays, rival) + steps_in(needs[0].own.relays, rival),
    )
  }
}

// The lowest is best.
type Weight = (Db, Db, Db, Db)

spec fn is_weight(weight: Weight, needs: [Need], made: Int, was: Int) -> Bool {
  weight.0.units == worst_miss(needs, made)
    and weight.1.units == -needs.sum(need => need.excess(made))
    and weight.2.units == (made - was).abs()
    and weight.3.units == -made
}

fn weigh(needs: [Need], made: Db, was: Db) -> Weight {
  claim is_weight(result, needs, made.units, was.units)

  var worst: Db = 0, total: Db = 0
  for at, need in needs {
    invariant worst.units == worst_miss(needs[..at], made.units)
    invariant total.units == needs[..at].sum(done => done.excess(made.units))

    excess = made + need.own.nearest(need.total - made) - need.total
    worst = max(worst, excess.abs())
    total += excess
  }

  (worst, -total, (made - was).abs(), -made)
}
