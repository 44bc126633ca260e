// A bank is the relays of one attenuator, or of several that are on exactly the same paths and so
// act as one. Steps are unequal, so taking the largest that fits can miss the nearest loss. A bank
// keeps a table of every loss that it can make.
import ./layout { Relay }
import ./loss { steps_in }
import ./sharing { beats }
import ./units { Db }

// Says for each relay of a bank whether it's in.
type Pattern = List<Bool>

pub type Bank {
  pub readonly relays: List<Relay>,
  pub readonly losses: List<Db>,  // Each loss that it can make, from the least to the most.
  settings: Map<Db, Pattern>,
}
  claim have_distinct_ids(@relays)
  claim is_table_for(@relays, @settings)
  claim @losses.is_sorted() and every made: Db { @losses.has(made) == @settings.has(made) }

spec fn have_distinct_ids(relays: [Relay]) -> Bool {
  every later in 0..relays.size {
    every earlier in 0..later { relays[earlier].id != relays[later].id }
  }
}

spec fn agrees(relays: [Relay], pattern: [Bool], inserted: Set<Int>) -> Bool {
  pattern.size == relays.size
    and every at in 0..relays.size { pattern[at] == inserted.has(relays[at].id) }
}

// The table has every loss that the relays can make, and each pattern makes the loss that it's
// under.
spec fn is_table_for(relays: [Relay], settings: Map<Db, Pattern>) -> Bool {
  settings.has(0)
    and (every inserted: Set<Int> {
      any made, _ in settings { made.units == steps_in(relays, inserted) }
    })
    and every made, pattern in settings {
      pattern.size == relays.size and every inserted: Set<Int> {
        if agrees(relays, pattern, inserted) { steps_in(relays, inserted) == made.units }
      }
    }
}

pub fn Bank.new(relays: [Relay]) -> Bank {
  require every later in 0..relays.size {
    every earlier in 0..later { relays[earlier].id != relays[later].id }
  }

  claim result.relays == relays

  var settings = Map<Db, Pattern>()
  settings[0] = []
  for at, relay in relays {
    invariant is_table_for(relays[..at], settings)

    settings = with_step(settings, relay.step)
  }

  Bank { relays: copy relays, losses: settings.keys().sorted(), settings }
}

// Returns the table for one more relay.
fn with_step(settings: Map<Db, Pattern>, step: Db) -> Map<Db, Pattern> {
  claim every made, _ in settings { result.has(made) and result.has(made + step) }
  claim every made, pattern in result {
    pattern.size > 0
      and settings.get(if pattern[pattern.size - 1] { made - step } else { made })
        == pattern[..pattern.size - 1]
  }

  var next = Map<Db, Pattern>()
  for made, pattern in settings {
    invariant every done, _ in settings {
      _rest.has(done) or (next.has(done) and (settings.has(done + step) or next.has(done + step)))
    }

    next[made] = pattern + [false]
    if not settings.has(made + step) { next[made + step] = pattern + [true] }
  }

  next
}

// Its loss with every relay in.
pub fn Bank.most(self) -> Db { @losses.last() else panic("every bank can make 0") }

// The nearest loss that the relays can make, with a tie going to more loss.
pub spec fn Bank.nearest_to(self, wanted: Int) -> Int {
  claim any made in @losses { made.units == result }
  claim every made in @losses { beats(wanted, result, made.units) }
  claim every other: Set<Int> { beats(wanted, result, steps_in(@relays, other)) }

  nearest_of(@losses, wanted)
}

spec fn nearest_of(losses: [Db], wanted: Int) -> Int {
  claim losses.size == 0 or any made in losses { made.units == result }
  claim every made in losses { beats(wanted, result, made.units) }

  last = losses.last() else return 0
  earlier = nearest_of(losses[..losses.size - 1], wanted)
  if losses.size > 1 and beats(wanted, earlier, last.units) { earlier } else { last.units }
}

pub fn Bank.nearest(self, wanted: Db) -> Db {
  claim @losses.has(result) and result.units == @nearest_to(wanted.units)

  next = @losses.partition_point(made => made < wanted)
  above = @losses.get(next) else return @losses[next - 1]
  below = @losses.get(next - 1) else return above
  if wanted - below < above - wanted { below } else { above }
}

// Sets this bank's relays in `inserted` to make this loss.
fn Bank.set_to(self, made: Db, edit inserted: Set<Int>) {
  proved require @losses.has(made)
  claim steps_in(@relays, inserted) == made.units

  // Other banks' relays are left alone.
  claim every id: Int {
    @relays.any(relay => relay.id == id) or inserted.has(id) == (old inserted).has(id)
  }

  // Two patterns may make the same loss, and changing between them would only wear the relays.
  claim identical(inserted, old inserted) or made.units != steps_in(@relays, old inserted)

  if made == loss.of_relays(@relays, inserted) { return }
  pattern = @settings[made]
  for at, relay in @relays {
    invariant agrees(@relays[..at], pattern[..at], inserted)

    if pattern[at] { inserted.add(relay.id) } else { inserted.swap_remove(relay.id) }
  }
}

// Sets this bank's relays in `inserted` to the nearest loss that they can make.
pub fn Bank.set_nearest(self, wanted: Db, edit inserted: Set<Int>) {
  // No setting is nearer, and a tie goes to more loss.
  claim every other: Set<Int> {
    beats(wanted.units, steps_in(@relays, inserted), steps_in(@relays, other))
  }

  @set_to(@nearest(wanted), edit inserted)
}

// Returns `inserted` with this bank on this loss. Another pattern may make the loss that it has in
// `start`, so it's set again from there.
pub fn Bank.set_afresh(self, made: Db, start: Set<Int>, inserted: Set<Int>) -> Set<Int> {
  proved require @losses.has(made)
  claim steps_in(@relays, result) == made.units
  claim every id: Int {
    @relays.any(relay => relay.id == id) or result.has(id) == inserted.has(id)
  }

  var changed = copy inserted
  for relay in @relays {
    if start.has(relay.id) { changed.add(relay.id) } else { changed.swap_remove(relay.id) }
  }

  @set_to(made, edit changed)
  changed
}

// The losses that would serve. If `low` is above `high` then two requests disagree, and the best
// loss is midway between them.
pub data Window { low: Db, high: Db }

// How far a loss is outside the window.
fn Window.miss(self, made: Db) -> Db { max(max(@low - made, made - @high), 0) }

// The lowest rank is best. Inside the window that's the least change, and ties go to more loss.
fn Window.rank(self, made: Db, present: Db) -> (Db, Db, Db) {
  miss = @miss(made)
  (miss, if miss == 0 { (made - present).abs() } else { 0 }, -made)
}

spec fn distance(window: Window, made: Int) -> Int {
  max(max(window.low.units - made, made - window.high.units), 0)
}

// The rival isn't nearer, and if they both miss by the same amount, it doesn't have more loss.
spec fn is_no_worse(window: Window, chosen: Int, rival: Int) -> Bool {
  miss = distance(window, chosen)
  miss == 0
    or miss < distance(window, rival)
    or (miss == distance(window, rival) and chosen >= rival)
}

// Sets this bank's relays in `inserted` to the setting that's nearest to the window. It weighs
// every setting, so for one loss `set_nearest` is quicker.
pub fn Bank.aim_at(self, window: Window, edit inserted: Set<Int>) {
  claim every other: Set<Int> {
    is_no_worse(window, steps_in(@relays, inserted), steps_in(@relays, other))
  }

  // Other banks' relays are left alone.
  claim every id: Int {
    @relays.any(relay => relay.id == id) or inserted.has(id) == (old inserted).has(id)
  }

  // No relay moves unless the loss changes.
  claim identical(inserted, old inserted)
    or steps_in(@relays, inserted) != steps_in(@relays, old inserted)

  present = loss.of_relays(@relays, inserted)
  var best = present
  for made, _ in @settings {
    invariant best == present or @settings.has(best)
    invariant every done, _ in @settings {
      _rest.has(done) or is_no_worse(window, best.units, done.units)
    }

    if window.rank(made, present) < window.rank(best, present) { best = made }
  }

  @set_to(best, edit inserted)
}

// Returns `inserted` with this bank one setting nearer to its loss in `start`, unless it's there.
pub fn Bank.step_back(self, start: Set<Int>, inserted: Set<Int>) -> Set<Int>? {
  claim if result is some(back) {
    every id: Int {
      @relays.any(relay => relay.id == id) or back.has(id) == inserted.has(id)
    }
  }

  was = loss.of_relays(@relays, start)
  now = loss.of_relays(@relays, inserted)
  if now == was { return none }
  passed = @losses.filter(made => was <= made < now or now < made <= was)
  previous = passed.min_by(made => (made - now).abs()) else panic("`was` is a setting")
  @set_afresh(previous, start, inserted)
}
