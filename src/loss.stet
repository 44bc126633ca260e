// What a path loses. `inserted` always holds the ids of the relays that are switched in.
import ./layout { Part, Path, Relay }
import ./units { Db }

// These three define a loss for the claims, in hundredths of a dB and with no limit on its size.
pub spec fn steps_in(relays: [Relay], inserted: Set<Int>) -> Int {
  relays.sum(relay => if inserted.has(relay.id) { relay.step.units } else { 0 })
}

pub spec fn part_total(part: Part, inserted: Set<Int>) -> Int {
  part.fixed_loss.units + steps_in(part.relays, inserted)
}

pub spec fn path_total(path: Path, inserted: Set<Int>) -> Int {
  path.parts.sum(part => part_total(part, inserted))
}

pub fn of_relays(relays: [Relay], inserted: Set<Int>) -> Db {
  claim result.units == steps_in(relays, inserted)

  Db.units(relays.sum(relay => if inserted.has(relay.id) { relay.step.units } else { 0 }))
}

pub fn of_part(part: Part, inserted: Set<Int>) -> Db {
  claim result.units == part_total(part, inserted)

  part.fixed_loss + of_relays(part.relays, inserted)
}

pub fn of_path(path: Path, inserted: Set<Int>) -> Db {
  // A path's loss is the exact sum of its parts.
  claim result.units == path_total(path, inserted)

  var total: Db = 0
  for part in path.parts { total += of_part(part, inserted) }

  total
}

// What a path loses with every relay out, and with every relay in.
pub data Range { least: Db, most: Db }

pub fn Range.has(self, wanted: Db) -> Bool { @least <= wanted <= @most }

pub fn range_of(path: Path) -> Range {
  claim every inserted: Set<Int> {
    result.least.units <= path_total(path, inserted) <= result.most.units
  }

  least = path.parts.sum(part => part.fixed_loss.units)
  most = path.parts.sum(part => part.fixed_loss.units + part.relays.sum(relay => relay.step.units))
  Range { least: Db.units(least), most: Db.units(most) }
}

// Switching more relays in never lowers a path's loss.
pub proof fn grows_with_relays(path: Path, fewer: Set<Int>, more: Set<Int>) {
  require every id in fewer { more.has(id) }
  claim path_total(path, fewer) <= path_total(path, more)
}

// The order in which relays are listed doesn't matter.
pub proof fn same_relays_add_the_same(relays: [Relay], others: [Relay]) {
  require relays.all_distinct(relay => relay.id), others.all_distinct(relay => relay.id)
  require every relay: Relay { relays.has(relay) == others.has(relay) }
  claim every inserted: Set<Int> { steps_in(relays, inserted) == steps_in(others, inserted) }

  prove is_permutation(relays, others)
}
