// Groups the shared relays into stages, by the paths that they're on.
import ./bank { Bank }
import ./layout { Layout, Path, Relay }
import ./loss { steps_in }
import ./sharing { has_relay, is_own, relays_of, shared_relays, shares_one }
import ./units { Db }

// A bank, and the two or more paths that go through it.
pub data Stage { bank: Bank, paths: List<Int> }

// Whether all that the path shares is in one bank, and that's the bank of any stage that it's on.
pub spec fn has_whole_stage(paths: [Path], index: Int, stages: [Stage]) -> Bool {
  (shared_relays(paths, index).size == 0 or any stage in stages { stage.paths.has(index) })
    and every stage in stages {
      if stage.paths.has(index) { is_shared_bank(paths, index, stage.bank) }
    }
}

pub spec fn is_shared_bank(paths: [Path], index: Int, bank: Bank) -> Bool {
  every inserted: Set<Int> {
    steps_in(bank.relays, inserted) == steps_in(shared_relays(paths, index), inserted)
  }
}

pub spec fn is_on_all(paths: [Path], indexes: [Int], relays: [Relay]) -> Bool {
  every index in indexes {
    0 <= index < paths.size and every relay in relays { has_relay(paths[index], relay.id) }
  }
}

// Whether there's a stage for each list of paths that share a relay, with all such relays.
spec fn are_stages(relays: [Relay], through: [List<Int>], stages: [Stage]) -> Bool {
  (every stage in stages { is_group(relays, through, stage.paths, stage.bank.relays) })
    and every relay in relays {
      if through.get(relay.id) is some(paths) and paths.size > 1 {
        any stage in stages { stage.paths == paths }
      }
    }
}

spec fn is_group(relays: [Relay], through: [List<Int>], paths: [Int], group: [Relay]) -> Bool {
  paths.size > 1
    and group.size > 0
    and group == relays.filter(relay => through.get(relay.id) == paths)
}

pub fn stages_of(relays: [Relay], through: [List<Int>]) -> List<Stage> {
  claim are_stages(relays, through, result)

  var groups = Map<List<Int>, List<Relay>>()
  for at, relay in relays {
    invariant every paths, group in groups { is_group(relays[..at], through, paths, group) }
    invariant every done in relays[..at] {
      through.get(done.id) is some(paths) and (paths.size <= 1 or groups.has(paths))
    }

    paths = through[relay.id]
    if paths.size > 1 { groups.get_or_insert(paths, []).push(relay) }
  }

  stages = groups.map((paths, group) => Stage { bank: Bank.new(group), paths })
  stages.sorted_by(stage => (-stage.paths.size, -stage.finest_step()))
}

pub proof fn one_stage_is_whole(
  hardware: Layout,
  through: [List<Int>],
  stages: [Stage],
  index: Int,
) {
  spec paths = hardware.paths

  require every id, relay in hardware.relays { relay.id == id }
  require shares_one(paths, index), lists_once(hardware.relays, relays_of(paths[index]))
  require lists_paths(paths, through), every indexes in through { is_ascending(indexes) }
  require are_stages(hardware.relays, through, stages)

  claim has_whole_stage(paths, index, stages)

  shared = shared_relays(paths, index)
  prove every relay in shared {
    hardware.relays.has(relay) and through[relay.id].has(index) and through[relay.id].size > 1
  }

  prove every one in shared {
    every other in shared { through[one.id] == through[other.id] }
  } by {
    same_indexes_are_equal(through[one.id], through[other.id])
  }

  prove every stage in stages {
    if stage.paths.has(index) { is_shared_bank(paths, index, stage.bank) }
  } by {
    prove is_group(hardware.relays, through, stage.paths, stage.bank.relays)
    prove every relay in stage.bank.relays {
      through[relay.id] == stage.paths and hardware.relays[relay.id] == relay
    }

    prove stage.paths[0] != stage.paths[1]
    prove every relay in stage.bank.relays {
      has_relay(paths[index], relay.id) and not is_own(paths, index, relay.id)
    }

    prove every relay in stage.bank.relays { shared.has(relay) }
    prove shared.has(stage.bank.relays[0])
    prove every relay in shared { stage.bank.relays.has(relay) }
    loss.same_relays_add_the_same(stage.bank.relays, shared)
  }
}

spec fn is_ascending(indexes: [Int]) -> Bool { indexes.strictly_sorted((a, b) => a < b) }

proof fn same_indexes_are_equal(some_paths: [Int], others: [Int]) {
  require is_ascending(some_paths), is_ascending(others)
  require every index: Int { some_paths.has(index) == others.has(index) }
  claim some_paths == others
}

spec fn lists_once(all: [Relay], relays: [Relay]) -> Bool {
  relays.all_distinct(relay => relay.id) and every relay in relays { all.get(relay.id) == relay }
}

// Whether each of the relays is one of the rack's, and none comes twice.
fn are_drawn_from(all: [Relay], relays: [Relay]) -> Bool {
  claim result == lists_once(all, relays)

  every at, relay in relays {
    all.get(relay.id) == relay and relays[..at].all(earlier => earlier.id != relay.id)
  }
}

pub spec fn lists_paths(paths: [Path], through: [List<Int>]) -> Bool {
  (every path in paths {
    every relay in relays_of(path) { 0 <= relay.id < through.size }
  })
    and every id, indexes in through {
      every index: Int {
        indexes.has(index) == (0 <= index < paths.size and has_relay(paths[index], id))
      }
    }
}

// For each relay, the paths that it's on.
pub fn paths_through(paths: [Path], all: [Relay]) -> List<List<Int>> {
  claim every path in paths { lists_once(all, relays_of(path)) }
  claim lists_paths(paths, result) and every indexes in result { is_ascending(indexes) }

  var through = List.filled(all.size, List<Int>())
  for index, path in paths {
    relays = path.relays()
    if not are_drawn_from(all, relays) {
      panic("a path has each of the rack's relays once at most")
    }

    for at, relay in relays {
      invariant every indexes in through { is_ascending(indexes) }
      invariant every id, indexes in through {
        every other: Int {
          indexes.has(other)
            == ((0 <= other < index and has_relay(paths[other], id))
              or (other == index and any done in relays[..at] { done.id == id }))
        }
      }

      through[relay.id].push(index)
    }
  }

  through
}

fn Stage.finest_step(self) -> Db {
  @bank.relays.map(relay => Db(relay.step)).min() else panic("a stage has a relay")
}
