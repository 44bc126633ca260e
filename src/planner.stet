// Chooses relay settings for the losses that are asked for. It only proposes them, and
// `Rack.move_to` decides whether they're safe.
import ./bank { Bank, Window }
import ./layout { Layout, Relay, Target }
import ./loss
import ./units { Db }

// A bank, and the paths that go through it.
data Stage { bank: Bank, paths: List<Int> }

// The most shared stage is first. Of two that are equally shared, the coarser is first.
pub type Planner { stages: List<Stage> }

pub fn Planner.new(hardware: Layout) -> Planner {
  var paths_through = List.filled(hardware.relays.size, List<Int>())
  for index, path in hardware.paths {
    for relay in path.relays() { paths_through[relay.id].push(index) }
  }

  var groups = Map<List<Int>, List<Relay>>()
  for relay in hardware.relays {
    paths = paths_through[relay.id]
    if not paths.is_empty() { groups.get_or_insert(paths, []).push(relay) }
  }

  stages = groups.map((paths, relays) => Stage { bank: Bank.new(relays), paths })
  Planner { stages: stages.sorted_by(stage => (-stage.paths.size, -stage.finest_step())) }
}

fn Stage.finest_step(self) -> Db {
  @bank.relays.map(relay => Db(relay.step)).min() else panic("a stage has a relay")
}

// What the stages that are still to be set have to add to a path, and the most that they can add.
data Remainder { path: Int, needed: Db, reach: Db }

// Returns the relays to have in. Each stage moves only as far as it has to for the stages after it
// to reach every target, and so a path's last stage takes the setting that's nearest to what's
// left.
pub fn Planner.choose(self, hardware: Layout, inserted: Set<Int>, targets: [Target]) -> Set<Int> {
  var chosen = copy inserted
  var remainders = targets.map(target => {
    path = hardware.paths[target.path]
    needed = target.wanted - loss.of_path(path, Set())
    Remainder { path: target.path, needed, reach: all_steps(path.relays()) }
  })

  for stage in @stages {
    var window: Window? = none
    for edit left in remainders {
      if not stage.paths.has(left.path) { continue }
      left.reach -= all_steps(stage.bank.relays)
      own = Window { low: left.needed - left.reach, high: left.needed }
      window = overlap(own, window else own)
    }

    stage.bank.set_nearest(window else continue, edit chosen)
    for edit left in remainders {
      if stage.paths.has(left.path) { left.needed -= loss.of_relays(stage.bank.relays, chosen) }
    }
  }

  chosen
}

fn all_steps(relays: [Relay]) -> Db { relays.sum(relay => Db(relay.step)) }

fn overlap(one: Window, other: Window) -> Window {
  Window { low: max(one.low, other.low), high: min(one.high, other.high) }
}
