import ./samples
import ./units { Loss }

// The sample house's paths, and what each loses with every relay out.
const router_phone = 0   // 10.80, through the trunk and a1
const router_laptop = 1  // 10.90, through the trunk and a2
const mesh_laptop = 3    // 9.85, through a4 and a5

// Starts with every relay in, and returns each path's loss after these requests in turn.
fn losses_after(requests: [List<Target>]) -> List<Db> {
  house = samples.house()
  planner = Planner.new(house)
  var inserted = Set.of(house.relays.map(relay => relay.id))
  for targets in requests { inserted = planner.choose(house.paths, inserted, targets) }
  house.paths.map(path => loss.of_path(path, inserted))
}

fn ask(path: Int, wanted: Loss) -> List<Target> { [Target { path, wanted }] }

test "a shared attenuator stays put while the path's own can reach" {
  before = losses_after([])
  after = losses_after([ask(router_phone, 60)])
  expect after[router_phone] == 59.80  // The trunk's 30.2, and 16.2 + 2.1 + 0.5.
  expect after[1..] == before[1..]
}

test "a shared attenuator moves no further than it has to" {
  before = losses_after([])
  after = losses_after([ask(router_phone, 40)])
  expect after[router_phone] == 40  // The trunk's 20.2, and 8 + 1.
  expect after[router_laptop] == before[router_laptop] - 10
}

test "a shared attenuator doesn't move just to make the same loss another way" {
  // The trunk's 30.2 is 0.1 too much. Its 20.2 and a2's 10 would be no nearer, and would take 10 dB
  // off the phone's path.
  before = losses_after([ask(router_laptop, 41.1)])
  expect losses_after([ask(router_laptop, 41.1), ask(router_laptop, 41)]) == before
}

test "a shared attenuator stays put if the path's own can get as near" {
  after = losses_after([ask(router_laptop, 41)])
  expect after[router_laptop] == 41.1 and after[router_phone] == losses_after([])[router_phone]
}

test "a path doesn't leave a nearer loss to bring the wanted one into its own range" {
  // With the trunk's 10 and all of a2, the path is at 81.9. With its 20.2, the nearest is 82.1.
  history = [ask(router_laptop, 25), ask(router_laptop, 81.9)]
  expect losses_after(history + [ask(router_laptop, 81.95)]) == losses_after(history)
}

test "a shared attenuator that has to move stops short if that's as near" {
  // The trunk's 20.2 is 0.1 too much, and going on to its 10 would be 0.1 too little.
  after = losses_after([ask(router_laptop, 31)])
  expect after[router_laptop] == 31.1 and after[router_phone] == 94.2
}

test "a coarse and a fine attenuator in a row are set together" {
  // These two can make nothing between 39.9 and 40.3.
  expect losses_after([ask(mesh_laptop, 49.75)])[mesh_laptop] == 49.75
  expect losses_after([ask(mesh_laptop, 49.94)])[mesh_laptop] == 49.75
  expect losses_after([ask(mesh_laptop, 49.95)])[mesh_laptop] == 50.15
}

test "a loss that's out of range gets the nearer end" {
  expect losses_after([ask(router_phone, 0)])[router_phone] == 10.80
  expect losses_after([ask(router_phone, 0), ask(router_phone, 1000)])[router_phone] == 104.20
}

test "targets that share an attenuator get a setting that serves them all" {
  // The laptop needs over 10 dB from the trunk, and the phone needs under 30.2.
  after = losses_after([ask(router_laptop, 85.25) + ask(router_phone, 35)])
  expect after[router_phone] == 34.90 and after[router_laptop] == 85.10
}

type Request { path: Int, wanted: Int } where 0 <= path < 4 and 0 <= wanted <= 13_000

test "any loss in a path's range is met to half of its widest gap, whatever came before" (
  requests: List<Request>,
  last: Request,
) {
  history = (requests + [last]).map(it => ask(it.path, Loss(Db.units(it.wanted))))
  wanted = Db.units(last.wanted)
  made = losses_after(history)[last.path]
  least = loss.of_path(samples.house().paths[last.path], Set())
  most = losses_after([])[last.path]
  expect (made - wanted.clamp(least, most)).abs() <= 0.5
}
