import ./samples
import ./units { Loss, Step }

// The sample house's paths, and what each loses with every relay out.
const router_phone = 0   // 10.80, through the trunk and a1
const router_laptop = 1  // 10.90, through the trunk and a2
const mesh_laptop = 3    // 9.85, through a4 and a5

// Starts with every relay in, and returns each path's loss after these requests in turn.
fn losses_on(hardware: Layout, requests: [List<Target>]) -> List<Db> {
  planner = Planner.new(hardware)
  var inserted = Set.of(hardware.relays.map(relay => relay.id))
  for targets in requests { inserted = planner.choose(hardware.paths, inserted, targets) }
  hardware.paths.map(path => loss.of_path(path, inserted))
}

fn losses_after(requests: [List<Target>]) -> List<Db> { losses_on(samples.house(), requests) }

// The targets of a request for one loss. Add two together to ask for both.
fn wanting(path: Int, wanted: Loss) -> List<Target> { [Target { path, wanted }] }

test "a shared attenuator stays put while the path's own can reach" {
  before = losses_after([])
  after = losses_after([wanting(router_phone, 60)])
  expect after[router_phone] == 59.80  // The trunk's 30.2, and 16.2 + 2.1 + 0.5.
  expect after[1..] == before[1..]
}

test "a shared attenuator moves no further than it has to" {
  before = losses_after([])
  after = losses_after([wanting(router_phone, 40)])
  expect after[router_phone] == 40  // The trunk's 20.2, and 8 + 1.
  expect after[router_laptop] == before[router_laptop] - 10
}

test "a shared attenuator doesn't move just to make the same loss another way" {
  // The trunk's 30.2 is 0.1 too much. Its 20.2 and a2's 10 would be no nearer, and would take 10 dB
  // off the phone's path.
  before = losses_after([wanting(router_laptop, 41.1)])
  expect losses_after([wanting(router_laptop, 41.1), wanting(router_laptop, 41)]) == before
}

test "a shared attenuator stays put if the path's own can get as near" {
  after = losses_after([wanting(router_laptop, 41)])
  expect after[router_laptop] == 41.1 and after[router_phone] == losses_after([])[router_phone]
}

test "a path doesn't leave a nearer loss to bring the wanted one into its own range" {
  // With the trunk's 10 and all of a2, the path is at 81.9. With its 20.2, the nearest is 82.1.
  history = [wanting(router_laptop, 25), wanting(router_laptop, 81.9)]
  expect losses_after(history + [wanting(router_laptop, 81.95)]) == losses_after(history)
}

test "a shared attenuator that has to move stops short if that's as near" {
  // The trunk's 20.2 is 0.1 too much, and going on to its 10 would be 0.1 too little.
  after = losses_after([wanting(router_laptop, 31)])
  expect after[router_laptop] == 31.1 and after[router_phone] == 94.2
}

test "a coarse and a fine attenuator in a row are set together" {
  // These two can make nothing between 39.9 and 40.3.
  expect losses_after([wanting(mesh_laptop, 49.75)])[mesh_laptop] == 49.75
  expect losses_after([wanting(mesh_laptop, 49.94)])[mesh_laptop] == 49.75
  expect losses_after([wanting(mesh_laptop, 49.95)])[mesh_laptop] == 50.15
}

test "a loss that's out of range gets the nearer end" {
  expect losses_after([wanting(router_phone, 0)])[router_phone] == 10.80
  expect losses_after([wanting(router_phone, 0), wanting(router_phone, 1000)])[router_phone]
    == 104.20
}

test "targets that share an attenuator get a setting that serves them all" {
  // The laptop needs over 10 dB from the trunk, and the phone needs under 30.2.
  after = losses_after([wanting(router_laptop, 85.25) + wanting(router_phone, 35)])
  expect after[router_phone] == 34.90 and after[router_laptop] == 85.10
}

type Request { path: Int, wanted: Int } where 0 <= path < 4 and 0 <= wanted <= 13_000

test "any loss in a path's range is met to half of its widest gap, whatever came before" (
  requests: List<Request>,
  last: Request,
) {
  history = (requests + [last]).map(it => wanting(it.path, Loss(Db.units(it.wanted))))
  wanted = Db.units(last.wanted)
  made = losses_after(history)[last.path]
  least = loss.of_path(samples.house().paths[last.path], Set())
  most = losses_after([])[last.path]
  expect (made - wanted.clamp(least, most)).abs() <= 0.5
}

test "a second look changes no choice in the sample house" (requests: List<Request>) {
  house = samples.house()
  planner = Planner.new(house)
  var inserted = Set.of(house.relays.map(relay => relay.id))
  for request in requests {
    targets = wanting(request.path, Loss(Db.units(request.wanted)))
    aimed = planner.aim(house.paths, inserted, targets)
    eased = planner.ease_back(house.paths, inserted, aimed, targets)
    first = planner.stay_if_as_near(house.paths, inserted, eased, targets)
    inserted = planner.choose(house.paths, inserted, targets)
    expect inserted == planner.set_own(house.paths, first, targets)
  }
}

fn fork() -> Layout { samples.layout_of(samples.fork()) }

fn fork_sharing(shared_steps: [Step]) -> Layout {
  samples.layout_of(samples.fork(shared_steps: shared_steps))
}

test "a second look takes the smallest worst miss, though another path ends further off" {
  // Left alone, these would be 64 and 34.
  expect losses_on(fork(), [wanting(0, 64) + wanting(1, 28)]) == [61, 31]
}

test "of two settings with the same worst miss, a second look takes more loss over the paths" {
  expect losses_on(fork(), [wanting(0, 50) + wanting(1, 53)]) == [52, 52]
}

test "of two settings that make the same loss, a second look moves least from before the request" {
  // The shared 0 and 30 both make 33.
  hardware = fork_sharing([10, 20, 4])
  expect losses_on(hardware, [wanting(0, 33)]) == [33, 93]
  expect losses_on(hardware, [wanting(0, 13), wanting(0, 33)]) == [33, 63]
}

test "of two settings that are as far from where it was, a second look takes more loss" {
  // From the shared 15, its 0 and its 30 both make 33.
  expect losses_on(fork_sharing([15, 15]), [wanting(0, 18), wanting(0, 33)]) == [33, 93]
}

// Its paths are ap to p, ap to q and p to mesh. The first has its own 30, and shares a 10 with the
// second and a 2 and a 4 with the third.
fn bridge() -> Layout {
  file = samples.decode("""
    \{"radios": [\{"name": "ap", "transmit_dbm": 0, "max_input_dbm": 10},
                \{"name": "p", "transmit_dbm": 0, "max_input_dbm": 10},
                \{"name": "q", "transmit_dbm": 0, "max_input_dbm": 10},
                \{"name": "mesh", "transmit_dbm": 0, "max_input_dbm": 10}],
     "splitters": [\{"name": "left", "leg_loss_db": [0, 0]},
                   \{"name": "right", "leg_loss_db": [0, 0]}],
     "attenuators": [\{"name": "coarse", "insertion_loss_db": 0, "steps_db": [10]},
                     \{"name": "own", "insertion_loss_db": 0, "steps_db": [30]},
                     \{"name": "fine", "insertion_loss_db": 0, "steps_db": [2, 4]}],
     "cables": [\{"from": "ap", "to": "coarse.a", "loss_db": 0},
                \{"from": "coarse.b", "to": "left.common", "loss_db": 0},
                \{"from": "left.1", "to": "own.a", "loss_db": 0},
                \{"from": "left.2", "to": "q", "loss_db": 0},
                \{"from": "own.b", "to": "right.1", "loss_db": 0},
                \{"from": "mesh", "to": "right.2", "loss_db": 0},
                \{"from": "right.common", "to": "fine.a", "loss_db": 0},
                \{"from": "fine.b", "to": "p", "loss_db": 0}]}
    """)
  samples.layout_of(file)
}

test "a second look moves as many shared attenuators as it takes" {
  expect losses_on(bridge(), [wanting(0, 42)]) == [42, 10, 2]
  expect losses_on(bridge(), [wanting(0, 30)]) == [30, 0, 0]
}

test "each shared attenuator gets just one second look, and the last to be set is first" {
  // The fine one goes out, for 40, and then the coarse one does. Its 4 would now make 34.
  expect losses_on(bridge(), [wanting(0, 34)]) == [30, 0, 0]
}

test "on the fork rack, any loss in range is met to 1 dB, whatever came before" (
  requests: List<Request>,
  last: Request,
) {
  history = (requests + [last]).map(it => wanting(it.path % 2, Loss(Db.units(it.wanted))))
  made = losses_on(fork(), history)[last.path % 2]
  expect (made - Db.units(last.wanted).clamp(3, 94)).abs() <= 1
}

// Whole decibels for some of the house's four paths. Many are out of range, at either end.
type Wishes = [u8?; 4]

fn targets_for(wishes: Wishes) -> List<Target> {
  var targets = List<Target>()
  for path, wish in wishes {
    if wish is some(decibels) {
      targets.append(wanting(path, Loss(Db.units(100 * Int(decibels)))))
    }
  }

  targets
}

test "the paths in range end within 1 dB, or as well as if only they were asked for" (
  earlier: Wishes,
  wishes: Wishes,
) {
  hardware = samples.layout_of(samples.house_with_body())
  most = losses_on(hardware, [])
  targets = targets_for(wishes)
  in_range =
    targets.filter(it => loss.of_path(hardware.paths[it.path], Set()) <= it.wanted <= most[it.path])

  made = losses_on(hardware, [targets_for(earlier), targets])
  alone = losses_on(hardware, [targets_for(earlier), in_range])
  worst = in_range.map(it => (alone[it.path] - it.wanted).abs()).max() else return
  expect in_range.all(it => (made[it.path] - it.wanted).abs() <= max(worst, 1))
}

test "the ends of a path's range are in it" {
  // Each path's range is 3 to 94. If both are in range, they're met halfway.
  hardware = fork()
  expect losses_on(hardware, [wanting(0, 94) + wanting(1, 54)]) == [89, 59]
  expect losses_on(hardware, [wanting(0, 94.01) + wanting(1, 54)]) == [84, 54]
  expect losses_on(hardware, [wanting(0, 3) + wanting(1, 43)]) == [8, 38]
  expect losses_on(hardware, [wanting(0, 2.99) + wanting(1, 43)]) == [13, 43]
}

test "the first choice stands if the paths in range are within 1 dB, or would get no nearer" {
  expect losses_on(fork(), [wanting(0, 0) + wanting(1, 34)]) == [3, 33]

  // The second path is 5 off with the shared 10 in or out.
  expect losses_on(fork_sharing([10]), [wanting(0, 0) + wanting(1, 38)]) == [3, 33]
}
