"""Random rack files of any shape, and a plain model that works from the file and NOTES.md alone."""
import itertools
from decimal import Decimal

from .harness import Rack, hundredths


def random_file(rng):
    """Plugs devices together at random, either way round, with radios on some ports that are left.

    That gives cascades, loops, dead ends, and paths that have no attenuator of their own.
    """
    file = {"radios": [], "splitters": [], "attenuators": [], "cables": [], "rooms": []}
    free = []

    def take(ports):
        return ports.pop(rng.randrange(len(ports)))

    def add_cable(*ends):
        start, end = rng.sample(ends, 2)
        file["cables"].append({"from": start, "to": end, "loss_db": hundredths(rng, 0, 1)})

    for index in range(rng.randint(3, 12)):
        if rng.random() < 0.4:
            name, legs = f"split{index}", [hundredths(rng, 3, 5) for _ in range(rng.randint(1, 3))]
            file["splitters"].append({"name": name, "leg_loss_db": legs})
            ports = [f"{name}.common"] + [f"{name}.{n + 1}" for n in range(len(legs))]
        else:
            # Round steps make ties, and losses that two attenuators can each make.
            steps = [rng.choice([Decimal(rng.choice([1, 2, 5, 10, 20])), hundredths(rng, 0.2, 20)])
                     for _ in range(rng.randint(0, 3))]
            name = f"att{index}"
            file["attenuators"].append(
                {"name": name, "insertion_loss_db": hundredths(rng, 0, 2), "steps_db": steps})
            ports = [f"{name}.a", f"{name}.b"]
        if free:
            add_cable(take(free), ports.pop(0) if rng.random() < 0.5 else take(ports))
        free += ports
    while len(free) >= 4 and rng.random() < 0.3:
        add_cable(take(free), take(free))
    for index in range(len(free) - rng.randint(0, 1)):
        file["radios"].append({"name": f"radio{index}", "transmit_dbm": hundredths(rng, 0, 10),
                               "max_input_dbm": hundredths(rng, -10, 5)})
        add_cable(f"radio{index}", take(free))
    access_points = [radio["name"] for radio in file["radios"] if rng.random() < 0.7]
    for index, most in enumerate([70, 70, 15]):  # The last room is often too near.
        rng.shuffle(access_points)
        losses = {name: hundredths(rng, 5, most) for name in access_points}
        file["rooms"].append({"name": f"room{index}", "loss_db": losses})
    rng.shuffle(file["cables"])
    return file


def coarse_file(rng):
    """Puts fine shared attenuators at the ends of coarse paths, so that first choices often miss.

    All of the steps are round, so that settings tie.
    """
    def steps(sizes, count):
        return [[Decimal(size) for size in rng.choices(sizes, k=count)]]

    return Rack(rng, rng.randint(1, 3), rng.randint(2, 3),
                own_steps=lambda: steps([8, 16, 24], 2) + steps([24], 1),
                shared_steps=lambda: steps([1, 2, 4, 8], rng.choice([0, 2, 3, 4]))).file


def crowded_file(rng):
    """Puts three devices behind one fine attenuator. Their own have gaps, so some rooms conflict."""
    shared = iter([[[Decimal(size) for size in (1, 2, 4, 8, 16)]], [], [], []])
    file = Rack(rng, 1, 3, own_steps=lambda: [[Decimal(size) for size in (4, 16, 32)]],
                shared_steps=lambda: next(shared)).file
    for room, least in zip(file["rooms"], [36, 50, 55, 60]):  # The first is often too near.
        room["loss_db"]["ap0"] = hundredths(rng, least, least + 10)
    return file


class TwoRoutes(Exception):
    pass


class Model:
    """A part is (kind, name, fixed loss), and a relay is (attenuator, number)."""

    def __init__(self, file):
        self.file = file
        self.radios = {radio["name"]: radio for radio in file["radios"]}
        self.rooms = {room["name"]: room["loss_db"] for room in file["rooms"]}
        self.steps = {(it["name"], number): step for it in file["attenuators"]
                      for number, step in enumerate(it["steps_db"], 1)}
        self.routes = {(source, end): parts for source in self.radios
                       for end, parts in self.trace(source, set()) if end in self.radios}
        self.paths = [ends for ends in itertools.combinations(self.radios, 2) if ends in self.routes]
        self.relays_on = {ends: {relay for relay in self.steps for part in parts if part[1] == relay[0]}
                          for ends, parts in self.routes.items()}

        self.fixed = {ends: sum(part[2] for part in parts) for ends, parts in self.routes.items()}
        self.tables = {}

        # Attenuators that are on exactly the same paths act as one.
        groups = {}
        for relay in self.steps:
            paths = tuple(ends for ends in self.paths if relay in self.relays_on[ends])
            groups.setdefault(paths, []).append(relay)
        self.groups = sorted(groups.items(),
                             key=lambda it: (-len(it[0]), -min(self.steps[relay] for relay in it[1])))

    def trace(self, port, reached):
        """Yields each port that a signal enters after it leaves by this one, with the parts between."""
        for cable in self.file["cables"]:
            if port in (cable["from"], cable["to"]):
                entry = cable["to"] if port == cable["from"] else cable["from"]
                if entry in reached:
                    raise TwoRoutes
                reached.add(entry)
                passed = [("cable", f"{cable['from']}~{cable['to']}", cable["loss_db"])]
                yield entry, passed
                for way_out, part in self.ways_through(entry):
                    for end, parts in self.trace(way_out, reached):
                        yield end, passed + [part] + parts

    def ways_through(self, port):
        name, _, side = port.partition(".")
        for it in self.file["attenuators"]:
            if it["name"] == name:
                yield f"{name}.{'b' if side == 'a' else 'a'}", ("attenuator", name, it["insertion_loss_db"])
        for it in self.file["splitters"]:
            for number, loss in enumerate(it["leg_loss_db"] if it["name"] == name else [], 1):
                if side in ("common", str(number)):
                    way_out = f"{name}.{number if side == 'common' else 'common'}"
                    yield way_out, ("splitter", f"{name}.{number}", loss)

    def added(self, relays):
        return sum(self.steps[relay] for relay in relays)

    def settings(self, relays):
        """Each loss that these relays can make, with the ones that are in for it."""
        key = tuple(relays)
        if key not in self.tables:
            settings = {0: set()}
            for relay in relays:
                settings |= {made + self.steps[relay]: it | {relay} for made, it in settings.items()}
            self.tables[key] = settings
        return self.tables[key]

    def part_loss(self, part, inserted):
        return part[2] + self.added(relay for relay in inserted if relay[0] == part[1])

    def loss(self, ends, inserted):
        return self.fixed[ends] + self.added(inserted & self.relays_on[ends])

    def strength(self, receiver, sender, inserted):
        return self.radios[sender]["transmit_dbm"] - self.loss((sender, receiver), inserted)

    def overloaded(self, inserted):
        """The receivers that hear more milliwatts in all than they can take."""
        return [name for name, radio in self.radios.items() if 1 < sum(
            10 ** (float(self.strength(name, sender, inserted) - radio["max_input_dbm"]) / 10)
            for sender, receiver in self.routes if receiver == name)]

    def targets_in(self, radio, room):
        return {ends: wanted for ends in self.paths for name, wanted in self.rooms[room].items()
                if set(ends) == {radio, name}}

    def plan(self, before, targets):
        after = self.plan_once(before, targets)
        in_range = {ends: wanted for ends, wanted in targets.items()
                    if self.loss(ends, set()) <= wanted <= self.loss(ends, set(self.steps))}
        if in_range == targets or self.is_close(after, in_range):
            return after
        again = self.set_own(self.plan_once(before, in_range), targets)
        return again if self.worst_miss(again, in_range) < self.worst_miss(after, in_range) else after

    def worst_miss(self, inserted, targets):
        return max(abs(self.loss(ends, inserted) - wanted) for ends, wanted in targets.items())

    def plan_once(self, before, targets):
        first = self.first_choice(before, targets)
        if self.is_close(first, targets):
            return first
        after = first
        for paths, relays in reversed(self.groups):
            asked = {ends: targets[ends] for ends in paths if ends in targets}
            if len(paths) > 1 and not self.is_close(after, asked):
                after = self.second_look(before, after, relays, asked)
        return self.unless_worse(before, after, targets)

    def is_close(self, inserted, targets):
        return all(abs(self.loss(ends, inserted) - wanted) <= 1 for ends, wanted in targets.items())

    def second_look(self, before, after, relays, asked):
        def rank(setting):
            made, was = self.added(setting & set(relays)), self.added(before & set(relays))
            return (self.worst_miss(setting, asked),
                    -sum(self.loss(ends, setting) for ends in asked), abs(made - was), -made)

        return min((self.set_own(after - set(relays) | setting, asked)
                    for setting in self.settings(relays).values()), key=rank)

    def first_choice(self, before, targets):
        after = self.set_groups(before, targets, self.groups)
        while (eased := self.ease_back(before, after, targets)) != after:
            after = eased
        return self.unless_worse(before, after, targets)

    def ease_back(self, before, after, targets):
        """Tries each shared group one setting nearer to where it was."""
        for paths, relays in self.groups:
            was, now = self.added(before & set(relays)), self.added(after & set(relays))
            if len(paths) > 1 and was != now:
                settings = self.settings(relays)
                losses = sorted(settings)
                back = settings[losses[losses.index(now) + (1 if was > now else -1)]]
                after = self.unless_worse(after - set(relays) | back, after, targets)
        return after

    def unless_worse(self, shared, rival, targets):
        """Sets the paths' own groups to suit `shared`, but returns the rival if a target prefers it."""
        setting = self.set_own(shared, targets)
        for ends, wanted in targets.items():
            made, other = self.loss(ends, setting), self.loss(ends, rival)
            if (abs(other - wanted), -other) < (abs(made - wanted), -made):
                return rival
        return setting

    def set_own(self, shared, targets):
        return self.set_groups(shared, targets, [it for it in self.groups if len(it[0]) == 1])

    def set_groups(self, before, targets, groups):
        """Sets each group in turn, from the most shared, by trying every loss that it can make."""
        after = set(before)
        for index, (paths, relays) in enumerate(groups):
            asked = [ends for ends in paths if ends in targets]
            if not asked:
                continue

            # What this group would have to add to each path, with the later groups all out or all in.
            later = {relay for _, others in groups[index + 1:] for relay in others}
            rest, present = after - set(relays), self.added(after & set(relays))
            most = min(targets[ends] - self.loss(ends, rest - later) for ends in asked)
            least = max(targets[ends] - self.loss(ends, rest | later) for ends in asked)

            def rank(made):
                miss = max(0, least - made, made - most)
                return miss, 0 if miss else abs(made - present), -made

            settings = self.settings(relays)
            after = rest | settings[min(settings, key=rank)]
        return after
