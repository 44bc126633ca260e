"""Racks for the scripts to try: grids of any size, and files of any shape."""
from decimal import Decimal


def hundredths(rng, low, high):
    return Decimal(rng.randint(round(low * 100), round(high * 100))) / 100


class Rack:
    """Joins each access point to each device. It knows its paths from having built them.

    `own_steps` is called for each path, and `shared_steps` for each radio. Each returns a list of
    steps for every attenuator that's to go there.
    """

    def __init__(self, rng, access_points, devices, own_steps, shared_steps):
        self.rng = rng
        self.file = {"radios": [], "splitters": [], "attenuators": [], "cables": [], "rooms": []}
        self.steps, self.paths, self.own, self.radios = {}, {}, {}, {}
        self.access_points = [f"ap{i}" for i in range(access_points)]
        self.devices = [f"device{i}" for i in range(devices)]
        legs = {name: self.add_radio(name, devices, shared_steps()) for name in self.access_points}
        legs |= {name: self.add_radio(name, access_points, shared_steps()) for name in self.devices}
        for i, ap in enumerate(self.access_points):
            for j, device in enumerate(self.devices):
                (port, near), (far_port, far) = legs[ap][j], legs[device][i]
                port, middle = self.add_attenuators(f"{ap}-{device}", port, own_steps())
                self.paths[ap, device] = near + middle + [self.add_cable(port, far_port)] + far
                self.own[ap, device] = [part for part in middle if part in self.steps]
        for room in range(4):
            losses = {ap: hundredths(rng, 55, 100) for ap in self.access_points}
            self.file["rooms"].append({"name": f"room{room}", "loss_db": losses})

    # A part of a path is either a fixed loss or a relay, which is (attenuator, number).

    def add_cable(self, start, end):
        loss = hundredths(self.rng, 0, 1)
        self.file["cables"].append({"from": start, "to": end, "loss_db": loss})
        return loss

    def add_attenuators(self, prefix, port, step_lists):
        parts = []
        for index, steps in enumerate(step_lists):
            name, insertion = f"{prefix}-att{index}", hundredths(self.rng, 0, 2)
            self.file["attenuators"].append(
                {"name": name, "insertion_loss_db": insertion, "steps_db": steps})
            relays = {(name, number): step for number, step in enumerate(steps, 1)}
            self.steps |= relays
            parts += [self.add_cable(port, f"{name}.a"), insertion, *relays]
            port = f"{name}.b"
        return port, parts

    def add_radio(self, name, leg_count, step_lists):
        """Returns each leg's port, and the parts that lead to it."""
        self.radios[name] = {"name": name, "transmit_dbm": hundredths(self.rng, 10, 20),
                             "max_input_dbm": hundredths(self.rng, -22, -15)}
        self.file["radios"].append(self.radios[name])
        port, parts = self.add_attenuators(name, name, step_lists)
        parts.append(self.add_cable(port, f"{name}-split.common"))
        legs = [hundredths(self.rng, 3, 5) for _ in range(leg_count)]
        self.file["splitters"].append({"name": f"{name}-split", "leg_loss_db": legs})
        return [(f"{name}-split.{n}", parts + [leg]) for n, leg in enumerate(legs, 1)]

    def rule_out_overloads(self):
        for radio in self.radios.values():
            radio["max_input_dbm"] = 20  # No setting brings a receiver near this.

    def loss(self, ends, inserted):
        return sum(self.steps[part] * (part in inserted) if part in self.steps else part
                   for part in self.paths[ends])

    def strength(self, receiver, sender, inserted):
        ends = (receiver, sender) if (receiver, sender) in self.paths else (sender, receiver)
        return self.radios[sender]["transmit_dbm"] - self.loss(ends, inserted)

    def worst_load(self, inserted):
        """The most milliwatts at any receiver, as a fraction of what it can take."""
        loads = dict.fromkeys(self.radios, 0.0)
        for a, b in self.paths:
            for receiver, sender in (a, b), (b, a):
                limit = self.radios[receiver]["max_input_dbm"]
                loads[receiver] += 10 ** (float(self.strength(receiver, sender, inserted) - limit) / 10)
        return max(loads.values())


def no_attenuators():
    return []


def fine_steps(rng):
    return [[Decimal(2**power) / 4 + hundredths(rng, 0, 0.2) for power in range(9)]]


def big_rack(rng, size, shared_steps):
    """Its rooms are a to d, since short names make for the longest walk."""
    rack = Rack(rng, size, size, own_steps=lambda: fine_steps(rng), shared_steps=shared_steps)
    rack.rule_out_overloads()
    for room, name in zip(rack.file["rooms"], "abcd"):
        room["name"] = name
    return rack


def random_file(rng):
    """Plugs devices together at random, either way round, with radios on some ports that are left.

    That gives cascades, loops, dead ends, and paths that have no attenuator of their own.
    """
    file = {"radios": [], "splitters": [], "attenuators": [], "cables": [], "rooms": []}
    free = []

    def take(ports):
        return ports.pop(rng.randrange(len(ports)))

    def add_cable(*ends):
        start, end = rng.sample(ends, 2)
        file["cables"].append({"from": start, "to": end, "loss_db": hundredths(rng, 0, 1)})

    for index in range(rng.randint(3, 12)):
        if rng.random() < 0.4:
            name, legs = f"split{index}", [hundredths(rng, 3, 5) for _ in range(rng.randint(1, 3))]
            file["splitters"].append({"name": name, "leg_loss_db": legs})
            ports = [f"{name}.common"] + [f"{name}.{n + 1}" for n in range(len(legs))]
        else:
            # Round steps make ties, and losses that two attenuators can each make.
            steps = [rng.choice([Decimal(rng.choice([1, 2, 5, 10, 20])), hundredths(rng, 0.2, 20)])
                     for _ in range(rng.randint(0, 3))]
            name = f"att{index}"
            file["attenuators"].append(
                {"name": name, "insertion_loss_db": hundredths(rng, 0, 2), "steps_db": steps})
            ports = [f"{name}.a", f"{name}.b"]
        if free:
            add_cable(take(free), ports.pop(0) if rng.random() < 0.5 else take(ports))
        free += ports
    while len(free) >= 4 and rng.random() < 0.3:
        add_cable(take(free), take(free))
    for index in range(len(free) - rng.randint(0, 1)):
        file["radios"].append({"name": f"radio{index}", "transmit_dbm": hundredths(rng, 0, 10),
                               "max_input_dbm": hundredths(rng, -10, 5)})
        add_cable(f"radio{index}", take(free))
    access_points = [radio["name"] for radio in file["radios"] if rng.random() < 0.7]
    for index, most in enumerate([70, 70, 15]):  # The last room is often too near.
        rng.shuffle(access_points)
        losses = {name: hundredths(rng, 5, most) for name in access_points}
        file["rooms"].append({"name": f"room{index}", "loss_db": losses})
    rng.shuffle(file["cables"])
    return file


def coarse_file(rng):
    """Puts fine shared attenuators at the ends of coarse paths, so that first choices often miss.

    All of the steps are round, so that settings tie.
    """
    def steps(sizes, count):
        return [[Decimal(size) for size in rng.choices(sizes, k=count)]]

    return Rack(rng, rng.randint(1, 3), rng.randint(2, 3),
                own_steps=lambda: steps([8, 16, 24], 2) + steps([24], 1),
                shared_steps=lambda: steps([1, 2, 4, 8], rng.choice([0, 2, 3, 4]))).file


def crowded_file(rng):
    """Puts three devices behind one fine attenuator. Their own have gaps, so some rooms conflict."""
    shared = iter([[[Decimal(size) for size in (1, 2, 4, 8, 16)]], [], [], []])
    file = Rack(rng, 1, 3, own_steps=lambda: [[Decimal(size) for size in (4, 16, 32)]],
                shared_steps=lambda: next(shared)).file
    for room, least in zip(file["rooms"], [36, 50, 55, 60]):  # The first is often too near.
        room["loss_db"]["ap0"] = hundredths(rng, least, least + 10)
    return file
