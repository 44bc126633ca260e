"""What the scripts share: racks to try, a way to run the server, and a plain model of a rack."""
import contextlib
import json
import os
import socket
import subprocess
from decimal import Decimal

PORT = int(os.environ["PORT"])


def command_for(rack_file):
    with open("rack.json", "w") as file:
        json.dump(rack_file, file, default=float)
    return [os.environ["PROGRAM"], "--listen", f"127.0.0.1:{PORT}", "--rack", "rack.json"]


def exit_code_for(bad_file):
    return subprocess.run(command_for(bad_file), capture_output=True, timeout=20).returncode


@contextlib.contextmanager
def running_server(rack, **options):
    server = subprocess.Popen(command_for(rack.file), stdout=subprocess.PIPE, **options)
    try:
        assert server.stdout.readline().startswith(b"listening"), "the server didn't start"
        yield server
    finally:
        server.terminate()
        assert server.wait(10) == 0, "the server didn't stop cleanly"


class Client:
    def __init__(self):
        self.socket = socket.create_connection(("127.0.0.1", PORT), timeout=60)
        self.input = self.socket.makefile()

    def read(self):
        words = self.input.readline().split()
        assert words, "the server closed the connection"
        return words

    def reply(self):
        """Returns the lines as lists of words, and the closing OK or ERR as text."""
        lines = []
        while (words := self.read())[0] not in ("OK", "ERR"):
            lines.append(words)
        return lines, " ".join(words)

    def ask(self, request):
        self.socket.sendall(request.encode() + b"\n")
        return self.reply()


def hundredths(rng, low, high):
    return Decimal(rng.randint(round(low * 100), round(high * 100))) / 100


class Rack:
    """Joins each access point to each device. It knows its paths from having built them."""

    def __init__(self, rng, access_points, devices, own_steps, shared_steps):
        self.rng = rng
        self.file = {"radios": [], "splitters": [], "attenuators": [], "cables": [], "rooms": []}
        self.steps, self.paths, self.own, self.radios = {}, {}, {}, {}
        self.access_points = [f"ap{i}" for i in range(access_points)]
        self.devices = [f"device{i}" for i in range(devices)]
        legs = {name: self.add_radio(name, devices, shared_steps()) for name in self.access_points}
        legs |= {name: self.add_radio(name, access_points, shared_steps()) for name in self.devices}
        for i, ap in enumerate(self.access_points):
            for j, device in enumerate(self.devices):
                (port, near), (far_port, far) = legs[ap][j], legs[device][i]
                port, middle = self.add_attenuators(f"{ap}-{device}", port, own_steps())
                self.paths[ap, device] = near + middle + [self.add_cable(port, far_port)] + far
                self.own[ap, device] = [part for part in middle if part in self.steps]
        for room in range(4):
            losses = {ap: hundredths(rng, 55, 100) for ap in self.access_points}
            self.file["rooms"].append({"name": f"room{room}", "loss_db": losses})

    # A part of a path is either a fixed loss or a relay, which is (attenuator, number).

    def add_cable(self, start, end):
        loss = hundredths(self.rng, 0, 1)
        self.file["cables"].append({"from": start, "to": end, "loss_db": loss})
        return loss

    def add_attenuators(self, prefix, port, step_lists):
        parts = []
        for index, steps in enumerate(step_lists):
            name, insertion = f"{prefix}-att{index}", hundredths(self.rng, 0, 2)
            self.file["attenuators"].append(
                {"name": name, "insertion_loss_db": insertion, "steps_db": steps})
            relays = {(name, number): step for number, step in enumerate(steps, 1)}
            self.steps |= relays
            parts += [self.add_cable(port, f"{name}.a"), insertion, *relays]
            port = f"{name}.b"
        return port, parts

    def add_radio(self, name, leg_count, step_lists):
        """Returns each leg's port, and the parts that lead to it."""
        self.radios[name] = {"name": name, "transmit_dbm": hundredths(self.rng, 10, 20),
                             "max_input_dbm": hundredths(self.rng, -22, -15)}
        self.file["radios"].append(self.radios[name])
        port, parts = self.add_attenuators(name, name, step_lists)
        parts.append(self.add_cable(port, f"{name}-split.common"))
        legs = [hundredths(self.rng, 3, 5) for _ in range(leg_count)]
        self.file["splitters"].append({"name": f"{name}-split", "leg_loss_db": legs})
        return [(f"{name}-split.{n}", parts + [leg]) for n, leg in enumerate(legs, 1)]

    def loss(self, ends, inserted):
        return sum(self.steps[part] * (part in inserted) if part in self.steps else part
                   for part in self.paths[ends])

    def strength(self, receiver, sender, inserted):
        ends = (receiver, sender) if (receiver, sender) in self.paths else (sender, receiver)
        return self.radios[sender]["transmit_dbm"] - self.loss(ends, inserted)

    def worst_load(self, inserted):
        """The most milliwatts at any receiver, as a fraction of what it can take."""
        loads = dict.fromkeys(self.radios, 0.0)
        for a, b in self.paths:
            for receiver, sender in (a, b), (b, a):
                limit = self.radios[receiver]["max_input_dbm"]
                loads[receiver] += 10 ** (float(self.strength(receiver, sender, inserted) - limit) / 10)
        return max(loads.values())


def fine_steps(rng):
    return [[Decimal(2**power) / 4 + hundredths(rng, 0, 0.2) for power in range(9)]]


def big_rack(rng, size, shared_steps):
    """Its rooms are a to d, since short names make for the longest walk."""
    rack = Rack(rng, size, size, own_steps=lambda: fine_steps(rng), shared_steps=shared_steps)
    for radio in rack.radios.values():
        radio["max_input_dbm"] = 20  # No setting is an overload.
    for room, name in zip(rack.file["rooms"], "abcd"):
        room["name"] = name
    return rack


def relays_in(client):
    lines, _ = client.ask("RELAYS")
    return {(words[1], int(words[2])) for words in lines if words[3] == "in"}
