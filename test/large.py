#!/usr/bin/env python3
"""Runs the built server with a large rack, many clients and the longest request."""
import random
import socket
import time
from decimal import Decimal

from support.harness import Client, Rack, hundredths, relays_in, running_server

SIZE = 16  # The number of access points, and of devices.
rng = random.Random(1)


def unequal_steps():
    return [[Decimal(2**power) / 4 + hundredths(rng, 0, 0.2) for power in range(9)]]


def timed(name, work):
    start = time.monotonic()
    result = work()
    print(f"{name}: {time.monotonic() - start:.3f} s")
    return result


def walk_every_device(rack):
    """Each script sends its requests and closes its sending side, as a pipe into nc does."""
    clients = [Client() for _ in rack.devices]
    start = time.monotonic()
    for client, device in zip(clients, rack.devices):
        client.socket.sendall(f"WALK {device} room0 1.5 room1 1.5 room2\nWAIT {device}\n".encode())
        client.socket.shutdown(socket.SHUT_WR)
    for client in clients:
        assert client.reply()[1] == "OK" and client.reply()[1] == "OK"
    assert 3 <= time.monotonic() - start < 6


rack = Rack(rng, SIZE, SIZE, own_steps=unequal_steps, shared_steps=list)
with running_server(rack):
    client = Client()
    assert len(timed("PATHS", lambda: client.ask("PATHS"))[0]) == 3 * SIZE * SIZE

    watchers = [Client() for _ in range(100)]  # They never read what they're sent.
    for watcher in watchers:
        watcher.ask("WATCH")
    timed("every device walks for 3 s", lambda: walk_every_device(rack))
    inserted = relays_in(client)
    for ap, device in rack.paths:
        wanted = rack.file["rooms"][2]["loss_db"][ap]
        assert abs(rack.loss((ap, device), inserted) - wanted) <= Decimal("0.5")

    longest = ("WALK device0 room0" + " 1 room1 1 room0" * 254).ljust(4096)
    assert timed("the longest WALK", lambda: client.ask(longest))[1] == "OK"
    assert client.ask(longest + " ")[1] == "ERR too_long"
    for watcher in watchers:
        watcher.socket.shutdown(socket.SHUT_RDWR)
