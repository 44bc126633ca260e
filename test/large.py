#!/usr/bin/env python3
"""Runs the built server with a large rack, many clients and the longest request."""
import random
import socket
import time
from concurrent.futures import ThreadPoolExecutor
from decimal import Decimal

from support.harness import Client, relays_in, running_server
from support.racks import Rack, fine_steps, hundredths, no_attenuators

SIZE = 16  # The number of access points, and of devices.
RESTING = 3  # The devices that busy scripts use while the others walk.
rng = random.Random(1)
LONGEST = ("WALK device0 room0" + " 1 room1 1 room0" * 254).ljust(4096)


def timed(name, work):
    start = time.monotonic()
    result = work()
    print(f"{name}: {time.monotonic() - start:.3f} s")
    return result


def walk_every_device(rack):
    """Each script sends its requests and closes its sending side, as a pipe into nc does."""
    clients = [Client() for _ in rack.devices]
    start = time.monotonic()
    for client, device in zip(clients, rack.devices):
        client.socket.sendall(f"WALK {device} room0 1.5 room1 1.5 room2\nWAIT {device}\n".encode())
        client.socket.shutdown(socket.SHUT_WR)
    for client in clients:
        assert client.reply()[1] == "OK" and client.reply()[1] == "OK"
    assert 3 <= time.monotonic() - start < 6


def start_other_walks(rack, client, seconds):
    """Walks every device but the resting ones, and returns a time by which they had all started."""
    for device in rack.devices[RESTING:]:
        assert client.ask(f"WALK {device} room0 {seconds} room1")[1] == "OK"
    return time.monotonic()


def walk_beside_busy_scripts(rack):
    def keep_busy(device):
        client, sent = Client(), started
        while sent < started + 2:
            sent = time.monotonic()
            assert client.ask(f"{LONGEST}\nSTOP device0".replace("device0", device))[1] == "OK"
            assert client.reply()[1] == "OK"
        assert client.ask(f"STOP {last}")[1] == f"ERR not_walking {last}", "the walk is still going"

    started, last = start_other_walks(rack, Client(), 2), rack.devices[-1]
    with ThreadPoolExecutor(RESTING) as pool:
        list(pool.map(keep_busy, rack.devices[:RESTING]))


def check_steps_go_first(rack):
    """However slow the machine is, no reply comes before a step that was due when it was asked for."""
    def keep_asking(client, request):
        steps_heard = 0
        while (elapsed := time.monotonic() - started) < 3:
            lines, status = client.ask(request)
            steps_heard += sum(words[1] == "STEP" for words in lines)
            steps_due = int(elapsed * 10) * (SIZE - RESTING)
            assert status == "OK" and steps_heard >= steps_due, (request[:20], status, steps_heard, steps_due)
            if request == LONGEST:
                steps_heard += sum(words[1] == "STEP" for words in client.ask("STOP device0")[0])

    for requests in (["PATHS", "RELAYS", "PARTS ap0 device1", LONGEST],
                     ["PLACE device0 room0", "PLACE device0 room1", "LOSS ap0 device0 70"]):
        with running_server(rack), ThreadPoolExecutor(len(requests)) as pool:
            clients = [Client() for _ in requests]
            for client in clients:
                client.ask("WATCH")
            started = start_other_walks(rack, Client(), 60)
            list(pool.map(keep_asking, clients, requests))


def leave_a_watcher_behind():
    """It gets whole notices with none missing, and then is told why there are no more."""
    watcher, client, notices = Client(), Client(), []
    watcher.socket.setsockopt(socket.SOL_SOCKET, socket.SO_RCVBUF, 1 << 16)
    watcher.ask("WATCH")
    size = 0
    while size < 24 << 20:  # That's more than its backlog and the sockets' buffers can hold.
        lines, status = client.ask(f"PLACE device0 room{len(notices) % 2}")
        assert status == "OK"
        notices.append("* CHANGE\n" + "".join(f"* {' '.join(words)}\n" for words in lines))
        size += len(notices[-1])

    heard = watcher.input.read()
    assert heard == "".join(notices[:heard.count("* CHANGE")]) + "ERR too_slow\n"
    assert len(heard) > 4 << 20


def look_again_at_every_room(rack):
    """Each shared attenuator has thousands of settings, and each of the paths' own has three."""
    client, waiters = Client(), [Client() for _ in range(300)]
    assert timed("the longest WALK with second looks", lambda: client.ask(LONGEST))[1] == "OK"
    for waiter in waiters:
        waiter.socket.sendall(b"WAIT device0\n")
    time.sleep(1)
    client.ask("RADIOS")  # This waits for the steps that are due, which STOP doesn't.
    assert client.ask("STOP device0")[1] == "OK"

    inserted = relays_in(client)
    lines, status = client.ask("WAIT device0")
    assert status == "ERR stopped" and all(waiter.reply() == (lines, status) for waiter in waiters)
    listed = {tuple(words[1:3]): Decimal(words[3]) for words in lines if words[0] == "PATH"}
    assert len(listed) > 100
    assert all(loss == rack.loss(ends, inserted) for ends, loss in listed.items())


rack = Rack(rng, SIZE, SIZE, own_steps=lambda: fine_steps(rng), shared_steps=no_attenuators)
with running_server(rack):
    client = Client()
    assert len(timed("PATHS", lambda: client.ask("PATHS"))[0]) == 3 * SIZE * SIZE

    watchers = [Client() for _ in range(100)]  # They never read what they're sent.
    for watcher in watchers:
        watcher.ask("WATCH")
    timed("every device walks for 3 s", lambda: walk_every_device(rack))
    inserted = relays_in(client)
    for ap, device in rack.paths:
        wanted = rack.file["rooms"][2]["loss_db"][ap]
        assert abs(rack.loss((ap, device), inserted) - wanted) <= Decimal("0.5")

    assert timed("the longest WALK", lambda: client.ask(LONGEST))[1] == "OK"
    assert client.ask(LONGEST + " ")[1] == "ERR too_long"
    for watcher in watchers:
        watcher.socket.shutdown(socket.SHUT_RDWR)

with running_server(rack):
    timed("a watcher falls behind", leave_a_watcher_behind)

check_steps_go_first(rack)
with running_server(rack):
    walk_beside_busy_scripts(rack)

rack = Rack(rng, SIZE, SIZE, own_steps=lambda: [[Decimal(30)] * 2],
            shared_steps=lambda: [[hundredths(rng, 0.1, 5) for _ in range(16)]])
rack.rule_out_overloads()
with running_server(rack):
    look_again_at_every_room(rack)
