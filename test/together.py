#!/usr/bin/env python3
"""Walks 32 devices among 32 access points in one request, on the built server."""
import random
import time
from decimal import Decimal

from support.harness import Client, relays_in, running_server
from support.racks import big_rack, hundredths, no_attenuators

SIZE = 32
rng = random.Random(1)


def check_keeps_time(rack):
    """Every step has every path, and the walk ends on time with each device in its own last room."""
    client, watcher = Client(), Client()
    watcher.ask("WATCH")
    last_rooms = {device: rack.file["rooms"][2 + index % 2] for index, device in enumerate(rack.devices)}
    request = "WALK " + " & ".join(f"{device} a 2 b 3 {room['name']}" for device, room in last_rooms.items())

    start = time.monotonic()
    client.socket.sendall(f"{request}\nWAIT device7\n".encode())
    headings, wanted, lateness = [], 0, []
    for line in watcher.input:
        wanted += " wanted " in line
        if line.startswith(("* STEP", "* END")):
            headings.append(line.strip())
            lateness.append(time.monotonic() - start - min(len(headings), 50) / 10)
        if line.startswith("* END"):
            break
    assert client.reply()[1] == "OK" and client.reply() == ([], "OK")

    radios = ",".join(rack.devices)
    assert headings == [f"* STEP {radios} {step / 10}" for step in range(1, 51)] + [f"* END {radios} arrived"]
    assert wanted == 51 * SIZE * SIZE
    print(f"the steps came {min(lateness):.3f} to {max(lateness):.3f} s after their times")
    assert 0 <= min(lateness) and max(lateness) < 1

    inserted = relays_in(client)
    for ap, device in rack.paths:
        assert abs(rack.loss((ap, device), inserted) - last_rooms[device]["loss_db"][ap]) <= 1


def check_power_during_a_walk(rack):
    """Turns every radio down while all the devices walk, and reads every strength afterward."""
    client = Client()
    assert client.ask("WALK " + " & ".join(f"{device} a 2 b" for device in rack.devices))[1] == "OK"
    start = time.monotonic()
    for name, radio in rack.radios.items():
        radio["transmit_dbm"] = hundredths(rng, -200, 0)
        lines, status = client.ask(f"POWER {name} {radio['transmit_dbm']}")
        assert status == "OK" and len(lines) == 1 + SIZE
    print(f"a POWER for every radio: {time.monotonic() - start:.3f} s")
    assert client.ask("WAIT device0") == ([], "OK")

    inserted = relays_in(client)
    signals = [words for words in client.ask("PATHS")[0] if words[0] == "SIGNAL"]
    assert len(signals) == 2 * SIZE * SIZE
    for _, receiver, strength, _, sender in signals:
        assert Decimal(strength) == rack.strength(receiver, sender, inserted)


def check_longest_walk(rack):
    """No two devices reach a room at the same time, so each room is a check of every path."""
    parts = [f"{device} a {(11 + index) / 10} b" + " 9 a 9 b" * 13 for index, device in enumerate(rack.devices)]
    request = "WALK " + " & ".join(parts)
    request += " 9 a" * ((4096 - len(request)) // 4)

    client, start = Client(), time.monotonic()
    assert client.ask(request)[1] == "OK"
    print(f"the longest joined WALK: {time.monotonic() - start:.3f} s")
    assert client.ask("STOP device31")[1] == "OK"
    assert client.ask("WAIT device0") == ([], "ERR stopped")


rack = big_rack(rng, SIZE, shared_steps=no_attenuators)
with running_server(rack):
    check_keeps_time(rack)
    check_longest_walk(rack)

rack = big_rack(rng, SIZE, shared_steps=lambda: [[Decimal(10), Decimal(20)]])
with running_server(rack):
    check_keeps_time(rack)
    check_power_during_a_walk(rack)
