#!/usr/bin/env python3
"""Replays what the built server reports, switch by switch, on random racks."""
import itertools
import random
import time
from concurrent.futures import ThreadPoolExecutor
from decimal import Decimal

from support.harness import Client, notices_so_far, relays_in, running_server
from support.racks import Rack, hundredths


def random_rack(rng, has_shared):
    def steps(count):
        # Whole numbers make ties, and losses that two patterns can make.
        return [rng.choice([Decimal(rng.randint(1, 12)), hundredths(rng, 0.2, 20)])
                for _ in range(count)]

    return Rack(
        rng, rng.randint(2, 3), rng.randint(2, 3),
        own_steps=lambda: [steps(4) + [Decimal(40)]] + [steps(2)] * rng.randint(0, 1),
        shared_steps=lambda: [steps(2)] * (has_shared and rng.randint(0, 1)),
    )


def nearest(rack, ends, wanted, inserted):
    """Tries every setting of the path's own attenuators."""
    own = rack.own[ends]
    settings = [inserted - set(own) | set(chosen)
                for count in range(len(own) + 1) for chosen in itertools.combinations(own, count)]
    return min(settings, key=lambda it: (abs(rack.loss(ends, it) - wanted), -rack.loss(ends, it)))


def replay(rack, before, lines):
    """Checks the report of one change, and returns the relays that are in after it."""
    inserted, listed = set(before), set()
    for words in lines:
        match words:
            case ["SWITCH", attenuator, number, position]:
                relay = (attenuator, int(number))
                assert (relay in inserted) == (position == "out"), words
                inserted ^= {relay}
                assert rack.worst_load(inserted) <= 1, words
            case ["PATH", a, b, now, "was", was, *cause]:
                listed.add((a, b))
                assert Decimal(was) == rack.loss((a, b), before), words
                assert Decimal(now) == rack.loss((a, b), inserted), words
                if cause != ["shared"]:
                    best = nearest(rack, (a, b), Decimal(cause[1]), inserted)
                    assert Decimal(now) == rack.loss((a, b), best), words
            case ["RADIO", name, "transmit", transmit, "max_input", _]:
                rack.radios[name]["transmit_dbm"] = Decimal(transmit)
                assert rack.worst_load(inserted) <= 1, words
            case ["SIGNAL", receiver, strength, "from", sender]:
                assert Decimal(strength) == rack.strength(receiver, sender, inserted), words
            case _:
                raise AssertionError(words)
    for ends in rack.paths.keys() - listed:
        assert rack.loss(ends, inserted) == rack.loss(ends, before), f"{ends} changed unannounced"
    return inserted


def check_requests(rng, has_shared):
    rack = random_rack(rng, has_shared)
    refusals = 0
    with running_server(rack):
        client, inserted = Client(), set(rack.steps)
        for _ in range(60):
            ends = rng.choice(list(rack.paths))
            wanted = rack.loss(ends, set()) + Decimal(rng.randint(-4, 200)) / 2
            lines, status = client.ask(f"LOSS {ends[0]} {ends[1]} {wanted}")
            if status == "OK":
                assert any(tuple(words[1:3]) == ends and words[-2] == "wanted" for words in lines)
                inserted = replay(rack, inserted, lines)
            else:
                refusals += 1
                assert status.startswith("ERR overload") and not lines, status
                if not has_shared:
                    # The server rounds each signal's power up, by a billionth of the limit at most.
                    assert rack.worst_load(nearest(rack, ends, wanted, inserted)) > 1 - 1e-8
            assert relays_in(client) == inserted
    return refusals


def check_scripts_at_once(rng):
    """One watcher's stream has to account for every relay and power, whatever the other scripts do."""
    rack = random_rack(rng, has_shared=True)

    def run_script(device, seed):
        own_rng, client = random.Random(seed), Client()
        for _ in range(4):
            client.ask(f"LOSS ap0 {device} {own_rng.randint(20, 110)}")
            rooms = [f"room{own_rng.randrange(4)}" for _ in range(2)]
            has_started = client.ask(f"WALK {device} {rooms[0]} 0.3 {rooms[1]}")[1] == "OK"
            time.sleep(own_rng.uniform(0, 0.3))
            client.ask(f"POWER {own_rng.choice(list(rack.radios))} {hundredths(own_rng, 0, 45)}")
            if has_started:
                client.ask(f"WAIT {device}")

    with running_server(rack), ThreadPoolExecutor() as pool:
        watcher = Client()
        watcher.ask("WATCH")
        list(pool.map(run_script, rack.devices, [rng.random() for _ in rack.devices]))
        notices = notices_so_far(watcher)
        assert {"STEP", "RADIO"} <= {words[0] for notice in notices for words in notice}
        inserted = set(rack.steps)
        for _, *lines in notices:
            inserted = replay(rack, inserted, lines)
        assert relays_in(watcher) == inserted
        for _, name, _, transmit, *_ in watcher.ask("RADIOS")[0]:
            assert Decimal(transmit) == rack.radios[name]["transmit_dbm"]


refusals = sum(check_requests(random.Random(seed), has_shared=seed % 2) for seed in range(12))
assert 30 < refusals < 360, f"{refusals} of 720 were refused, so one outcome was hardly tried"
for seed in range(3):
    check_scripts_at_once(random.Random(seed))
