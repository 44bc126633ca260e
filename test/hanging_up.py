#!/usr/bin/env python3
"""Sends the built server requests that end their connection, and sees that no earlier reply is lost."""
import random

from support.harness import Client, big_rack, fine_steps, running_server

SLOW_WALK = "WALK " + " & ".join(f"device{i} a {(11 + i) / 10} b" + " 9 a 9 b" * 12 for i in range(32))


def slow_rack():
    """SLOW_WALK takes over 10 s to check on this one, which has 18 shared relays at each radio."""
    rng = random.Random(1)
    return big_rack(rng, 32, shared_steps=lambda: fine_steps(rng) * 2)


def losses(lines):
    return {tuple(words[1:3]): words[3] for words in lines if words[0] == "PATH"}


def check_too_much_time():
    with running_server(slow_rack()):
        client, before = Client(), losses(Client().ask("PATHS")[0])
        lines, status = client.ask(f"LOSS ap0 device0 60\n{SLOW_WALK}")
        assert (len(lines), status) == (228, "OK")
        assert losses(Client().ask("PATHS")[0]) == before | losses(lines)


check_too_much_time()
