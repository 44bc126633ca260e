#!/usr/bin/env python3
"""Sends the built server a request that takes too long, straight after one that's carried out."""
import random
import time

from support.harness import Client, running_server
from support.racks import big_rack, fine_steps

SLOW_WALK = "WALK " + " & ".join(f"device{i} a {(11 + i) / 10} b" + " 9 a 9 b" * 12 for i in range(32))


def slow_rack(size, shared_relays):
    rng = random.Random(1)
    return big_rack(rng, size, shared_steps=lambda: fine_steps(rng) * (shared_relays // 9))


def losses(lines):
    return {tuple(words[1:3]): words[3] for words in lines if words[0] == "PATH"}


def check_too_much_time(line_count, may_be_in_time=False):
    client, before, start = Client(), losses(Client().ask("PATHS")[0]), time.monotonic()
    lines, status = client.ask(f"LOSS ap0 device0 60\n{SLOW_WALK}")
    assert (len(lines), status) == (line_count, "OK")
    rest = client.input.readline()
    if may_be_in_time and rest.startswith("SWITCH "):
        assert client.reply()[1] == "OK"
        return print(f"this machine checked the slow WALK in {time.monotonic() - start:.1f} s")
    assert rest + client.input.read() == "ERR too_costly\n" and time.monotonic() - start > 9.5
    assert losses(Client().ask("PATHS")[0]) == before | losses(lines)


def check_shutdown_during_a_request(server):
    client = Client()
    client.socket.sendall(f"POWER ap0 3\n{SLOW_WALK}\n".encode())
    time.sleep(1)
    server.terminate()
    server.wait(20)
    lines, status = client.reply()
    assert (len(lines), status) == (49, "OK") and client.input.read() == ""


with running_server(slow_rack(48, shared_relays=36)) as server:  # SLOW_WALK would need about a minute.
    check_too_much_time(357)
    check_shutdown_during_a_request(server)

with running_server(slow_rack(32, shared_relays=18)):  # It needs 8 to 14 s, by the machine's speed.
    check_too_much_time(228, may_be_in_time=True)
