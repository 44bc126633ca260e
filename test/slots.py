#!/usr/bin/env python3
"""Fills the built server with connections, and sees that scripts that have gone give theirs up."""
import itertools
import random
import resource
import socket
import struct
import time

from support.harness import Client, running_server
from support.racks import Rack, no_attenuators

# These leave a connection in each of the states that it can stay in.
LAST_WORDS = ["", "PAT", "WATCH\n", "WAIT device0\n", "WATCH\nWAIT device0\n", "WAIT device0\nPATHS\n",
              "WAIT device0\n" + "PATHS\n" * 12_000]


def allow_few_files():
    resource.setrlimit(resource.RLIMIT_NOFILE, (128, 128))


def fill_server():
    """Returns the clients that got in before one was told that it's full."""
    clients = []
    while (status := (client := Client()).ask("RADIOS")[1]) == "OK":
        clients.append(client)
    assert status == "ERR full", status
    return clients


def half_close(client):
    client.socket.shutdown(socket.SHUT_WR)


def reset(client):
    """A plain close comes to this too, but only once a keepalive probe has been refused."""
    client.socket.setsockopt(socket.SOL_SOCKET, socket.SO_LINGER, struct.pack("ii", 1, 0))
    client.input.close()
    client.socket.close()


def check_slots_are_freed(ways_out):
    with running_server(rack, preexec_fn=allow_few_files):
        walker = Client()
        assert walker.ask("WALK device0 room0 86400 room0")[1] == "OK"
        gone = fill_server()
        for client, text in zip(gone, itertools.cycle(LAST_WORDS)):
            client.socket.sendall(text.encode())
        for leave in ways_out:
            time.sleep(0.2)
            for client in gone:
                leave(client)

        newcomers, deadline = [], time.monotonic() + 20
        while len(newcomers) < len(gone):
            assert time.monotonic() < deadline, f"{len(newcomers)} of {len(gone)} slots came back"
            time.sleep(0.2)
            newcomers += fill_server()


def check_a_half_closed_script_is_answered():
    with running_server(rack):
        client = Client()
        client.socket.sendall(b"WALK device0 room0 2.5 room0\nWAIT device0\nRADIOS\n")
        half_close(client)
        assert [client.reply()[1] for _ in range(3)] == ["OK"] * 3


rack = Rack(random.Random(1), 1, 1, own_steps=lambda: [[40, 20]], shared_steps=no_attenuators)
for ways_out in [reset], [half_close, reset]:
    check_slots_are_freed(ways_out)
check_a_half_closed_script_is_answered()
