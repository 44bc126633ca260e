#!/usr/bin/env python3
"""Fills the built server with connections, and sees that scripts that have gone give theirs up."""
import random
import resource
import socket
import struct
import time

from support.harness import Client, Rack, running_server


def allow_few_files():
    resource.setrlimit(resource.RLIMIT_NOFILE, (128, 128))


def fill_server():
    """Returns the clients that got in before one was told that it's full."""
    clients = []
    while (status := (client := Client()).ask("RADIOS")[1]) == "OK":
        clients.append(client)
    assert status == "ERR full", status
    return clients


def half_close(client):
    client.socket.shutdown(socket.SHUT_WR)


def reset(client):
    """A plain close comes to this too, but only once a keepalive probe has been refused."""
    client.socket.setsockopt(socket.SOL_SOCKET, socket.SO_LINGER, struct.pack("ii", 1, 0))
    client.input.close()
    client.socket.close()


def check_slots_are_freed(request, ways_out):
    with running_server(rack, preexec_fn=allow_few_files):
        walker = Client()
        assert walker.ask("WALK device0 room0 86400 room0")[1] == "OK"
        gone = fill_server()
        for client in gone:
            client.socket.sendall(request)
        for leave in ways_out:
            time.sleep(0.2)
            for client in gone:
                leave(client)

        newcomers, deadline = [], time.monotonic() + 20
        while len(newcomers) < len(gone):
            assert time.monotonic() < deadline, (request[:30], ways_out, len(newcomers), len(gone))
            time.sleep(0.2)
            newcomers += fill_server()


rack = Rack(random.Random(1), 1, 1, own_steps=lambda: [[40, 20]], shared_steps=list)
check_slots_are_freed(b"WAIT device0\n", [half_close, reset])
