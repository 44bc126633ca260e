#!/usr/bin/env python3
"""Sends the built server requests that end their connection, and sees that no earlier reply is lost."""
import itertools
import random
import socket
import time
from concurrent.futures import ThreadPoolExecutor
from decimal import Decimal

from support.harness import Client, relays_in, running_server
from support.racks import big_rack

WIDE_WALK = "WALK " + " & ".join(f"device{i} a 1 b" for i in range(96))


def wide_rack():
    """WIDE_WALK takes over 16 MiB on this one."""
    return big_rack(random.Random(1), 96, shared_steps=lambda: [[Decimal(10), Decimal(20)]])


def hear_out(script, is_slow):
    """Sends the script in one write, and returns all that comes until the connection is closed."""
    client, heard = Client(), ""
    client.socket.setsockopt(socket.SOL_SOCKET, socket.SO_RCVBUF, 1 << 16)
    client.socket.sendall(script.encode())
    if is_slow:
        # It hasn't yet read that the connection is ending, so it goes on to send another request.
        for _ in range(40):
            heard += client.input.read(1)
            time.sleep(0.1)
        client.socket.sendall(b"RADIOS\n")
    return heard + client.input.read()


def check_too_much_memory():
    client, before = Client(), relays_in(Client())
    lines, status = client.ask(f"POWER ap0 3\n{WIDE_WALK}")
    assert (len(lines), status) == (97, "OK")
    assert client.input.read() == "ERR too_costly\n"
    assert relays_in(Client()) == before
    assert Client().ask("WAIT device0") == ([], "ERR not_walking device0")


def check_every_ending():
    """However a connection ends, and however it's read, it gets its replies and then the reason."""
    reasons = {WIDE_WALK: "too_costly", "DANCE": "unknown_command", "x" * 5000: "too_long"}

    def check(earlier, ending, is_slow):
        heard = hear_out(f"{earlier}{ending}\nRADIOS\n", is_slow)
        assert heard == f"{owed[earlier]}ERR {reasons[ending]}\n", (earlier, ending[:20], is_slow, heard[-80:])

    with ThreadPoolExecutor(18) as pool:
        # Each gets the same replies whenever it's sent, which come to 4 KB, 250 KB and 1 MB.
        owed = {earlier: hear_out(f"{earlier}DANCE\n", False).removesuffix("ERR unknown_command\n")
                for earlier in ["POWER ap0 3\n", "POWER ap0 3\n" * 70, "POWER ap0 3\nPATHS\nPOWER ap0 3\n"]}
        assert [replies.count("OK\n") for replies in owed.values()] == [1, 70, 3]
        cases = itertools.product(owed, reasons, [False, True])
        checks = [pool.submit(check, *case) for case in cases]
        assert not (failures := [it.exception() for it in checks if it.exception()]), failures


with running_server(wide_rack()):
    check_too_much_memory()
    check_every_ending()
