#!/usr/bin/env python3
"""Runs the built server on real sockets, with the sample house."""
import os
import pathlib
import socket
import subprocess

PROJECT = pathlib.Path(__file__).resolve().parent.parent
PORT = int(os.environ["PORT"])

server = subprocess.Popen(
    [os.environ["PROGRAM"], "--listen", f"127.0.0.1:{PORT}", "--rack", PROJECT / "racks/house.json"],
    stdout=subprocess.PIPE,
)
try:
    assert server.stdout.readline().startswith(b"listening"), "the server didn't start"
    with socket.create_connection(("127.0.0.1", PORT), timeout=30) as client:
        client.sendall(b"RADIOS\n")
        assert client.makefile().readline() == "RADIO router transmit 20.00 max_input -20.00\n"
finally:
    server.terminate()
    assert server.wait(10) == 0, "the server didn't stop cleanly"
