"""What the scripts share: a way to run the server, and to talk to it."""
import contextlib
import json
import os
import socket
import subprocess

PORT = int(os.environ["PORT"])


def command_for(rack_file):
    with open("rack.json", "w") as file:
        json.dump(rack_file, file, default=float)
    return [os.environ["PROGRAM"], "--listen", f"127.0.0.1:{PORT}", "--rack", "rack.json"]


def exit_code_for(bad_file):
    return subprocess.run(command_for(bad_file), capture_output=True, timeout=20).returncode


@contextlib.contextmanager
def running_server(rack, **options):
    server = subprocess.Popen(command_for(rack.file), stdout=subprocess.PIPE, **options)
    try:
        assert server.stdout.readline().startswith(b"listening"), "the server didn't start"
        yield server
    finally:
        server.terminate()
        assert server.wait(10) == 0, "the server didn't stop cleanly"


class Client:
    def __init__(self):
        self.socket = socket.create_connection(("127.0.0.1", PORT), timeout=60)
        self.input = self.socket.makefile()

    def read(self):
        words = self.input.readline().split()
        assert words, "the server closed the connection"
        return words

    def reply(self):
        """Returns the lines as lists of words, and the closing OK or ERR as text."""
        lines = []
        while (words := self.read())[0] not in ("OK", "ERR"):
            lines.append(words)
        return lines, " ".join(words)

    def ask(self, request):
        self.socket.sendall(request.encode() + b"\n")
        return self.reply()


def relays_in(client):
    lines, _ = client.ask("RELAYS")
    return {(words[1], int(words[2])) for words in lines if words[3] == "in"}


def notices_so_far(watcher):
    """Returns each notice as a list of its lines, from its heading on. A line is a list of words."""
    notices = []
    for star, *words in watcher.ask("WATCH")[0]:  # Its OK comes after all that was sent before.
        assert star == "*", words
        if words[0] in ("CHANGE", "STEP", "HELD", "END"):
            notices.append([])
        notices[-1].append(words)
    return notices
