"""Starts the built daemon, and talks to it as a client in another language would."""
import atexit
import json
import os
import socket
import subprocess
import time

PROGRAM = os.environ["PROGRAM"]


def sample_site(name):
    with open(os.path.join(os.path.dirname(__file__), "..", name)) as file:
        return json.load(file)


def wait_for(test, seconds=60):
    deadline = time.monotonic() + seconds
    while not test():
        assert time.monotonic() < deadline, "waited too long"
        time.sleep(0.02)


class Daemon:
    """Keeps its files in `folder`, and takes up what an earlier one left there."""

    def __init__(self, folder, site):
        os.makedirs(folder, exist_ok=True)
        self.folder = folder
        self.socket = f"{folder}/dish.sock"
        with open(f"{folder}/site.json", "w") as file:
            json.dump(site, file)
        with open(f"{folder}/log", "w") as log:
            self.process = subprocess.Popen(
                [PROGRAM, "--socket", self.socket, "serve", "--site", f"{folder}/site.json", "--data", folder],
                stderr=log,
            )
        atexit.register(self.process.kill)
        wait_for(lambda: "listening" in self.read("log") or self.process.poll() is not None)
        assert self.process.poll() is None, self.read("log")

    def read(self, name):
        try:
            with open(f"{self.folder}/{name}") as file:
                return file.read()
        except FileNotFoundError:
            return ""

    def call(self, type, **fields):
        with socket.socket(socket.AF_UNIX) as connection:
            connection.settimeout(60)
            connection.connect(self.socket)
            connection.sendall(json.dumps({"type": type, **fields}).encode() + b"\n")
            connection.shutdown(socket.SHUT_WR)
            return json.load(connection.makefile())

    def run(self, *words):
        return subprocess.check_output([PROGRAM, "--socket", self.socket, *words], text=True)

    def stop(self):
        self.process.terminate()
        assert self.process.wait(30) == 0
