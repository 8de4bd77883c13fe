"""Starts the built server, and talks to it. The test runner sets PROGRAM and PORT."""
import os
import socket
import subprocess
import threading

TOKEN = "a-token-for-the-scripts"
PORT = int(os.environ["PORT"])


class Server:
    def __init__(self, **settings):
        self.settings = settings

    def __enter__(self):
        self.process = subprocess.Popen(
            [os.environ["PROGRAM"], "--listen", f"127.0.0.1:{PORT}"],
            env={**os.environ, "TOKENS": f"tour:{TOKEN}", "DATA": "data", **self.settings},
            stdout=subprocess.PIPE,
        )
        assert self.process.stdout.readline().startswith(b"listening on"), "it didn't start"
        return self

    def cpu_seconds(self):
        with open(f"/proc/{self.process.pid}/stat") as stat:
            user, system = stat.read().rpartition(")")[2].split()[11:13]
        return (int(user) + int(system)) / os.sysconf("SC_CLK_TCK")

    def stop(self):
        self.process.terminate()
        assert self.process.wait(30) == 0, "it didn't stop cleanly"

    def __exit__(self, *_):
        self.process.kill()
        self.process.wait()


class Client:
    def __init__(self, use=None):
        self.socket = socket.create_connection(("127.0.0.1", PORT), timeout=300)
        self.lines = self.socket.makefile(encoding="utf-8")
        if use:
            self.ok(f"USE {use}")

    def close(self):
        self.lines.close()
        self.socket.close()

    def reply(self):
        """Returns the next reply's rows, each as a list of words, and its status line."""
        rows = []
        while (line := self.lines.readline()).startswith("* "):
            rows.append(line.split()[1:])
        return rows, line.rstrip("\n")

    def ask(self, request):
        self.socket.sendall(f"{request}\n".encode())
        return self.reply()

    def ok(self, request):
        rows, status = self.ask(request)
        assert status.startswith("OK"), f"{request}: {status!r}"
        return rows

    def stage(self, updates):
        """Begins a transaction, and sends its updates without waiting for each reply."""
        requests = ["BEGIN", *updates]
        text = "".join(f"{request}\n" for request in requests).encode()
        threading.Thread(target=self.socket.sendall, args=[text], daemon=True).start()
        for request in requests:
            _, status = self.reply()
            assert status.startswith("OK"), f"{request}: {status!r}"

    def commit(self, updates):
        for at in range(0, len(updates), 10_000):
            self.stage(updates[at:at + 10_000])
            self.ok("COMMIT")
