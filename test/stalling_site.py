#!/usr/bin/env python3
# Runs the built program over real sockets, on servers that keep it waiting at each stage of a request.
import os
import socket
import subprocess
import threading
import time


def head(status, size):
    return b"HTTP/1.1 %d -\r\nContent-Type: text/html\r\nLocation: /\r\nContent-Length: %d\r\n\r\n" % (status, size)


# What each path sends. A number is a pause, in seconds.
STALLS = {
    "/silent": [5, head(200, 0)],
    "/redirect": [head(301, 3), 5, b"<p>"],
    "/page": [head(200, 3), 5, b"<p>"],
    "/half-headers": [head(200, 0)[:30], 5, head(200, 0)[30:]],
    "/trickling-redirect": [head(301, 10)] + [0.5, b" "] * 10,
    "/trickling-page": [head(200, 10)] + [0.5, b" "] * 10,
}
HOME = "".join(f'<a href="{path}">' for path in STALLS).encode()


def answer(connection):
    with connection, connection.makefile("rb") as lines:
        try:
            for line in lines:
                if not line.startswith(b"GET "):
                    continue
                for step in STALLS.get(line.split()[1].decode(), [head(200, len(HOME)) + HOME]):
                    connection.sendall(step) if isinstance(step, bytes) else time.sleep(step)
        except OSError:
            pass  # The checker has hung up.


def serve(listener):
    while True:
        threading.Thread(target=answer, args=[listener.accept()[0]], daemon=True).start()


# Returns the reason for each address, all of which have to be unsure.
def reasons(port, *options):
    command = [os.environ["PROGRAM"], "--site", f"127.0.0.1:{port}", "--tries", "1", *options]
    run = subprocess.run(command, capture_output=True, text=True, timeout=120)
    print(run.stdout, run.stderr)
    assert run.returncode == 3 and run.stdout.startswith("UNSURE")
    lines = run.stdout.splitlines()
    return {line.split(f":{port}")[1]: lines[at + 1] for at, line in enumerate(lines) if line.startswith("http")}


def is_timeout(reason, allowed):
    return "ran out of time" in reason and reason.endswith(f"--timeout allows {allowed}.")


port = int(os.environ["PORT"])
threading.Thread(target=serve, args=[socket.create_server(("127.0.0.1", port))], daemon=True).start()

found = reasons(port, "--http", "--timeout", "2s")
assert found.keys() == STALLS.keys() and all(is_timeout(reason, "2s") for reason in found.values()), found

# This port accepts nothing. The first connection waits in its queue for a handshake, and leaves no
# room for the second.
with socket.create_server(("127.0.0.1", port + 1), backlog=0):
    assert is_timeout(reasons(port + 1, "--timeout", "2s")["/"], "2s")
    assert is_timeout(reasons(port + 1, "--http", "--timeout", "1500ms")["/"], "1.5s")

# A handshake gets the time that the report says, though that's more than the client's own 10 s.
with socket.create_server(("127.0.0.1", port + 2)):
    start = time.monotonic()
    assert is_timeout(reasons(port + 2, "--timeout", "12s")["/"], "12s")
    assert time.monotonic() - start > 11.5
