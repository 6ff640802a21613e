#!/usr/bin/env python3
# Runs the built program over real sockets, on a site that does what the fake hosts can't.
import gzip
import http.server
import os
import subprocess
import threading

HTML = {"Content-Type": "text/html"}
HALF_ZIPPED = gzip.compress(b"</html>" * 100 + b"<p id=x>", compresslevel=0)[:365]
LIMITED = {
    "/limited-cut": ({"Content-Length": "1000"}, b"<html>"),
    "/limited-zip": ({"Content-Encoding": "gzip", "Content-Length": "5"}, b"plain"),
    "/limited-headers": ({"X-Filler": "a" * 300_000}, b""),
    "/limited-latin": ({"Retry-After": "\xe9"}, b""),
}
asked = []


def links(*hrefs):
    return "".join(f'<a href="{href}">x</a>' for href in hrefs).encode()


class Site(http.server.BaseHTTPRequestHandler):
    protocol_version = "HTTP/1.1"

    def do_GET(self):
        path = self.requestline.split()[1]
        asked.append(path)
        if path == "/":
            self.reply(200, HTML, links(
                "/zipped#in", "/latin#café", "/unsized#x", "/unsized-whole#x", "/broken-off", "/video",
                "/endless", "/bomb", "/brotli#x", "/untyped#x", "/big-404", "/calendar/0", "/My File",
                "/My%20File", "/to-utf8", "/private/a", "/%70rivate", "/a/..;/private", "/to-private",
                "/broken-chunks#x", "/broken-zip#x", "/unsized-zip#x", "/largest#first", "/largest#last",
                "/broken-busy", f"http://localhost:{port}/elsewhere",
            ))
        elif path == "/zipped":
            self.reply(200, {**HTML, "Content-Encoding": "gzip"}, gzip.compress(b"<p id=in>" + links("/gone")))
        elif path == "/latin":
            self.reply(200, {"Content-Type": "text/html; charset=iso-8859-1"}, b'<p id="caf\xe9">')
        elif path == "/unsized":
            self.stream(HTML, [b"<html><p>"])
        elif path == "/unsized-whole":
            self.stream(HTML, [b"<html><p></html>"])
        elif path == "/broken-off":
            self.stream({**HTML, "Content-Length": "1000"}, [b"<html>"])
        elif path == "/broken-busy":
            self.send(503, {"Retry-After": "3600", "Content-Length": "1000", "Connection": "close"}, [b"<html>"])
        elif path == "/limits":
            self.reply(200, HTML, links(*LIMITED))
        elif path in LIMITED:
            headers, body = LIMITED[path]
            self.send(403, {"Retry-After": "1", **headers, "Connection": "close"}, [body])
        elif path == "/broken-chunks":
            self.stream({**HTML, "Transfer-Encoding": "chunked"}, [b"7\r\n</html>\r\n"])
        elif path == "/broken-zip":
            self.reply(200, {**HTML, "Content-Encoding": "gzip"}, HALF_ZIPPED)
        elif path == "/unsized-zip":
            self.stream({**HTML, "Content-Encoding": "gzip"}, [HALF_ZIPPED])
        elif path == "/video":
            self.stream({"Content-Type": "video/mp4", "Content-Length": str(1 << 40)}, iter(lambda: bytes(65536), None))
        elif path == "/endless":
            self.stream(HTML, iter(lambda: b" " * 65536, None))
        elif path == "/largest":
            self.reply(200, HTML, b"<p id=first>" + b"<p id=last>".rjust((64 << 20) - 12))
        elif path == "/bomb":
            self.reply(200, {**HTML, "Content-Encoding": "gzip"}, gzip.compress(bytes(100 << 20)))
        elif path == "/brotli":
            self.reply(200, {**HTML, "Content-Encoding": "br"}, b"\x1b\x00\xff")
        elif path == "/untyped":
            self.reply(200, {}, b"\n<!doctype html><p id=y>")
        elif path == "/big-404":
            self.reply(404, HTML, bytes(20 << 20))
        elif path.startswith("/calendar/"):
            self.reply(200, HTML, links(int(path.split("/")[2]) + 1))
        elif path == "/to-utf8":
            self.reply(301, {"Location": "/é".encode().decode("latin-1")})
        elif path == "/to-private":
            self.reply(301, {"Location": "/Private/"})
        elif path in ("/My%20File", "/%C3%A9"):
            self.reply(200, {"Content-Type": "text/plain"})
        else:
            self.reply(404, HTML)

    def reply(self, status, headers, body=b""):
        self.send(status, {**headers, "Content-Length": str(len(body))}, [body])

    def stream(self, headers, pieces):
        self.send(200, {**headers, "Connection": "close"}, pieces)

    def send(self, status, headers, pieces):
        self.send_response(status)
        for name, value in headers.items():
            self.send_header(name, value)
        self.end_headers()
        for piece in pieces:
            self.wfile.write(piece)

    def handle(self):
        try:
            super().handle()
        except ConnectionError:
            pass  # The checker hangs up on what it doesn't need.

    def log_message(self, *_):
        pass


port = int(os.environ["PORT"])
http.server.ThreadingHTTPServer.request_queue_size = 64
server = http.server.ThreadingHTTPServer(("127.0.0.1", port), Site)
threading.Thread(target=server.serve_forever, daemon=True).start()


def check(*options):
    asked.clear()
    command = [os.environ["PROGRAM"], "--site", f"127.0.0.1:{port}", "--http", *options]
    return subprocess.run(command, capture_output=True, text=True, timeout=120)


run = check("--exclude", "/private", "--tries", "1", "--max-series", "5", "--timeout", "60s")
report = run.stdout.replace(f"http://127.0.0.1:{port}", "")
print(report, run.stderr)

headings = [line for line in report.splitlines() if line.startswith("/") or line.isupper()]
assert headings == [
    "DEAD LINKS (2)", "/big-404", "/gone",
    "MISSING ANCHORS (2)", "/unsized-whole#x", "/untyped#x",
    "UNSURE (9)", "/bomb", "/broken-busy", "/broken-chunks", "/broken-off", "/broken-zip", "/brotli", "/endless",
    "/unsized", "/unsized-zip",
    "NOT CHECKED",
], headings
assert "the links on 1 page like /calendar/*" in report
assert run.returncode == 1 and run.stderr == ""
assert len(asked) == len(set(asked)), asked
assert [path for path in asked if "rivate" in path or path == "/elsewhere"] == ["/to-private"], asked

# Retry-After counts even if the body that came with it broke off. It asks for an hour, so none of the
# further tries is made.
run = check("--home", "/broken-busy")
assert run.returncode == 3 and asked == ["/broken-busy"], asked

# A refusal with Retry-After isn't dead, whatever is wrong with the rest of it.
run = check("--home", "/limits", "--dead", "403", "--tries", "2")
assert run.returncode == 3 and run.stdout.count("answered 403, so it may only be busy") == len(LIMITED), run.stdout
assert sorted(asked) == sorted(["/limits", *LIMITED, *LIMITED]), asked
