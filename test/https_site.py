#!/usr/bin/env python3
# Runs the built program by https, which is its default. The certificates are made for this run, and
# SSL_CERT_FILE has the program trust their authority in place of the system's.
import base64
import http.server
import os
import shutil
import ssl
import subprocess
import sys
import threading

if not shutil.which("openssl"):
    with open(os.environ["SKIP_FILE"], "w") as reason:
        reason.write("openssl is needed to make the certificates")
    sys.exit(0)

port = int(os.environ["PORT"])
SITE, DOCS, IMPOSTOR = (f"127.0.0.1:{port + n}" for n in range(3))
PAGES = {
    "/": '<a href="/about#team"><a href="/gone"><a href="/to-private"><a href="/unsized#x">'
    f'<a href="HTTPS://{SITE}/%61bout"><a href="//{DOCS}/guide#nowhere"><a href="//{IMPOSTOR}/gone">',
    "/about": '<p id="team">',
    "/guide": '<a href="/private">',
    "/release": '<a href="http://www.live.test/gone"><a href="https://docs.live.test/guide">',
}
PASSWORDS = {"LINKCHECK_SITE_PASSWORD": "p:ss wörd ", "LINKCHECK_DOCS_PASSWORD": "other"}
asked = []
logins = {}


class Site(http.server.BaseHTTPRequestHandler):
    protocol_version = "HTTP/1.1"

    def do_GET(self):
        asked.append(self.headers["Host"] + self.path)
        logins[self.headers["Host"] + self.path] = self.headers["Authorization"]
        body = PAGES.get(self.path, "<html><p>").encode()
        self.send_response({"/gone": 404, "/to-private": 301}.get(self.path, 200))
        self.send_header("Content-Type", "text/html")
        if self.path == "/to-private":
            self.send_header("Location", "/private")
        if self.path == "/unsized":
            self.send_header("Connection", "close")
        else:
            self.send_header("Content-Length", str(len(body)))
        self.end_headers()
        self.wfile.write(body)

    def handle(self):
        try:
            super().handle()
        except OSError:
            pass  # The checker hangs up on a certificate that it doesn't trust.

    def log_message(self, *_):
        pass


def make_certificate(name, *options):
    key = ["-newkey", "ec", "-pkeyopt", "ec_paramgen_curve:P-256", "-nodes", "-keyout", f"{name}.key"]
    command = ["openssl", "req", "-x509", "-days", "2", "-subj", f"/CN={name}", "-out", f"{name}.pem"]
    subprocess.run(command + key + list(options), check=True, capture_output=True)


def serve(host, name, certified_for):
    make_certificate(
        name, "-CA", "authority.pem", "-CAkey", "authority.key",
        "-addext", f"subjectAltName={certified_for}", "-addext", "basicConstraints=CA:FALSE",
    )
    context = ssl.SSLContext(ssl.PROTOCOL_TLS_SERVER)
    context.load_cert_chain(f"{name}.pem", f"{name}.key")
    server = http.server.ThreadingHTTPServer(("127.0.0.1", int(host.split(":")[1])), Site)
    server.socket = context.wrap_socket(server.socket, server_side=True, do_handshake_on_connect=False)
    threading.Thread(target=server.serve_forever, daemon=True).start()


# Returns the exit code, and the report's sections and destinations.
def check(docs, authority, *more):
    asked.clear()
    logins.clear()
    run = subprocess.run(
        [os.environ["PROGRAM"], "--site", SITE, "--docs", docs, "--exclude", "/private", "--timeout", "60s", *more],
        env={**os.environ, **PASSWORDS, "SSL_CERT_FILE": os.path.abspath(f"{authority}.pem")},
        capture_output=True, text=True, timeout=120,
    )
    print(run.stdout, run.stderr)
    return run.returncode, [line for line in run.stdout.splitlines() if line.startswith("http") or line.isupper()]


make_certificate("authority")
make_certificate("stranger")
serve(SITE, "site", "IP:127.0.0.1")
serve(DOCS, "docs", "IP:127.0.0.1")
serve(IMPOSTOR, "impostor", "DNS:elsewhere.test")
ON_SITE = [SITE + path for path in ("/", "/about", "/gone", "/to-private", "/unsized")]

# Both hosts are crawled.
assert check(DOCS, "authority") == (1, [
    "DEAD LINKS (1)", f"https://{SITE}/gone",
    "MISSING ANCHORS (1)", f"https://{DOCS}/guide#nowhere",
    "UNSURE (1)", f"https://{SITE}/unsized",
    "NOT CHECKED",
])
assert sorted(asked) == sorted(ON_SITE + [f"{DOCS}/guide"]), asked
assert set(logins.values()) == {None}, logins

# On staging, an alias is asked for by https on its own host, with that host's login.
assert check(
    DOCS, "authority", "--home", "/release", "--site-alias", "www.live.test", "--docs-alias", "docs.live.test",
    "--site-user", "ann", "--docs-user", "bob",
) == (1, ["DEAD LINKS (1)", f"https://{SITE}/gone", "NOT CHECKED"])
ANN, BOB = ("Basic " + base64.b64encode(login.encode()).decode() for login in ("ann:p:ss wörd ", "bob:other"))
assert logins == {f"{SITE}/release": ANN, f"{SITE}/gone": ANN, f"{DOCS}/guide": BOB}, logins

# A host with another's certificate is sent nothing, so its 404 isn't believed.
assert check(IMPOSTOR, "authority") == (1, [
    "DEAD LINKS (1)", f"https://{SITE}/gone",
    "UNSURE (2)", f"https://{SITE}/unsized", f"https://{IMPOSTOR}/gone",
    "NOT CHECKED",
])
assert sorted(asked) == ON_SITE, asked

# Nor is one whose authority isn't trusted, and the site doesn't pass. So the docs host is never reached.
assert check(DOCS, "stranger") == (3, ["UNSURE (1)", f"https://{SITE}/", "NOT CHECKED"])
assert asked == [], asked
