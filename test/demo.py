#!/usr/bin/env python3
"""Builds the demo in a program that adds this package with only the grants that README.md
lists, and runs it against a real HTTP catalog, which has one part to a page and throttles once."""

import http.server
import json
import os
import pathlib
import shutil
import subprocess
import tempfile
import threading
import time
import urllib.parse

PACKAGE = pathlib.Path(__file__).resolve().parent.parent
EXPECTED = """\
GND: P100-crown in R100
3V3: P100-crown in R100
SWDIO: P50-dome in R50
SWCLK: P50-dome in R50
RESET: no probe, since the narrowest tip is 0.4 mm
USB+: no probe, since it's 0.8 mm from USB-
USB-: no probe, since it's 0.8 mm from USB+
VBAT: no probe, since the parts that fit are out of stock
order 2 x P100-crown
order 2 x P50-dome
order 2 x R100
order 2 x R50
"""

arrivals = []


class Catalog(http.server.BaseHTTPRequestHandler):
    def do_GET(self):
        arrivals.append(time.monotonic())
        if len(arrivals) == 1:
            return self.reply(429, {}, {"Retry-After": "2"})

        url = urllib.parse.urlparse(self.path)
        items = json.loads((PACKAGE / "demo/catalog" / url.path.lstrip("/")).read_text())["items"]
        cursor = urllib.parse.parse_qs(url.query).get("cursor", ["a/b&at=0"])[0]
        at = int(cursor.removeprefix("a/b&at="))
        following = f"a/b&at={at + 1}" if at + 1 < len(items) else None
        self.reply(200, {"items": [items[at]], "next": following}, {})

    def reply(self, status, body, headers):
        data = json.dumps(body).encode()
        self.send_response(status)
        for name, value in {"Content-Length": str(len(data)), **headers}.items():
            self.send_header(name, value)
        self.end_headers()
        self.wfile.write(data)

    def log_message(self, *_):
        pass


def build_demo(folder):
    program = folder / "src/main.stet"
    program.parent.mkdir()
    program.write_text("fn main() {}\n")
    shutil.copy(PACKAGE / "package.stet", folder)
    subprocess.run(["stet", "add", PACKAGE, "fixtures/probe_catalog"], cwd=folder, check=True)
    with open(folder / "package.stet", "a") as manifest:
        manifest.write("  may use Clock, tasks, grants.Site\n")

    source = (PACKAGE / "demo/main.stet").read_text()
    program.write_text(source.replace("import probe_", "import fixtures/probe_"))
    subprocess.run(["stet", "build"], cwd=folder, check=True)
    return folder / "tmp/main"


with tempfile.TemporaryDirectory() as folder:
    program = build_demo(pathlib.Path(folder))
    server = http.server.HTTPServer(("127.0.0.1", 0), Catalog)
    threading.Thread(target=server.serve_forever, daemon=True).start()
    settings = {**os.environ, "CATALOG_URL": f"http://127.0.0.1:{server.server_port}"}
    printed = subprocess.check_output([program], env=settings, text=True, timeout=60)

assert printed == EXPECTED, printed
assert len(arrivals) == 9, arrivals
assert arrivals[1] - arrivals[0] >= 2, "Retry-After wasn't waited out"
assert all(sixth - first >= 1 for first, sixth in zip(arrivals, arrivals[5:])), arrivals
