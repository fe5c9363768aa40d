#!/usr/bin/env python3
"""Plays the built page in Chromium, in real time, with playback/ear.js listening to its output.

A page test has a simulated clock, and can't hear the browser's audio thread. To listen with
another script, give its path.
"""
import functools
import http.server
import os
import pathlib
import queue
import shutil
import signal
import subprocess
import sys
import tempfile
import threading

site = pathlib.Path(os.environ["SITE"])
usual_ear = pathlib.Path(__file__).parent / "playback" / "ear.js"
ear = pathlib.Path(sys.argv[1]) if len(sys.argv) > 1 else usual_ear
verdicts = queue.Queue()


class Handler(http.server.SimpleHTTPRequestHandler):
    def do_GET(self):
        if self.path == "/":
            page = (site / "index.html").read_bytes()
            self.reply("text/html", page + b'<script src="ear.js"></script>')
        elif self.path == "/ear.js":
            self.reply("text/javascript", ear.read_bytes())
        else:
            super().do_GET()

    def do_POST(self):
        verdict = self.rfile.read(int(self.headers["content-length"])).decode()
        self.reply("text/plain", b"")
        verdicts.put(verdict)

    def reply(self, content_type, body):
        self.send_response(200)
        self.send_header("content-type", content_type)
        self.end_headers()
        self.wfile.write(body)

    def log_message(self, *_):
        pass


chromium = os.environ.get("CHROME_PATH") or shutil.which("chromium")
if not chromium:
    sys.exit("Put chromium on the PATH, or set CHROME_PATH.")

address = ("127.0.0.1", 0)
server = http.server.ThreadingHTTPServer(address, functools.partial(Handler, directory=site))
threading.Thread(target=server.serve_forever, daemon=True).start()

with tempfile.TemporaryDirectory(ignore_cleanup_errors=True) as profile:
    flags = [
        "--headless",
        "--no-sandbox",
        "--mute-audio",
        "--disable-background-networking",
        "--autoplay-policy=no-user-gesture-required",
        "--window-size=500,500",
        f"--user-data-dir={profile}",
    ]
    browser = subprocess.Popen(
        [chromium, *flags, f"http://127.0.0.1:{server.server_port}/"],
        stdout=subprocess.DEVNULL,
        stderr=subprocess.DEVNULL,
        start_new_session=True,
    )
    try:
        verdict = verdicts.get(timeout=120)
    except queue.Empty:
        verdict = "the page gave no verdict"
    finally:
        os.killpg(browser.pid, signal.SIGKILL)
        browser.wait()

sys.exit(0 if verdict == "ok" else verdict)
