"""Opens the built page in Chromium, in real time, with one script added to it, and gives its verdict.

A script names this file on its #! line, and is run from the project's top, with SITE set to the
built site. It's for what a page test can't do, with its simulated clock and no script of its own.
Through helpers.js, the script posts "ok" or its faults to /verdict. It can also post a DevTools
command to /devtools, one at a time, to resize the window or take a picture of it.
"""
import functools
import http.server
import json
import os
import pathlib
import queue
import shutil
import signal
import subprocess
import sys
import tempfile
import threading

site = pathlib.Path(os.environ["SITE"])
scripts = {
    "/helpers.js": pathlib.Path(__file__).with_name("helpers.js"),
    "/script.js": pathlib.Path(sys.argv[1]),
}
verdicts = queue.Queue()


def devtools(**command):
    browser.stdin.write(json.dumps({"id": 1, **command}).encode() + b"\0")
    browser.stdin.flush()
    while True:
        message = bytearray()
        while (byte := browser.stdout.read(1)) not in (b"\0", b""):
            message += byte
        answer = json.loads(message)
        if "id" in answer:  # The others are events.
            return answer["result"]


@functools.cache
def page_session():
    targets = devtools(method="Target.getTargets")["targetInfos"]
    page = next(target["targetId"] for target in targets if target["type"] == "page")
    attached = devtools(method="Target.attachToTarget", params={"targetId": page, "flatten": True})
    return attached["sessionId"]


class Handler(http.server.SimpleHTTPRequestHandler):
    def do_GET(self):
        if self.path.partition("?")[0] in ("/", "/index.html"):
            page = (site / "index.html").read_bytes()
            # These aren't modules, so that they run before the page's own code does.
            tags = "".join(f'<script src="{path}"></script>' for path in scripts)
            self.reply("text/html", page + tags.encode())
        elif self.path in scripts:
            self.reply("text/javascript", scripts[self.path].read_bytes())
        else:
            super().do_GET()

    def do_POST(self):
        body = self.rfile.read(int(self.headers["content-length"])).decode()
        if self.path == "/devtools":
            result = devtools(sessionId=page_session(), **json.loads(body))
            self.reply("application/json", json.dumps(result).encode())
        else:
            self.reply("text/plain", b"")
            verdicts.put(body)

    def reply(self, content_type, body):
        self.send_response(200)
        self.send_header("content-type", content_type)
        self.end_headers()
        self.wfile.write(body)

    def log_message(self, *_):
        pass


chromium = os.environ.get("CHROME_PATH") or shutil.which("chromium")
if not chromium:
    sys.exit("Put chromium on the PATH, or set CHROME_PATH.")

address = ("127.0.0.1", 0)
server = http.server.ThreadingHTTPServer(address, functools.partial(Handler, directory=site))
threading.Thread(target=server.serve_forever, daemon=True).start()

with tempfile.TemporaryDirectory(ignore_cleanup_errors=True) as profile:
    flags = [
        "--headless",
        "--no-sandbox",
        "--mute-audio",
        "--disable-background-networking",
        "--autoplay-policy=no-user-gesture-required",
        "--window-size=500,500",
        "--remote-debugging-pipe",
        f"--user-data-dir={profile}",
    ]
    # DevTools reads descriptor 3, and writes to 4.
    piped = ["sh", "-c", 'exec "$0" "$@" 3<&0 4>&1 </dev/null >/dev/null']
    browser = subprocess.Popen(
        [*piped, chromium, *flags, f"http://127.0.0.1:{server.server_port}/"],
        stdin=subprocess.PIPE,
        stdout=subprocess.PIPE,
        stderr=subprocess.DEVNULL,
        start_new_session=True,
    )
    try:
        verdict = verdicts.get(timeout=120)
    except queue.Empty:
        verdict = "the page gave no verdict"
    finally:
        os.killpg(browser.pid, signal.SIGKILL)
        browser.wait()

sys.exit(0 if verdict == "ok" else verdict)
