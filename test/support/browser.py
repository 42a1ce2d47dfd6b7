# Serves the built site, and drives Chromium, for the scripts in test/.
import fcntl, functools, http.server, json, os, shutil, signal, subprocess, sys, tempfile, threading

FEATURES = {"v": "vine", "t": "tower", "p": "pond", "r": "road"}


class QuietHandler(http.server.SimpleHTTPRequestHandler):
    def log_message(self, *_):
        pass


class Chromium:
    """One tab, which is driven by the DevTools protocol over descriptors 3 and 4."""

    def __init__(self, program, profile):
        (its_input, requests), (replies, its_output) = os.pipe(), os.pipe()
        ends = [fcntl.fcntl(end, fcntl.F_DUPFD, 10) for end in (its_input, its_output)]
        # It loads nothing but this site, and its sandbox won't start in most containers.
        flags = ["--headless", "--no-sandbox", "--disable-background-networking", "--remote-debugging-pipe"]
        self.process = subprocess.Popen(
            ["bash", "-c", f'exec "$0" "$@" 3<&{ends[0]} 4>&{ends[1]}', program, *flags, f"--user-data-dir={profile}"],
            pass_fds=ends, stdout=subprocess.DEVNULL, stderr=subprocess.DEVNULL)
        for end in (its_input, its_output, *ends):
            os.close(end)
        self.requests, self.replies = open(requests, "wb"), open(replies, "rb")
        self.unread, self.session = b"", {}
        target = self.call("Target.createTarget", url="about:blank")
        self.session = self.call("Target.attachToTarget", flatten=True, **target)

    def call(self, method, **params):
        self.requests.write(json.dumps({"id": 1, "method": method, "params": params, **self.session}).encode() + b"\0")
        self.requests.flush()
        while True:
            while b"\0" not in self.unread:
                self.unread += self.replies.read1(1 << 20) or sys.exit("Chromium has quit")
            message, self.unread = self.unread.split(b"\0", 1)
            reply = json.loads(message)
            if "id" in reply:
                assert "error" not in reply, reply
                return reply["result"]

    def run(self, function, *arguments):
        expression = f"({function})(...{json.dumps(arguments)})"
        reply = self.call("Runtime.evaluate", expression=expression, awaitPromise=True, returnByValue=True)
        assert "exceptionDetails" not in reply, reply
        return reply["result"].get("value")


def plots_of(sketch, crown=None):
    """A page's pictures as they're saved, from a sketch that's written as in sketch.stet."""
    plots = [{"feature": FEATURES.get(it.lower()), "is_island": it in "oVTPR"} for it in "".join(sketch.split())]
    if crown is not None:
        plots[crown]["is_crowned"] = True
    return plots


def check(find_faults):
    """Gives find_faults a tab and the site's address, and fails with whatever it yields."""
    names = [os.environ.get("CHROME"), os.environ.get("CHROME_PATH"), "chromium", "chromium-browser", "google-chrome"]
    program = next((name for name in names if name and shutil.which(name)), None)
    if program is None:
        with open(os.environ["SKIP_FILE"], "w") as reason:
            reason.write("there's no Chromium")
        return

    signal.signal(signal.SIGALRM, lambda *_: sys.exit("Chromium took over four minutes"))
    signal.alarm(240)
    server = http.server.ThreadingHTTPServer(("127.0.0.1", 0), functools.partial(QuietHandler, directory=os.environ["SITE"]))
    threading.Thread(target=server.serve_forever, daemon=True).start()
    with tempfile.TemporaryDirectory(ignore_cleanup_errors=True) as profile:
        tab = Chromium(program, profile)
        try:
            faults = list(find_faults(tab, f"http://127.0.0.1:{server.server_port}"))
        finally:
            tab.process.terminate()
            tab.process.wait()

    sys.exit("\n".join(faults) or 0)
