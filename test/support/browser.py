# Serves the built site, and drives Chromium, for the scripts in test/.
import fcntl, functools, http.server, json, os, shutil, signal, subprocess, sys, tempfile, threading, time


class QuietHandler(http.server.SimpleHTTPRequestHandler):
    def log_message(self, *_):
        pass


class Chromium:
    """One tab, which is driven by the DevTools protocol over descriptors 3 and 4."""

    def __init__(self, program, profile):
        (its_input, requests), (replies, its_output) = os.pipe(), os.pipe()
        ends = [fcntl.fcntl(end, fcntl.F_DUPFD, 10) for end in (its_input, its_output)]
        # It loads nothing but this site, and its sandbox won't start in most containers.
        flags = ["--headless", "--no-sandbox", "--disable-background-networking", "--remote-debugging-pipe"]
        self.process = subprocess.Popen(
            ["bash", "-c", f'exec "$0" "$@" 3<&{ends[0]} 4>&{ends[1]}', program, *flags, f"--user-data-dir={profile}"],
            pass_fds=ends, stdout=subprocess.DEVNULL, stderr=subprocess.DEVNULL)
        for end in (its_input, its_output, *ends):
            os.close(end)
        self.requests, self.replies = open(requests, "wb"), open(replies, "rb")
        self.unread, self.session = b"", {}
        target = self.call("Target.createTarget", url="about:blank")
        self.session = self.call("Target.attachToTarget", flatten=True, **target)

    def call(self, method, **params):
        self.requests.write(json.dumps({"id": 1, "method": method, "params": params, **self.session}).encode() + b"\0")
        self.requests.flush()
        while True:
            while b"\0" not in self.unread:
                self.unread += self.replies.read1(1 << 20) or sys.exit("Chromium has quit")
            message, self.unread = self.unread.split(b"\0", 1)
            reply = json.loads(message)
            if "id" in reply:
                assert "error" not in reply, reply
                return reply["result"]

    def run(self, function, *arguments):
        expression = f"({function})(...{json.dumps(arguments)})"
        reply = self.call("Runtime.evaluate", expression=expression, awaitPromise=True, returnByValue=True)
        assert "exceptionDetails" not in reply, reply
        return reply["result"].get("value")

    def resize(self, width, height):
        self.call("Emulation.setDeviceMetricsOverride", width=width, height=height, deviceScaleFactor=1, mobile=False)

    def visit(self, address, selector):
        """Loads the address afresh, and waits until something there matches the selector."""
        self.run("() => { window.isOld = true }")
        self.call("Page.navigate", url=address)
        while not self.run("selector => !window.isOld && !!document.querySelector(selector)", selector):
            time.sleep(0.05)

    def settle(self):
        self.run("async () => { for (const _ of [1, 2]) await new Promise(requestAnimationFrame) }")

    def press(self, name):
        """Presses the first button whose name begins like this, without scrolling to it."""
        self.run("""name =>
          [...document.querySelectorAll("button")].find(it => (it.ariaLabel ?? it.textContent).startsWith(name)).click()
        """, name)
        self.settle()

    def mouse(self, kind, x, y, button="left"):
        self.call("Input.dispatchMouseEvent", type=kind, x=x, y=y, button=button, clickCount=1)
        self.settle()


def check(find_faults):
    """Gives find_faults a tab and the site's address, and fails with whatever it yields."""
    names = [os.environ.get("CHROME"), os.environ.get("CHROME_PATH"), "chromium", "chromium-browser", "google-chrome"]
    program = next((name for name in names if name and shutil.which(name)), None)
    if program is None:
        with open(os.environ["SKIP_FILE"], "w") as reason:
            reason.write("there's no Chromium")
        return

    signal.signal(signal.SIGALRM, lambda *_: sys.exit("Chromium took over four minutes"))
    signal.alarm(240)
    server = http.server.ThreadingHTTPServer(("127.0.0.1", 0), functools.partial(QuietHandler, directory=os.environ["SITE"]))
    threading.Thread(target=server.serve_forever, daemon=True).start()
    with tempfile.TemporaryDirectory(ignore_cleanup_errors=True) as profile:
        tab = Chromium(program, profile)
        try:
            faults = list(find_faults(tab, f"http://127.0.0.1:{server.server_port}"))
        finally:
            tab.process.terminate()
            tab.process.wait()

    sys.exit("\n".join(faults) or 0)
