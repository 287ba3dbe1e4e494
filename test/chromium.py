"""What the scripts share: the built site, served to a real Chromium."""
import contextlib, functools, http.server, json, os, shutil, subprocess, sys, tempfile, threading


class Quiet(http.server.SimpleHTTPRequestHandler):
    def log_message(self, *_):
        pass


class Chromium:
    """Speaks the DevTools protocol, over the pipes that Chromium has as descriptors 3 and 4."""

    def __init__(self, path, profile, site):
        self.process = subprocess.Popen(
            ["sh", "-c", 'exec "$@" 3<&0 4>&1 >/dev/null 2>&1', "sh", path, "--headless",
             "--no-sandbox", "--remote-debugging-pipe", f"--user-data-dir={profile}"],
            stdin=subprocess.PIPE, stdout=subprocess.PIPE)
        self.site = site
        self.calls = 0

    def send(self, method, session=None, **params):
        self.calls += 1
        message = {"id": self.calls, "method": method, "params": params}
        if session:
            message["sessionId"] = session
        self.process.stdin.write(json.dumps(message).encode() + b"\0")
        self.process.stdin.flush()

    def call(self, method, session=None, **params):
        self.send(method, session, **params)
        while True:
            reply = json.loads(b"".join(iter(self.read_byte, b"\0")))
            if reply.get("id") == self.calls:
                return reply["result"]

    def read_byte(self):
        return self.process.stdout.read(1) or sys.exit("Chromium has gone")

    def open(self, query):
        window = Window(self)
        window.visit(query)
        return window


class Window:
    def __init__(self, browser):
        self.browser = browser
        self.target = browser.call(
            "Target.createTarget", url="about:blank", newWindow=True)["targetId"]
        self.session = browser.call(
            "Target.attachToTarget", targetId=self.target, flatten=True)["sessionId"]

    def call(self, method, **params):
        return self.browser.call(method, self.session, **params)

    def visit(self, query):
        self.call("Page.navigate", url=self.browser.site + query)

    def run(self, script):
        reply = self.call(
            "Runtime.evaluate", expression=script, awaitPromise=True, returnByValue=True)
        assert "exceptionDetails" not in reply, reply
        return reply["result"].get("value")

    def close(self):
        self.browser.call("Target.closeTarget", targetId=self.target)


@contextlib.contextmanager
def open_site():
    path = os.environ.get("CHROME_PATH") or shutil.which("chromium") or sys.exit("no Chromium")
    handler = functools.partial(Quiet, directory=os.environ["SITE"])
    server = http.server.ThreadingHTTPServer(("127.0.0.1", 0), handler)
    threading.Thread(target=server.serve_forever, daemon=True).start()
    with tempfile.TemporaryDirectory(ignore_cleanup_errors=True) as profile:
        browser = Chromium(path, profile, f"http://127.0.0.1:{server.server_port}/")
        try:
            yield browser
        finally:
            browser.process.terminate()
            browser.process.wait()
