"""What the scripts share: a way to drive the built site in Chromium."""
import functools, http.server, json, os, shutil, signal, subprocess, sys, tempfile, threading, time

TIME_LIMIT_SECONDS = 240


class Tab:
    """Drives Chromium by its debugging pipes, which it expects as files 3 and 4."""

    def __init__(self, browser):
        self.browser, self.last_id, self.unread, self.session = browser, 0, bytearray(), {}
        target = self.call("Target.createTarget", url="about:blank")
        self.session = self.call("Target.attachToTarget", flatten=True, **target)

    def call(self, method, **params):
        self.last_id += 1
        request = {"id": self.last_id, "method": method, "params": params, **self.session}
        self.browser.stdin.write(json.dumps(request).encode() + b"\0")
        while True:
            reply = self.next_message()
            if reply.get("id") == self.last_id:
                assert "result" in reply, reply
                return reply["result"]

    def next_message(self):
        while b"\0" not in self.unread:
            self.unread += self.browser.stdout.read(1 << 20) or sys.exit("Chromium stopped")
        message, _, self.unread = self.unread.partition(b"\0")
        return json.loads(message)

    def evaluate(self, script):
        return self.call("Runtime.evaluate", expression=script)["result"].get("value")

    def until(self, script):
        """Runs the script again and again, until it gives true."""
        while not self.evaluate(script):
            time.sleep(0.05)

    def wait_for(self, words):
        self.until(f"document.body?.textContent.includes({json.dumps(words)})")

    def click_text(self, selector, words):
        self.until(f"""{{
            const found = [...document.querySelectorAll('{selector}')]
                .find(it => it.textContent.trim() == '{words}')
            found?.click()
            found != null
        }}""")

    def click(self, label):
        self.click_text("button:enabled", label)

    def go_to(self, step):
        self.click_text("[role=tab] span", step)


def run(check):
    """Serves the built site, and calls the check with a tab and the site's address."""
    names = [os.environ.get("CHROME_PATH", ""), "chromium", "chromium-browser", "google-chrome"]
    chromium = next(filter(None, map(shutil.which, names)), None)
    if not chromium:
        with open(os.environ["SKIP_FILE"], "w") as reason:
            reason.write("Chromium isn't on the PATH")
        return

    signal.signal(signal.SIGALRM, signal.default_int_handler)
    signal.alarm(TIME_LIMIT_SECONDS)
    files = functools.partial(http.server.SimpleHTTPRequestHandler, directory=os.environ["SITE"])
    server = http.server.ThreadingHTTPServer(("127.0.0.1", 0), files)
    threading.Thread(target=server.serve_forever, daemon=True).start()

    with tempfile.TemporaryDirectory(ignore_cleanup_errors=True) as profile:
        command = [chromium, "--headless", "--remote-debugging-pipe", f"--user-data-dir={profile}"]
        command.append("--disable-background-networking")
        if os.getuid() == 0:
            command.append("--no-sandbox")  # Chromium's own sandbox doesn't work for root.
        browser = subprocess.Popen(
            ["sh", "-c", 'exec "$@" 3<&0 4>&1 1>&2', "sh", *command],
            stdin=subprocess.PIPE, stdout=subprocess.PIPE, bufsize=0,
        )
        try:
            check(Tab(browser), f"http://127.0.0.1:{server.server_port}/")
        finally:
            browser.terminate()
            browser.wait()
