#!/usr/bin/env python3
"""Approves the example in the built site, prints it to PDF in Chromium, and counts the pages.

A page test can apply the print styles, but doesn't split the page into sheets of paper.
"""
import base64, functools, http.server, json, os, re, shutil, signal, subprocess, sys, tempfile
import threading, time

COMPLETE_LETTERS = 594
PAPER_POINTS = {"a4": (595, 842), "us_letter": (612, 792)}
TIME_LIMIT_SECONDS = 240


class Tab:
    """Drives Chromium by its debugging pipes, which it expects as files 3 and 4."""

    def __init__(self, browser):
        self.browser, self.last_id, self.unread, self.session = browser, 0, bytearray(), {}
        target = self.call("Target.createTarget", url="about:blank")
        self.session = self.call("Target.attachToTarget", flatten=True, **target)

    def call(self, method, **params):
        self.last_id += 1
        request = {"id": self.last_id, "method": method, "params": params, **self.session}
        self.browser.stdin.write(json.dumps(request).encode() + b"\0")
        while True:
            reply = self.next_message()
            if reply.get("id") == self.last_id:
                assert "result" in reply, reply
                return reply["result"]

    def next_message(self):
        while b"\0" not in self.unread:
            self.unread += self.browser.stdout.read(1 << 20) or sys.exit("Chromium stopped")
        message, _, self.unread = self.unread.partition(b"\0")
        return json.loads(message)

    def until(self, script):
        """Runs the script again and again, until it gives true."""
        while not self.call("Runtime.evaluate", expression=script)["result"].get("value"):
            time.sleep(0.05)

    def click(self, label):
        self.until(f"""{{
            const button = [...document.querySelectorAll('button:enabled')]
                .find(it => it.textContent.trim() == '{label}')
            button?.click()
            button != null
        }}""")


def printed_pages(tab):
    pdf = base64.b64decode(tab.call("Page.printToPDF", preferCSSPageSize=True)["data"])
    return re.findall(rb"/MediaBox \[0 0 ([\d.]+) ([\d.]+)\]", pdf)


def check_pages(tab, url):
    tab.call("Page.navigate", url=url)
    for label in ["Approve", "Next"] * 3 + ["Approve", "Go on to print"]:
        tab.click(label)

    for paper, size in PAPER_POINTS.items():
        tab.until(f"""{{
            const field = document.querySelector('.printing select')
            field.value = '{paper}'
            field.dispatchEvent(new Event('change', {{ bubbles: true }}))
        }}""")
        tab.until(f"document.querySelector('.print-run .on-{paper}') != null")
        boxes = printed_pages(tab)
        sizes = {(round(float(width)), round(float(height))) for width, height in boxes}
        assert len(boxes) == COMPLETE_LETTERS, f"{len(boxes)} pages on {paper}"
        assert sizes == {size}, f"pages of {sizes} points on {paper}"


def check_missed_change(tab):
    """The page has to catch up and be redrawn before Chromium lays out the paper."""
    # A tab isn't told of its own writes, so it misses these ten letters being marked.
    tab.until("""{
        const mailing = JSON.parse(localStorage.mailing)
        const approved = mailing.members.filter(it => it.stage == 'approved')
        for (const member of approved.slice(0, 10)) member.stage = 'printed'
        localStorage.mailing = JSON.stringify(mailing)
        true
    }""")
    count = len(printed_pages(tab))
    assert count == COMPLETE_LETTERS - 10, f"{count} pages after a missed change"


def main():
    names = [os.environ.get("CHROME_PATH", ""), "chromium", "chromium-browser", "google-chrome"]
    chromium = next(filter(None, map(shutil.which, names)), None)
    if not chromium:
        with open(os.environ["SKIP_FILE"], "w") as reason:
            reason.write("Chromium isn't on the PATH")
        return

    signal.signal(signal.SIGALRM, signal.default_int_handler)
    signal.alarm(TIME_LIMIT_SECONDS)
    files = functools.partial(http.server.SimpleHTTPRequestHandler, directory=os.environ["SITE"])
    server = http.server.ThreadingHTTPServer(("127.0.0.1", 0), files)
    threading.Thread(target=server.serve_forever, daemon=True).start()

    with tempfile.TemporaryDirectory(ignore_cleanup_errors=True) as profile:
        command = [chromium, "--headless", "--remote-debugging-pipe", f"--user-data-dir={profile}"]
        command.append("--disable-background-networking")
        if os.getuid() == 0:
            command.append("--no-sandbox")  # Chromium's own sandbox doesn't work for root.
        browser = subprocess.Popen(
            ["sh", "-c", 'exec "$@" 3<&0 4>&1 1>&2', "sh", *command],
            stdin=subprocess.PIPE, stdout=subprocess.PIPE, bufsize=0,
        )
        try:
            tab = Tab(browser)
            check_pages(tab, f"http://127.0.0.1:{server.server_port}/")
            check_missed_change(tab)
        finally:
            browser.terminate()
            browser.wait()


main()
