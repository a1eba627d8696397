#!/usr/bin/env python3
"""A narrowed letter in a tab that sleeps. A page test can't freeze a tab or keep one for Back, so
this drives the built site in Chromium."""
import functools
import http.server
import json
import os
import shutil
import signal
import subprocess
import sys
import tempfile
import threading
import time
from pathlib import Path

NARROWED = "Showing only “Allow larger uploads”."


class Site(http.server.SimpleHTTPRequestHandler):
    def log_message(self, *_):
        pass


SERVER = http.server.ThreadingHTTPServer(
    ("127.0.0.1", 0), functools.partial(Site, directory=os.environ["SITE"]))
URL = f"http://127.0.0.1:{SERVER.server_port}/"


class Browser:
    """Speaks the DevTools protocol, which Chromium reads from file 3 and writes to file 4."""

    def __init__(self, program, profile):
        flags = ["--headless", "--no-sandbox", "--remote-debugging-pipe", f"--user-data-dir={profile}"]
        self.process = subprocess.Popen(
            ["sh", "-c", 'exec "$@" 3<&0 4>&1 >/dev/null 2>&1', "sh", program, *flags],
            stdin=subprocess.PIPE, stdout=subprocess.PIPE, start_new_session=True)
        self.unread, self.sent = b"", 0

    def call(self, method, session=None, **params):
        self.sent += 1
        request = {"id": self.sent, "method": method, "params": params}
        if session:
            request["sessionId"] = session
        self.process.stdin.write(json.dumps(request).encode() + b"\0")
        self.process.stdin.flush()
        while True:
            while b"\0" not in self.unread:
                self.unread += self.process.stdout.read1() or sys.exit("Chromium has gone.")
            message, self.unread = self.unread.split(b"\0", 1)
            answer = json.loads(message)
            if answer.get("id") == self.sent:
                return answer.get("result", {})

    def close(self):
        os.killpg(self.process.pid, signal.SIGKILL)
        self.process.wait()


class Tab:
    def __init__(self, browser):
        self.browser = browser
        self.target = browser.call("Target.createTarget", url=URL)["targetId"]
        session = browser.call("Target.attachToTarget", targetId=self.target, flatten=True)
        self.call = functools.partial(browser.call, session=session["sessionId"])
        self.wait_for("document.querySelector('.reply')")

    def run(self, script):
        return self.call("Runtime.evaluate", expression=script).get("result", {}).get("value")

    def wait_for(self, condition):
        deadline = time.monotonic() + 15
        while not self.run(f"Boolean({condition})"):
            if time.monotonic() > deadline:
                shown = self.run("document.querySelector('.reply')?.innerText.slice(0, 200)")
                raise AssertionError(f"expected {condition}, but the reply begins {shown!r}")
            time.sleep(0.05)

    def click(self, label):
        button = ("[...document.querySelectorAll('button')]"
                  f".find(it => (it.ariaLabel ?? it.textContent.trim()) == {json.dumps(label)})")
        self.wait_for(button)
        self.run(f"{button}.click()")

    def type_name(self, name):
        self.run("document.querySelector('.pair input').focus()")
        self.call("Input.insertText", text=name)

    def expect_letter(self, name, steps, is_narrowed=False):
        self.wait_for(
            f"document.querySelector('article p')?.textContent == 'Hi {name},'"
            f" && document.querySelectorAll('.step').length == {steps}"
            f" && document.body.innerText.includes('{NARROWED}') == {json.dumps(is_narrowed)}")

    def close(self):
        self.browser.call("Target.closeTarget", targetId=self.target)


def leave(tab, meanwhile):
    tab.run("window.wasKept = true")
    tab.call("Page.navigate", url=URL + "icon.svg")
    tab.wait_for("location.pathname == '/icon.svg'")
    meanwhile()
    tab.call("Page.bringToFront")
    tab.run("history.back()")
    # A page that was loaded afresh would be whole anyway.
    tab.wait_for("window.wasKept")


def freeze(tab, meanwhile):
    tab.call("Page.setWebLifecycleState", state="frozen")
    meanwhile()
    tab.call("Page.setWebLifecycleState", state="active")
    tab.call("Page.bringToFront")


def answer_ana(tab):
    tab.click("New reply")
    tab.type_name("Ana")
    tab.click("Business")
    for title in ["Raise the PHP memory limit", "Allow larger uploads", "Renew the SSL certificate",
                  "Speed up WordPress with Redis"]:
        tab.click(f"Add {title}")


def add_and_remove(tab):
    tab.click("Add Purge the CDN cache")
    tab.click("Remove Purge the CDN cache")


def remove_and_add(tab):
    tab.click("Remove Allow larger uploads")
    tab.click("Add Allow larger uploads")


def start_over_and_undo(tab):
    tab.click("New reply")
    tab.click("Undo")


def leave_out_and_return(tab):
    tab.run("""localStorage.setItem('library', '{"fixes":[]}')""")
    tab.run("localStorage.removeItem('library')")


# Each way to end narrowing that leaves the ticket with the same fixes, and whose letter it then is.
CHANGES = [(answer_ana, "Ana"), (add_and_remove, "Maya"), (remove_and_add, "Maya"),
           (start_over_and_undo, "Maya"), (leave_out_and_return, "Maya")]


def check(browser, sleep, change, name):
    first = Tab(browser)
    first.run("localStorage.clear()")
    first.close()

    first = Tab(browser)
    first.click("Only this: Allow larger uploads")
    first.expect_letter("Maya", 10, is_narrowed=True)

    # A tab that's only hidden hears every change, and stays narrowed.
    second = Tab(browser)
    first.wait_for("document.hidden")
    first.expect_letter("Maya", 10, is_narrowed=True)

    def meanwhile():
        change(second)
        second.expect_letter(name, 15)

    sleep(first, meanwhile)
    first.expect_letter(name, 15)
    first.click("Only this: Allow larger uploads")
    first.expect_letter(name, 10, is_narrowed=True)
    first.close()
    second.close()


def main():
    names = [os.environ.get("CHROME"), os.environ.get("CHROME_PATH"), "chromium", "google-chrome"]
    program = next(filter(None, map(shutil.which, filter(None, names))), None)
    if not program:
        return Path(os.environ["SKIP_FILE"]).write_text("Chromium wasn't found.")

    threading.Thread(target=SERVER.serve_forever, daemon=True).start()
    with tempfile.TemporaryDirectory(ignore_cleanup_errors=True) as profile:
        browser = Browser(program, profile)
        try:
            for sleep in [leave, freeze]:
                for change, name in CHANGES:
                    print(sleep.__name__, change.__name__, flush=True)
                    check(browser, sleep, change, name)
        finally:
            browser.close()


if __name__ == "__main__":
    main()
