#!/usr/bin/env python3
"""The page opens and saves without a network, and a newer release still reaches her.

A page test has no service worker, so this drives Chromium, and takes its server away.
"""
import http.server
import os
import pathlib
import shutil
import subprocess
import sys
import tempfile
import threading
import time

sys.dont_write_bytecode = True
from chromium import FINISH_DATABASE_WRITES, Browser, serve_site

# Whether the browser has kept this release's script, and a document that loads it.
HAS_COPY = """(async () => {
  const script = document.querySelector('script[type=module]').getAttribute('src')
  if (!(await navigator.serviceWorker.getRegistration())?.active) return false
  for (const name of await caches.keys()) {
    for (const kept of await (await caches.open(name)).matchAll()) {
      if ((await kept.text()).includes(`src="${script}"`)) return caches.match(script)
    }
  }
})()"""


class Host(http.server.SimpleHTTPRequestHandler):
    """Serves `site` while `signal` is "good". Nothing that it sends stays in the HTTP cache."""

    site = os.environ["SITE"]
    signal = "good"

    def __init__(self, *args):
        super().__init__(*args, directory=Host.site)

    def do_GET(self):
        if Host.signal == "good":
            super().do_GET()
        elif Host.signal == "gateway error":
            self.send_error(502)
        elif Host.signal == "no answer":
            time.sleep(60)

    def end_headers(self):
        self.send_header("Cache-Control", "no-store")
        super().end_headers()

    def log_message(self, *_):
        pass


def build_newer_release(folder):
    """Builds the project with one word changed, and returns the built site."""
    project = pathlib.Path(folder)
    shutil.copy("package.stet", project)
    shutil.copytree("saved", project / "saved")
    shutil.copytree("site", project / "site", ignore=shutil.ignore_patterns("tmp", "dist*"))
    masthead = project / "site/src/masthead.stet"
    masthead.write_text(masthead.read_text().replace("Running Order", "Newer Order"))
    subprocess.run(["stet", "build", "-o", project / "built"], cwd=project, check=True)
    return project / "built"


def wait_for_text(browser, selector, text):
    browser.wait_for(f"document.querySelector({selector!r})?.innerText.includes({text!r})")


def reload(browser):
    browser.evaluate("window.isOld = true")
    browser.call("Page.reload")
    browser.wait_for("!window.isOld && document.querySelector('.line')")


def expect_whole_page(browser):
    """Opens each part that a build could download apart from the first screen."""
    for label, part in [("Briefing", "table"), ("Course", ".water"), ("Suggest", ".choice"),
                        ("New", "form")]:
        browser.evaluate(f"""[...document.querySelectorAll('button')]
          .find(it => it.textContent.trim() == {label!r}).click()""")
        browser.wait_for(f"document.querySelector('dialog[open] {part}')")
        browser.evaluate("document.querySelector('dialog [aria-label=Close]').click()")
        browser.wait_for("!document.querySelector('dialog[open]')")

    browser.wait_for("[...document.images].every(it => it.naturalWidth > 0)")


def main():
    address = serve_site(Host)
    with tempfile.TemporaryDirectory(ignore_cleanup_errors=True) as folder:
        profile = f"{folder}/profile"
        with Browser(profile, address) as browser:
            browser.click("Gone")
            browser.click("Yes, gone")
            wait_for_text(browser, ".next-gun", "13:10 Lasers + Toppers")
            screen = browser.evaluate("document.body.innerText.split('Marked')[0]")
            browser.wait_for(HAS_COPY)

            for Host.signal in ["none", "gateway error", "no answer"]:
                reload(browser)
                wait_for_text(browser, "body", screen)
                expect_whole_page(browser)

            Host.signal = "none"
            browser.click("Postpone")
            wait_for_text(browser, ".next-gun", "13:15")
            time.sleep(1)
            browser.evaluate(FINISH_DATABASE_WRITES)

        with Browser(profile, address) as browser:
            wait_for_text(browser, ".next-gun", "13:15 Lasers + Toppers")

            # The signal comes back with a newer release, which waits for her to reload.
            Host.site, Host.signal = build_newer_release(folder), "good"
            browser.evaluate("window.isInUse = true")
            browser.evaluate("navigator.serviceWorker.ready.then(it => it.update()).then(() => {})")
            time.sleep(3)
            expect_whole_page(browser)
            browser.click("Postpone")
            wait_for_text(browser, ".next-gun", "13:20")
            assert browser.evaluate("window.isInUse"), "the page reloaded while she was using it"

            for Host.signal in ["good", "none"]:
                reload(browser)
                wait_for_text(browser, "h1", "Newer Order")
                wait_for_text(browser, ".next-gun", "13:20 Lasers + Toppers")
                expect_whole_page(browser)
                browser.wait_for(HAS_COPY)


main()
