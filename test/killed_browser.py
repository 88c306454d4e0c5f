#!/usr/bin/env python3
"""A gone start outlasts a browser that's killed, as a phone kills one that's out of sight.

A page test can't kill its browser, so this drives Chromium.
"""
import sys
import tempfile
import time

sys.dont_write_bytecode = True
from chromium import FINISH_DATABASE_WRITES, Browser, serve_site


def main():
    address = serve_site()
    fireballs_have_gone = "document.querySelector('[data-branch=start-120] .gone')"

    with tempfile.TemporaryDirectory(ignore_cleanup_errors=True) as profile:
        with Browser(profile, address) as browser:
            browser.click("Gone")
            browser.click("Yes, gone")
            browser.wait_for(fireballs_have_gone)
            time.sleep(1)
            browser.evaluate(FINISH_DATABASE_WRITES)

        with Browser(profile, address) as browser:
            browser.wait_for(fireballs_have_gone)


main()
