#!/usr/bin/env python3
"""In a browser that denies the page any storage, she can work, and is told that it isn't saved.

A page test can fill the storage but can't deny it, so this blocks site data in Chromium.
"""
import json
import pathlib
import sys
import tempfile

sys.dont_write_bytecode = True
from chromium import Browser, serve_site

BLOCK_SITE_DATA = {"profile": {"default_content_setting_values": {"cookies": 2}}}
SAYS_UNSAVED = """document.querySelector('[role=alert]')?.innerText.includes("isn't saved")"""


def main():
    address = serve_site()
    with tempfile.TemporaryDirectory(ignore_cleanup_errors=True) as profile:
        preferences = pathlib.Path(profile, "Default", "Preferences")
        preferences.parent.mkdir()
        preferences.write_text(json.dumps(BLOCK_SITE_DATA))

        with Browser(profile, address) as browser:
            for start in [120, 130]:
                browser.click("Gone")
                browser.click("Yes, gone")
                browser.wait_for(f"document.querySelector('[data-branch=start-{start}] .gone')")
                browser.wait_for(SAYS_UNSAVED)


main()
