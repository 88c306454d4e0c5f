#!/usr/bin/env python3
"""Every button's words and icon keep clear of its edges, from 360 pixels wide.

A page test can measure only elements, and this has to measure the words themselves.
"""
import sys
import tempfile

sys.dont_write_bytecode = True
from chromium import Browser, serve_site

# These include the narrowest screen of each layout.
SCREENS = [
    (360, 640), (375, 667), (390, 800), (408, 800), (430, 900), (472, 800), (560, 320), (640, 360),
    (667, 375), (800, 380), (932, 430), (672, 900), (720, 1024), (960, 600), (1244, 720),
    (1440, 900),
]

# Lists the buttons that have under 5 pixels inside their border at a side, or 2 above or below.
CRAMPED = """(async () => {
  await new Promise(done => requestAnimationFrame(() => requestAnimationFrame(done)))
  for (const animation of document.getAnimations()) animation.finish()
  return [...document.querySelectorAll('button')].filter(button => {
    const edge = button.getBoundingClientRect(), border = button.clientLeft
    const boxes = [...button.querySelectorAll('svg, .pennant')].map(it => it.getBoundingClientRect())
    const texts = document.createTreeWalker(button, NodeFilter.SHOW_TEXT)
    while (texts.nextNode()) {
      const range = document.createRange()
      range.selectNode(texts.currentNode)
      boxes.push(...range.getClientRects())
    }
    return boxes.some(box => box.width > 0 && (
      Math.min(box.left - edge.left, edge.right - box.right) < border + 5
        || Math.min(box.top - edge.top, edge.bottom - box.bottom) < border + 2
        || edge.right > innerWidth))
  }).map(button => button.ariaLabel ?? button.innerText)
})()"""


def main():
    address = serve_site()
    cramped = set()

    def tap(selector):
        target = f"document.querySelector({selector!r})"
        browser.wait_for(target)
        browser.evaluate(f"{target}.click()")

    def measure(selector):
        browser.wait_for(f"document.querySelector({selector!r})")
        for width, height in SCREENS:
            browser.call("Emulation.setDeviceMetricsOverride",
                         width=width, height=height, deviceScaleFactor=1, mobile=True)
            cramped.update((width, height, label) for label in browser.evaluate(CRAMPED))

    with tempfile.TemporaryDirectory(ignore_cleanup_errors=True) as profile:
        with Browser(profile, address) as browser:
            for branch, button in [("race-1", "add_fleet"), ("start-130", "delay"),
                                   ("fleet-121", "shift"), ("fleet-111", "abandon")]:
                tap(f"[data-branch={branch}]")
                measure(f"[data-button={button}]")

            for _ in range(2):
                browser.click("+5")
            for opener in ["[data-button=finished]", "[data-button=abandon]", ".overdue .primary",
                           ".show-course", ".summary button:last-child", ".tools button:last-child",
                           ".choose-rest"]:
                tap(opener)
                measure("dialog[open]")
                tap("dialog [aria-label=Close], dialog footer button")
                browser.wait_for("!document.querySelector('dialog[open]')")

    assert not cramped, sorted(cramped)


main()
