#!/usr/bin/env python3
"""If the browser refuses the clipboard, the page says so."""
import sys

sys.dont_write_bytecode = True
from support.chromium import Tab, serve

with Tab() as tab:
    site = serve("/")
    for button in ["Copy link", "Copy findings"]:
        tab.open(site)
        tab.evaluate("navigator.clipboard.writeText = async () => { throw new DOMException('', 'NotAllowedError') }")
        tab.click(button)
        tab.wait_for("document.body.innerText.includes(`This browser wouldn't copy it.`)")
        assert not tab.evaluate("document.body.innerText.includes('copied')")
