#!/usr/bin/env python3
"""Wherever the site is hosted, it stays at its address, and the links that it makes lead back to it."""
import sys

sys.dont_write_bytecode = True
from support.chromium import Tab, serve

SHOWS_MESSAGE = "document.getElementById('source').value == 'ع #' && !location.hash"


def copy_link(tab):
    tab.evaluate("navigator.clipboard.writeText = async text => { window.copied = text }")
    tab.click("Copy link")
    tab.wait_for("!!window.copied")
    return tab.evaluate("window.copied")


with Tab() as tab:
    for folder in ["/", "/plurals/", "/tools/%D8%AC%D9%85%D8%B9/v%202/"]:
        site = serve(folder)
        for page in ["", "index.html", "?from=a%26b"]:
            link = f"{site}{page}#message=%D8%B9%20%23"
            tab.open(link)
            tab.wait_for(SHOWS_MESSAGE)
            address = tab.evaluate("location.href")
            assert address == site + page, f"{site}{page} moved to {address}"
            assert copy_link(tab) == link

            tab.open(address)
            tab.wait_for(SHOWS_MESSAGE)
