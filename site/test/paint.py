#!/usr/bin/env python3
"""A fallback looks unlike a branch of its own, each kind of key has its own color, and a sample
has its placeholder's tint."""
import sys

sys.dont_write_bytecode = True
from support.chromium import Tab, serve

CATEGORIES = ["zero", "one", "two", "few", "many", "other"]
COMPLETE = "{n, plural, =5 {x} " + " ".join(f"{key} {{#}}" for key in CATEGORIES) + "}"
PLACES = [".cell", ".line .key", ".reasons .key"]


def paints(tab, selector):
    """Returns each different fill, stripe and border among the elements, of which there must be some."""
    found = tab.evaluate(f"""[...document.querySelectorAll({selector!r})].map(element => {{
        const style = getComputedStyle(element)
        return [style.backgroundColor, style.backgroundImage, style.borderTopStyle]
    }})""")
    assert found, f"nothing matches {selector}"
    return {tuple(paint) for paint in found}


def check(tab, site, has_colors):
    tab.show(site, "{n, plural, other {#}}")
    for place in PLACES:
        for _, stripes, border in paints(tab, f"{place}[data-standing=falls_back]"):
            assert border == "dashed", f"a fallback's {place} isn't dashed"
            assert "repeating" in stripes or not has_colors, f"a fallback's {place} isn't striped"

    tab.show(site, COMPLETE)
    for place in PLACES:
        for _, stripes, border in paints(tab, place):
            assert stripes == "none" and border != "dashed", f"a sound {place} looks like a fallback"

    if has_colors:
        fills = set()
        for tone in CATEGORIES + ["exact"]:
            shared = {fill for fill, _, _ in paints(tab, f":is(.cell, .key)[data-tone={tone}]")}
            assert len(shared) == 1, f"{tone} has several colors: {shared}"
            assert not shared & fills, f"{tone} has the color of another key"
            fills |= shared


def check_sample(tab, site):
    tab.show(site, "{a} {b}")
    tint = paints(tab, ".slot")
    assert tab.focus(".samples input")
    tab.call("Input.insertText", text="ليلى")
    tab.wait_for("!!document.querySelector('.sample')")
    assert paints(tab, ".sample") == tint != paints(tab, ".wording"), "a sample has lost its tint"


with Tab() as tab:
    site = serve("/")
    tab.resize(1280, 1200)
    for name, value in [
        ("prefers-color-scheme", "light"),
        ("prefers-color-scheme", "dark"),
        ("forced-colors", "active"),
    ]:
        print(f"{name}: {value}")
        tab.call("Emulation.setEmulatedMedia", features=[{"name": name, "value": value}])
        check(tab, site, has_colors=name != "forced-colors")
        check_sample(tab, site)
