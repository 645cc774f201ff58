#!/usr/bin/env python3
"""However she undoes and redoes, each field only ever gets a text that it had."""
import random
import sys

sys.dont_write_bytecode = True
from support.chromium import CTRL, META, SHIFT, Tab, serve

SOURCES = ["#source", "#english"]
TRY_IT = ["[role=spinbutton]", ".samples input"]
MESSAGES = ["{name} {count, plural, one {ملف} other {# ملف}}", "{count,plural,other{#}} {name}"]

STATE = """new Promise(done => setTimeout(() => done({
    sources: JSON.stringify([source.value, english.value]),
    saved: localStorage.getItem('message'),
    fields: [...document.querySelectorAll('input')].map(it => `${it.labels[0].innerText.split(/\\s/)[0]}=${it.value}`),
    is_trying: document.activeElement.matches('input'),
})))"""


def paste_over(tab, text):
    tab.evaluate(f"navigator.clipboard.writeText({text!r})")
    tab.press("a", "KeyA", 65, CTRL)
    tab.press("v", "KeyV", 86, CTRL)


def clear(tab):
    tab.press("a", "KeyA", 65, CTRL)
    tab.press("Backspace", "Backspace", 8)


def use_menu(tab, command):
    tab.press("Unidentified", "", 0, commands=[command])


UNDO = {
    "Ctrl+Z": lambda tab: tab.press("z", "KeyZ", 90, CTRL),
    "Command+Z": lambda tab: tab.press("z", "KeyZ", 90, META),
    "Ctrl+Z in Arabic": lambda tab: tab.press("ئ", "KeyZ", 90, CTRL),
    "the menu's Undo": lambda tab: use_menu(tab, "undo"),
}
REDO = {
    "Ctrl+Shift+Z": lambda tab: tab.press("Z", "KeyZ", 90, CTRL | SHIFT),
    "Ctrl+Shift+Z in Arabic": lambda tab: tab.press("~", "KeyZ", 90, CTRL | SHIFT),
    "Ctrl+Y": lambda tab: tab.press("y", "KeyY", 89, CTRL),
}
WAYS = UNDO | REDO | {
    "the menu's Redo": lambda tab: use_menu(tab, "redo"),
    "the Undo button": lambda tab: tab.click("Undo"),
    "the Redo button": lambda tab: tab.click("Redo"),
}


def edit(tab, rng):
    field = rng.choice(SOURCES + TRY_IT + TRY_IT[:1])
    if not tab.focus(field):
        tab.focus(field := "#source")
    rng.choice([
        lambda: paste_over(tab, rng.choice(MESSAGES if field in SOURCES else ["24", "١١"])),
        lambda: clear(tab) if field != "#source" else paste_over(tab, rng.choice(MESSAGES)),
        lambda: tab.press("5", "Digit5", 53, text="5"),
        lambda: tab.press("Backspace", "Backspace", 8),
        lambda: tab.press("ArrowUp", "ArrowUp", 38),
    ])()


def have_the_page_write(tab, rng):
    for label in rng.choice([["Tidy"], ["Add .*"], ["11: .*"], ["Examples", "Shared photos"], ["Examples", "Guests"]]):
        tab.click_if_there(label)


def work_at_random(tab, seed):
    rng, had = random.Random(seed), set()

    def look():
        state = tab.evaluate(STATE)
        had.update([state["sources"], *state["fields"]])
        return state

    for _ in range(25):
        look()
        for _ in range(rng.randint(1, 3)):
            rng.choice([edit, edit, have_the_page_write])(tab, rng)
            look()
        if rng.random() < 0.5:
            tab.focus(rng.choice(SOURCES + TRY_IT))

        for way in rng.choices(list(WAYS), k=3):
            before = look()
            WAYS[way](tab)
            after = tab.evaluate(STATE)
            told = f"with seed {seed}, {way} took {before} to {after}"
            assert after["sources"] in had, f"she never had those sources: {told}"
            if after["sources"] == before["sources"]:
                assert after["saved"] == before["saved"], f"something else was saved: {told}"
                assert had >= set(after["fields"]), f"a field never had that text: {told}"
            else:
                assert not before["is_trying"] or "button" in way, f"Try it changed a source: {told}"


def first_visit(tab):
    """Each port has its own storage."""
    tab.open(serve("/"))


def check_each_way(tab):
    first_visit(tab)
    tab.focus("#source")
    paste_over(tab, MESSAGES[0])
    pasted = tab.evaluate(STATE)["sources"]
    tab.click("Tidy")
    tidied = tab.evaluate(STATE)["sources"]
    assert tidied != pasted
    for place in ["#source", "#english", ".cell"]:
        assert tab.focus(place)
        for undo, redo in zip(UNDO, [*REDO] * 2):
            WAYS[undo](tab)
            assert tab.evaluate(STATE)["sources"] == pasted, f"{undo} didn't undo in {place}"
            WAYS[redo](tab)
            assert tab.evaluate(STATE)["sources"] == tidied, f"{redo} didn't redo in {place}"


def check_unasked_undo(tab):
    """An extension can have the browser undo without asking the page first."""
    first_visit(tab)
    for field in SOURCES:
        tab.focus(field)
        paste_over(tab, MESSAGES[0])
    tab.click("Examples")
    tab.click("Guests")
    before = tab.evaluate(STATE)
    for command in ["undo", "undo", "redo", "redo"]:
        tab.evaluate(f"document.execCommand({command!r})")
        assert tab.evaluate(STATE) == before, f"an unasked {command} changed {before}"


def check_caret(tab):
    first_visit(tab)
    for field in SOURCES:
        tab.focus(field)
        paste_over(tab, "وصل الملف")
        tab.evaluate("document.activeElement.setSelectionRange(3, 3)")
        tab.press("5", "Digit5", 53, text="5")
        for way, caret in [("Ctrl+Z", 3), ("Ctrl+Shift+Z", 4)]:
            WAYS[way](tab)
            tab.wait_for(f"document.activeElement.selectionStart == {caret}")


with Tab() as tab:
    tab.call("Emulation.setFocusEmulationEnabled", enabled=True)
    for seed in range(4):
        first_visit(tab)
        work_at_random(tab, seed)
    check_each_way(tab)
    check_unasked_undo(tab)
    check_caret(tab)
