#!/usr/bin/env python3
"""Selected text is easy to read and plainly selected, going by the pixels on the screen."""
import sys

sys.dont_write_bytecode = True
from support.chromium import CTRL, Tab, serve

# For each box, the two commonest colors, which are the ground's and the letters'.
COLORS = """async (picture, boxes) => {
    const bitmap = await createImageBitmap(new Blob([Uint8Array.from(atob(picture), it => it.charCodeAt())]))
    const pen = new OffscreenCanvas(bitmap.width, bitmap.height).getContext('2d', {willReadFrequently: true})
    pen.drawImage(bitmap, 0, 0)
    return boxes.map(box => {
        const pixels = pen.getImageData(...box.map(it => it * devicePixelRatio)).data, counts = new Map()
        for (let at = 0; at < pixels.length; at += 4) {
            const color = pixels.slice(at, at + 3).join()
            counts.set(color, (counts.get(color) ?? 0) + 1)
        }
        return [...counts].sort((a, b) => b[1] - a[1]).slice(0, 2).map(([color]) => color.split(',').map(Number))
    })
}"""

# The box of each word that's drawn in these elements.
WORDS = """selector => [...document.querySelectorAll(selector)].flatMap(element => {
    const texts = document.createTreeWalker(element, NodeFilter.SHOW_TEXT), boxes = []
    for (let text; text = texts.nextNode();) {
        for (const {0: word, index} of text.data.matchAll(/\\p{L}{3,}/gu)) {
            const range = new Range()
            range.setStart(text, index)
            range.setEnd(text, index + word.length)
            const box = range.getClientRects()[0]
            boxes.push([box.x + 1, box.y + 1, box.width - 2, box.height - 2])
        }
    }
    return boxes
})"""


def luminance(color):
    red, green, blue = (it / 12.92 if it <= 0.04045 else ((it + 0.055) / 1.055) ** 2.4 for it in (it / 255 for it in color))
    return 0.2126 * red + 0.7152 * green + 0.0722 * blue


def contrast(a, b):
    dark, light = sorted([luminance(a), luminance(b)])
    return (light + 0.05) / (dark + 0.05)


def colors_in(tab, boxes):
    assert boxes, "there's no text to look at"
    picture = tab.call("Page.captureScreenshot", optimizeForSpeed=True)["data"]
    return tab.evaluate(f"({COLORS})({picture!r}, {boxes})")


def check(tab, place, boxes, select):
    tab.evaluate("document.activeElement.blur(); getSelection().removeAllRanges()")
    plain_grounds = [ground for ground, _ in colors_in(tab, boxes)]
    select()
    for ground, letters in colors_in(tab, boxes):
        assert contrast(ground, letters) >= 4.5, f"{place} is {letters} on {ground} when it's selected"
        assert all(contrast(ground, plain) >= 1.5 for plain in plain_grounds), f"{place} doesn't look selected"


def select_field(tab, selector):
    assert tab.focus(selector)
    tab.press("a", "KeyA", 65, CTRL)


def check_editor(tab, editor):
    assert tab.evaluate(f"!!document.querySelector('{editor} .marked')")
    boxes = tab.evaluate(f"({WORDS})('{editor} .source-line')")
    check(tab, editor, boxes, lambda: select_field(tab, f"{editor} textarea"))


def check_the_rest(tab):
    for field in ["[role=spinbutton]", ".samples input"]:
        select_field(tab, field)
        tab.call("Input.insertText", text="88888")
        boxes = tab.evaluate(f"""(it => [[it.x + 12, it.y + it.height / 2 - 6, 30, 12]])(
            document.querySelector({field!r}).getBoundingClientRect())""")
        check(tab, field, boxes, lambda: select_field(tab, field))

    for text in [".sentence", ".original", ".finding:first-child h3"]:
        boxes = tab.evaluate(f"({WORDS})({text!r})")
        check(tab, text, boxes, lambda: tab.evaluate(f"getSelection().selectAllChildren(document.querySelector({text!r}))"))


def check_broken_editors(tab):
    """A mistake is marked in another color."""
    for editor in [".english-editor", ".arabic-editor"]:
        select_field(tab, f"{editor} textarea")
        tab.call("Input.insertText", text="رسالة {orders, plurl, other {طلبات}}")
        tab.wait_for(f"!!document.querySelector('{editor}.is-broken')")
        check_editor(tab, editor)


def show_orders(tab):
    tab.open(serve("/"))
    tab.click("Examples")
    tab.click("Orders")
    tab.wait_for("!!english.value && !document.getAnimations().length")


with Tab() as tab:
    tab.call("Emulation.setFocusEmulationEnabled", enabled=True)
    # At this scale, most of a letter's pixels have its full color.
    tab.resize(1280, 900, scale=3)
    for scheme in ["light", "dark"]:
        print(scheme)
        tab.call("Emulation.setEmulatedMedia", features=[{"name": "prefers-color-scheme", "value": scheme}])
        show_orders(tab)
        check_editor(tab, ".arabic-editor")
        check_editor(tab, ".english-editor")
        check_the_rest(tab)
        check_broken_editors(tab)
