#!/usr/bin/env python3
"""However the editor's lines wrap, the caret goes where the text is drawn, and Go to line shows it."""
import sys

sys.dont_write_bytecode = True
from support.chromium import Tab, serve

PLURAL = "{n, plural, offset:1 =1 {أنت فقط} one {أنت و# آخر} two {أنت وشخصان} few {أنت و# أشخاص} other {أنت و# شخص}}"
UNBROKEN = "\t" + "unbroken" * 12 + " " * 60 + "شخص" * 30
# Stet's code field would draw only some of this many lines.
LONG = "\n".join("few أنت وشخصان " * (line % 7) for line in range(300))

# Returns the offsets of the drawn letters at which a click would put the caret somewhere else.
MISPLACED = """(() => {
    const source = document.getElementById('source'), wrong = []
    let offset = 0, tried = 0
    for (const line of document.querySelectorAll('.arabic-editor .source-line')) {
        const texts = document.createTreeWalker(line, NodeFilter.SHOW_TEXT)
        for (let text; text = texts.nextNode(); offset += text.length) {
            for (const {index} of text.data.matchAll(/(?<=[a-z])[a-z](?=[a-z])/g)) {
                const letter = new Range()
                letter.setStart(text, index)
                letter.setEnd(text, index + 1)
                const field = document.querySelector('.field')
                field.scrollTop += letter.getBoundingClientRect().y - field.getBoundingClientRect().y - 50
                const box = letter.getBoundingClientRect()
                const caret = document.caretPositionFromPoint(box.x + 2, box.y + box.height / 2)
                if (caret?.offsetNode != source || caret.offset != offset + index) wrong.push(offset + index)
                tried += 1
            }
        }
        offset += 1
    }
    return tried && offset == source.value.length + 1 ? wrong : 'the rows lack some of the text'
})()"""

FITS = """[...document.querySelectorAll('#source, .source-lines')]
    .every(it => it.scrollWidth <= it.clientWidth && it.scrollHeight <= it.clientHeight)"""

MARK_IN_SIGHT = """(() => {
    const [mark, field] = ['.marked', '.field'].map(it => document.querySelector(it).getBoundingClientRect())
    return mark.top >= field.top && mark.bottom <= field.bottom + 1
})()"""


with Tab() as tab:
    site = serve("/")
    for message, widths in [
        (f"{PLURAL}\n\n{UNBROKEN}\nend\n", [*range(320, 480, 7), 1280]),
        (f"{LONG}\n{PLURAL}", [390, 1280]),
    ]:
        tab.show(site, message)
        for width in widths:
            tab.resize(width, 900)
            assert tab.evaluate(FITS), f"some text is out of sight at {width}"
            misplaced = tab.evaluate(MISPLACED)
            assert misplaced == [], f"at {width}, the caret misses: {misplaced}"

    before = f"{LONG}\n{PLURAL * 12}{{n, "
    tab.show(site, f"{before}plurl}}\n{LONG}")
    assert not tab.evaluate(MARK_IN_SIGHT)
    tab.click("Go to line 301, .*")
    tab.wait_for(f"document.getElementById('source').selectionStart == {len(before)} && {MARK_IN_SIGHT}")
    assert tab.evaluate("document.querySelector('.marked').parentElement.dataset.line") == "301"
