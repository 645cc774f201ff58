# Plural Message Explorer

A page for reviewing Arabic translations. Paste one message in ICU MessageFormat, and it unfolds the nested plural and gender branches into a tree of whole sentences. It shows which numbers reach each one, and which of Arabic's six forms are missing. It runs in the browser, and the message is sent nowhere.

It's written in Stet, whose pages are experimental. It has only been tried in Chromium.

## Using it

- **Paste a message,** or pick one from Examples. Tidy puts each branch on a line of its own.
- **Read the tree.** Each row has its branch, the numbers that reach it, and its sentence for the first of them.
- **Click a number in the strip,** or type any other, to see its sentence and why it goes that way. The editor marks the wording that was used. With two counts, the strip follows the field that you used last.
- **Work through the findings:** missing forms, wording that nothing reaches, and placeholders that vanish from some sentences. Each leads to its row. Add starts a missing form as a copy of `other`, which stays listed until it's reworded.
- **Send it on** with Copy findings, or with Copy link, which holds the message after the address's `#`. Your last message is kept in this browser.

To run it, with Node 22.15 or later:

    stet run --watch    # serves it at http://127.0.0.1:8080
    stet test           # the page tests need Chromium
    stet prove
    stet release        # writes the site to site/dist

## The rules that it keeps

The proofs are about a message once it has been parsed, and about calls that return.

| Rule | Proved | Only tested |
|-|-|-|
| Few is every number that ends in 03 to 10, and many 11 to 99, in every hundred. | The category of every whole number. | |
| An exact-number branch always beats a category. | For every number and every order of branches. | |
| Each example really selects its branch. | Every choice that's recorded on the way to a branch sends its example that way, and each sentence is what the formatter makes of its example. Each number in the strip takes the branches that are recorded for it. | That the formatter visits the right choices and joins the right words, that the tree has every sentence, and ranges such as "3–10, 103–110, …". |
| Falling back to other is always visible. | A number that isn't recorded as lacking its branch gets one that was written for that number or its category. A cell of the strip goes by a fallback if any of its steps is one. The missing forms are exactly those that the tree's steps ask for in vain. | That the tree, the strip and the findings then draw it, as stripes and as `few → other`. |
| Wording is called unreachable just when nothing reaches it. | The few hundred numbers that the page tries stand for all the rest: every whole number goes the same way as one of them, in all of its variable's plurals at once. | Going from those numbers to the list of dead branches. |

Parsing, the placeholder findings, Tidy, Add and all that's drawn are only tested. Generated messages are compared with a plain formatter that shares no logic with the page, and with trying each number in turn. Page tests read back the tree, the strip and the findings.

## What the brief left open

- **Only whole numbers from 0 up are tried,** so `=1.5` and `=-1` are reported as unreachable.
- **A category isn't missing if exact branches take all of its numbers,** as `=2` does for two.
- **A count may be left out of a sentence that just one number reaches,** as in رسالتان. That's a note, and not a thing to fix. A placeholder that under a quarter of the sentences have is reported where it appears, since it's probably misspelled.
- **A select that has `male` is expected to have `female`.** One that has only `female` and `other` is complete, since the masculine serves as other.
- **It follows ICU where libraries differ.** A `#` in a select inside a plural is printed as it is, and is flagged. Of two equal keys, the first wins. Tags such as `<b>` are plain text. A message with no `other` is flagged, but still drawn.
- **It refuses, and says why,** a variable that's both counted and selected on, an offset over 1,000, an exact number of over 12 digits, choices nested over 30 deep, and a tree of over 5,000 branches or 100 choices to a sentence.

## The code

site/src/rules has plain functions with no page in them. A message goes through `parser`, `unfolding`, `findings` and `outline`, and every branch is picked by `Rule.route` in `choosing`. site/src/session.stet has the values that are being tried, and site/src/views draws it all.

The page uses Stet's look, tree view, code field, menu, tooltips, toasts, icons and undo history. It leaves out these parts:

- **extra/panes,** since panes fill their parent, and this page scrolls as a whole and becomes one column on a phone.
- **widgets/list_keys,** since it moves along one axis, and the strip's arrows move along two.
- **widgets/tabs,** since the number fields already say which count the strip shows.
- **The tree view's own selection,** since it scrolls to the selected row, which would take the strip out of sight at each click.
