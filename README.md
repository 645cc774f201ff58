# Plural Message Explorer

A page for reviewing Arabic translations. Paste one message in ICU MessageFormat, and it unfolds the nested plural and gender branches into a tree of whole sentences. It shows which numbers reach each one, and which of Arabic's six forms are missing. Paste its English too, and it compares the two. It runs in the browser, and the message is sent nowhere.

It's written in Stet, whose pages are experimental. It has only been tried in Chromium.

## Using it

- **Paste a message,** or pick one from Examples. Long lines wrap on the screen, which doesn't change the text. Tidy puts each branch on a line of its own.
- **Paste its English,** if you have it. Orders, Guests and Book basket come with theirs. Tidy and Add change only the Arabic.
- **Read the tree.** Each row has its branch, the numbers that reach it, and its sentence for the first of them. Its English sentences are under that, and a click tries one. Of five or more, all but three fold away, except the one that's being tried.
- **Click a number in the strip,** or type any other, to see its sentence and why it goes that way. The field takes up to 15 digits, from 0 to 9 or ٠ to ٩ in any mix, and the up and down arrow keys step it. Each editor marks the wording that was used. With two counts, the strip follows the field that you used last.
- **Type sample text** for a placeholder in Try it, such as a real name or price. It stands in for the braces in every sentence, Arabic and English. A name that's counted or selected on has none.
- **Work through the findings:** missing forms, plurals that some sentences drop, counts below zero, wording that nothing reaches, and placeholders that vanish from some sentences or differ from the English. Each leads to its row. Add starts a missing form as a copy of `other`, and a copied category, feminine or word of the English stays listed while it's the same as `other`.
- **Send it on** with Copy findings, or with Copy link, which holds the message and its English after the address's `#`.
- **Come back to it.** A reload keeps each tab's own message, and a new visit starts with the last that you wrote in this browser. Looking at an example or a link doesn't replace that. Undo, or Ctrl+Z, brings back a message that was replaced, pasted over or cleared. All of these keep the English with its Arabic.

To run it, with Node 22.15 or later:

    stet run --watch    # serves it at http://127.0.0.1:8080
    stet test           # the page tests need Chromium, and --scripts needs Python 3 too
    stet prove
    stet release        # writes the site to site/dist

## The rules that it keeps

The proofs cover what the page works out from a message, once it has read and accepted it. "Any values" means any whole number from 0 up for each count, and any word for each select. The page tries "anything else" for the words that neither message lists, and it's proved that they all get the same branch as that. The proofs don't cover fractions or negative numbers, and don't rule out a crash or a hang.

Three things are only tested, for every rule below:

- **Reading the message,** which includes which branch is inside which, and whether to refuse it.
- **Showing the answer.** That's the words and numbers that go into a sentence, the row that it's put on, the marks and tags on rows, the explanations, and all drawing.
- **Where a click leads,** on a row or a finding.

| Rule | Proved | Only tested |
|-|-|-|
| Few is every number that ends in 03 to 10, and many 11 to 99, in every hundred. | Every whole number gets the right category once the offset is taken off. That holds for plurals and ordinals, in Arabic and English. | |
| An exact-number branch always beats a category. | It does so for every number, whatever the order of the branches. | |
| Each example really selects its branch. | A branch's example reaches it, and so does every number that's listed for it, even inside a range. Each sentence is made from its own example. Each number in the strip has just the branches that it takes. | That a list such as "3–10, 103–110, …" is printed rightly, starts at the first number, skips none, and trails off only if it's endless. |
| The tree is whole. | Any values have their sentence in the tree. Each branch on the way has a row, unless it repeats an earlier key of the same variable. A fallback always has a row. | That no two branches share a row, the rows' order and nesting, and the rows of unreachable wording. |
| Falling back to other is always visible. | Whenever a count or a listed word has no branch of its own, a finding names the missing key. For a count, that's a thing to fix, and the strip's caption for that number names the fallback, as in `few → other`. A choice with no `other` is an error. | That a finding names no form that isn't missing. |
| A missing feminine is a thing to fix. | Wherever one of the six masculine words is listed, its feminine is tried too. If that reaches a select with no branch for it, a thing to fix names the word. | That the six pairs are spelled rightly. |
| A plural that some sentences drop is a thing to fix. | If any values meet a choice on a count, and others show that count and meet none, a thing to fix names the count and marks their sentence. It skips a sentence that has a gap. That holds with the English or without. | That it marks no other sentence, that a count has just one such finding, and the numbers in its title. |
| Every number that counts below zero is named, and no other is. | A thing to fix holds just the numbers that reach a choice and count below zero there. | That its title prints those numbers, and that a choice has just one such finding. |
| Wording is called unreachable just when nothing reaches it. | No values reach a branch that's called unreachable. Each such branch has a finding, which is a thing to fix unless the branch is an `other`. Every other branch has an example, unless it's inside one that nothing reaches. | |
| Each Arabic sentence has just the English that its values get. | Any values that reach an Arabic sentence have their English listed with it, and no other English is listed there. | That none is there twice, their order and labels, and that each uses its first values. |
| A placeholder is called lost just when some values show it in the English and not in the Arabic. | The page finds every such sentence and no others, with two exceptions. It skips a sentence that has a gap for want of an `other`, and it lets a sentence for a single number leave out that count. | Which sentences are for a single number, and that the loss then becomes a finding. |
| The English never changes which Arabic wording any values get. | Any values take the same Arabic branches, with the English or without. | |
| A word that only the English lists is a thing to fix. | If it reaches an Arabic select, a thing to fix names it, unless it's the masculine of a pair. | That a masculine is only a note. |
| A select's copied word is only a note. | "Same as other" is never a thing to fix for a select. | Which branches count as copies. |
| No sample stands in a row that it doesn't select. | A name that's counted or selected on, in the Arabic or in the English that's compared with it, is given no field and no sample, whatever was typed. | That each sentence asks for its samples with the present message. |
| Clearing the samples brings back the braces. | An empty field gives no sample. Any sample is just what was typed for its name, and typing for one name changes no other's. | That the sentences use the sample, and are as they were once it's cleared. What else counts as blank, and which other names get fields. |

Everything else is only tested. That includes placeholders that vanish from a message with no English, the other placeholder findings, markup tags, the number field, the editors' marks, Tidy and Add.

Generated messages have up to two counts and two selects, with ordinals, offsets, odd keys and several placeholders. Their sentences, rows, numbers, cells, dead branches, missing feminines, counts below zero, dropped plurals and placeholder findings are compared with a plain model, which shares no logic with the page and tries each number below 620. So are the English sentences, the differences, the copied branches and the sample fields of generated pairs. Page tests read back the tree, the strip, the reasons and the findings.

That a sample changes no finding, tag or source is only tested, on generated pairs, though the review is never given the samples. Page tests also measure a sample's direction and fit.

Keeping messages and Undo are only tested, with random doings in one or two tabs and in both editors. One known bug is open, the third of the first review in REVIEWS.md: a change to an example or a link's message comes back on a reload or a new visit, though she took it back. The scripts in site/test open the built site in Chromium. They check that undoing by button, key or menu only gives a field a text that it had, that links work from any folder, that fallbacks are painted with stripes and dashes, that each kind of key has its own color, that a sample keeps its placeholder's tint, that selected text has a contrast of 4.5 to 1 in light and dark mode, and that the caret lands on the drawn text however lines wrap. They don't judge whether an eye can tell the colors apart.

## Rules that the brief doesn't give

- **Only whole numbers from 0 up are tried,** so `=1.5` and `=-1` are reported as unreachable, though an app that passed 1.5 would reach the first.
- **A category isn't missing if exact branches take all of its numbers,** as `=2` does for two.
- **A count below zero is a thing to fix,** whether or not the wording shows it. That's a number that reaches a choice, is less than its offset, and has no exact branch there. Each such choice has one finding, which names those numbers and leads to the first one's row. Like other findings, it says where the choice is by the keys around it, as in `Below zero: 0 in =7 › n`. The numbers still take the branches that ICU gives them.
- **If some Arabic sentence chooses on a count, each other that shows it must too,** with a format or without, and whatever the English does. A plural or a selectordinal anywhere in the sentence will do. Each count has one finding, as in `No plural on n in 1 of 7 sentences`. A sentence with a gap is never flagged, though its choices count. The page can't tell a label from a phrase, so `الملفات: {n}` in such a branch is flagged too, though it's right for every number.
- **A count may be left out of a sentence that just one number reaches,** as in رسالتان. That's a note, and not a thing to fix, for `=250` as for two.
- **Placeholders are compared by whole sentence,** and not by branch, since Arabic may rightly move a name. So nothing is flagged in `{who}: {g, select, female {{who}} other {x}}`. A placeholder that under a quarter of the sentences have is reported where it appears, since it's probably misspelled.
- **A select that has a masculine word is expected to have its feminine.** There are six pairs: `male` and `female`, `Male` and `Female`, `MALE` and `FEMALE`, and the same three spellings of `masculine` and `feminine`. Values match keys exactly, so `Female` isn't the partner of `male`. A select that has only the feminine and `other` is complete, since the masculine serves as other. No guess is made about any other word, so `m` or `femal` beside `other` gets no finding.
- **It follows ICU where libraries differ.** A `#` in a select inside a plural is printed as it is, and is flagged. Of two equal keys, the first wins. Tags such as `<b>` are plain text, so a lost `</b>` isn't flagged, though each is drawn whole, muted and in reading order. A message with no `other` is flagged, but still drawn.
- **It's stricter than ICU about spelling.** It refuses, and points at, a stray `}`, a keyword with capitals, a name with anything but letters, digits and `_`, numbers such as `=+1` and `=1e3`, and the old `choice` format. But it checks only the braces and quotes of a format's style, so it passes a misspelled `::percent`, which ICU refuses.
- **It refuses a plural whose `other` shows its own count as a percent,** and points at the placeholder, since ICU can then pick the category from the multiplied number. That's the style `percent`, in any case, or a pattern with an unquoted `%` or `‰`. A percent in another branch, in a nested choice or in a selectordinal is drawn. So is any style that begins with `::`. The page doesn't read those and goes by the count, so if one scales the number, ICU may pick a different branch.
- **One message outlasts the browser:** the last that was written. A change to an example or a link's message counts, even Tidy. Undo reaches the earlier ones until the tab is reloaded or closed.
- **Undo goes back 100 steps,** and each brings back the pair as it stood just before. Every paste is a step of its own, even one that changes nothing, and so is deleting a selection that's the whole text. So are Add, Tidy, an example and a link. The typing in between is one step, until it moves to the other editor, replaces the whole text or erases more than a letter at once.
- **Ctrl+Z is the Undo button, and Ctrl+Shift+Z or Ctrl+Y is Redo,** on an Arabic keyboard too, and ⌘ serves for Ctrl with Z. The browser's menu takes the same steps, when the browser offers them. In a field of Try it they change neither source, and only take back the typing in Try it. A number goes back no further than what it was when she began to type there.
- **It refuses, and says why,** a variable that's both counted and selected on, an offset over 1,000, an exact number of over 12 digits, choices nested over 30 deep, and a tree of over 5,000 branches or 100 choices to a sentence.

### With English

While the English is blank or refused, the Arabic is reviewed alone.

- **The English has its own categories,** after the offset. In a plural, 1 and -1 are one. In a selectordinal, last digits 1, 2 and 3 are one, two and few, except for the endings 11, 12 and 13. Its own forms get no findings.
- **It's refused for whatever the Arabic would be,** which includes the size of the tree that it would make alone. It's also refused if a choice has no `other`, if one message counts a variable that the other selects on, or if the Arabic's tree would pass its limits or hold over 5,000 English sentences. That's one thing to fix.
- **A row has an English sentence for each set of English branches that its values reach,** with its own example first. Values that fall back to `other` share its sentence. The English always has Western digits.
- **A word that the English lists counts as listed in the Arabic,** so an English `male` asks for `female` too. If the Arabic lists it nowhere for that variable, its fallback is a thing to fix, unless it's the masculine of a pair.
- **A placeholder is lost** from an Arabic sentence that lacks it, if any of that row's English sentences shows it. A count may still be left out where just one number reaches the row. A sentence with a gap, for want of an `other`, still isn't compared.
- **A count differs** if both sentences show it, and the Arabic shows a number for it that the English doesn't. One with a format, such as `{n, spellout}`, is taken to show the count with no offset.
- **A name that's nowhere in the English** is a thing to fix if the Arabic shows it or chooses on it, and gets no other placeholder finding, apart from a dropped plural. So is a variable that only the English chooses on. Wording that nothing reaches shows nothing and chooses on nothing, though a name there is still in the English.
- **Any other absence is a note,** if other Arabic sentences show the placeholder. These findings replace "vanishes from" and "is only in".
- **"Same as other" names any word that the English lists for that variable,** unless it's the masculine of a pair. That's always a note, even for a select's word that's spelled `two` or `few`.

### With sample text

- **A sample never changes a finding, a row's tags or either source,** and clearing the samples brings back just the sentences that were there before.
- **There's one field for each name that some sentence draws in braces,** unless it's a variable. They're in the order that those braces are written, the Arabic's first. Wording that nothing reaches gets no field and shows no sample, and English that's refused gets no field.
- **A name that either message counts or selects on has no field, and shows no sample,** since that would stand in rows that it doesn't select. It keeps its number, or its braces as `{n, spellout}` and a select's `{g}` do. A sample that was typed earlier comes back once neither message chooses on the name. English that's refused chooses on nothing.
- **A sample is shown just as typed,** spaces and digits included, in its own direction and with the placeholder's tint. It's never read as syntax or as a tag, though it fills a placeholder inside a tag. One that has only spaces or invisible marks is blank, and leaves the braces.
- **Samples stay with their names until a reload,** whatever the message. They aren't saved, linked or undone.

## The code

site/src/rules has plain functions with no page in them. A message goes through `parser`, `unfolding`, `findings` and `outline`, and every branch is picked by `Rule.route` in `choosing`. Its English goes through `comparison`, `pairing` and `differences`. site/src/session.stet has the values that are being tried, and site/src/views draws it all. Sample text has its rules in `sample_texts`, and is kept in site/src/views/sampling.stet.

The proved rules about a whole message are at the end of site/src/rules/review.stet, and those about losses at the end of differences.stet. Beside them, drafts.tests generates messages, and plain.tests and plain_tree.tests are their model.

The page uses Stet's look, tree view, code field, menu, tooltips, toasts, icons, undo history and names for shortcuts. It leaves out these parts:

- **extra/panes,** since panes fill their parent, and this page scrolls as a whole and becomes one column on a phone.
- **widgets/list_keys,** since it moves along one axis, and the strip's arrows move along two.
- **The shortcuts' listener,** since it leaves Ctrl+Z to a text field, and the editors need it.
- **widgets/tabs,** since the number fields already say which count the strip shows.
- **The code field's own rows,** since they don't wrap. Restyled to wrap, they drift from the caret in a long message, where only some are drawn. The field still does the editing, over the rows in site/src/views/field.stet.
- **The tree view's own selection,** since it scrolls to the selected row, which would take the strip out of sight at each click.
