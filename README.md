# Plural Message Explorer

This page is for reviewing Arabic translations that are written in ICU MessageFormat. Arabic has six plural forms, and they're hard to check inside nested braces. You paste one message, and the page unfolds its plural and gender branches into a tree of whole sentences. It shows which numbers reach each sentence, and lists what needs fixing. If you paste the English too, it compares the two. It runs in your browser, and the message is sent nowhere.

## Running it

You need Stet, and Node 22.15 or later. Stet's pages are experimental, and this one has only been tried in Chromium.

    stet run --watch    # serves it at http://127.0.0.1:8080
    stet test           # the page tests need Chromium, and --scripts needs Python 3 too
    stet prove          # proves the claims
    stet release        # writes the site to site/dist

## Reviewing one message

The page opens on an example, and the Examples menu has more. Select all the text under Message, and paste this over it.

```
{count, plural,
  =0 {لم يرسل {name} أي ملف}
  zero {لا ملفات}
  one {أرسل {name} ملفًا واحدًا}
  two {أرسل {name} ملفين}
  many {أرسل # ملفًا}
  other {أرسل {name} # ملف}
}
```

**1. Read the tree.** It says "6 sentences". Each row has its branch, the numbers that reach it, and its sentence for the first of them.

| Branch | Numbers | Tag | Sentence |
|-|-|-|-|
| =0 | 0 | | لم يرسل {name} أي ملف |
| zero | unreachable | | لا ملفات |
| one | 1 | | أرسل {name} ملفًا واحدًا |
| two | 2 | | أرسل {name} ملفين |
| few → other | 3–10, 103–110, … | | أرسل {name} 3 ملف |
| many | 11–99, 111–199, … | no {name} | أرسل 11 ملفًا |
| other | 100–102, 200–202, … | | أرسل {name} 100 ملف |

**2. Read the findings.** They're under the editors, and say "3 things to fix". The fourth is only a note, since Arabic often spells out a small number. Each has buttons that lead to its rows.

- Missing few in count
- Unreachable: zero
- {name} vanishes from 1 of 6 sentences
- {count} isn't shown in 3 of 6 sentences

**3. Try some numbers.** Try it starts at 103, and explains: "103 ends in 03, so it's few. There's no few branch, so it falls back to other." Click 111 in the strip, and the sentence becomes أرسل 111 ملفًا. The editor marks the wording that was used. To read the sentences with a real name, type it in the sample field for name.

**4. Mend the message.** Click Add few, which starts that branch as a copy of `other`. The page lists "Same as other: few in count" until you reword it, so change its ملف to ملفات. Then delete the `zero` branch, and put `{name}` back in `many`. The page now says "Nothing to fix".

**5. Compare it with the English.** Paste this under English.

```
{name} sent {count, plural, one {# file} other {# files}} to {folder}
```

Each row now has its English under it. There's "1 thing to fix", which the Arabic alone couldn't show: "{folder} is lost from 6 of 6 sentences".

**6. Send it on.** Copy findings gives a list for the translator. Copy link gives an address that holds the message and its English after its `#`.

## What's proved and what's only tested

The proofs cover what the page works out from a message, once it has read and accepted it. "Any values" means any whole number from 0 up for each count, and any word for each select. The page tries "anything else" for the words that neither message lists, and it's proved that they all get the same branch as that. The proofs don't cover fractions or negative numbers, and don't rule out a crash or a hang.

| What's proved | What's only tested about it |
|-|-|
| **Every whole number gets the right category** once the offset is taken off, in plurals and ordinals, in Arabic and English. So few is every number that ends in 03 to 10, and many 11 to 99, in every hundred. | |
| **An exact-number branch always beats a category,** whatever the order of the branches. | |
| **Each example really selects its branch.** So does every number that's listed for it, even inside a range. Each sentence is made from its own example, and each number in the strip has just the branches that it takes. | A list such as "3–10, 103–110, …" is printed rightly, starts at the first number, skips none, and trails off only if it's endless. |
| **Any values have their sentence in the tree.** Each branch on the way has a row, unless it repeats an earlier key of the same variable. A fallback always has a row. | No two branches share a row, the rows are rightly ordered and nested, and unreachable wording has its rows. |
| **Falling back to other is always visible.** Whenever a count or a listed word has no branch of its own, a finding names the missing key. For a count, that's a thing to fix, and the strip's caption names the fallback, as in `few → other`. A choice with no `other` is an error. | A finding names no form that isn't missing. |
| **A missing feminine is a thing to fix.** Wherever a masculine word is listed, its feminine is tried too, and is named if it reaches a select that has no branch for it. | The gender words are spelled rightly. |
| **A word that only the English lists is a thing to fix** if it reaches an Arabic select, unless it's a masculine word. | A masculine word is only a note. |
| **No dropped plural is missed.** If any values meet a choice on a count, and others show that count and meet none, a thing to fix names the count and marks their sentence, unless that has a gap. This holds with the English or without. | It marks no other sentence, a count has just one such finding, and the numbers in its title are right. |
| **Every number that counts below zero is named** by a thing to fix, and no other number is. | Its title prints those numbers, and a choice has just one such finding. |
| **Wording is called unreachable just when nothing reaches it.** Each such branch has a finding, which is a thing to fix unless the branch is an `other`. Every other branch has an example, unless it's inside one that nothing reaches. | |
| **Each Arabic sentence has just the English that its values get.** | None is there twice, their order and labels are right, and each uses its first values. |
| **The English never changes which Arabic wording any values get.** | |
| **A placeholder is called lost just when some values show it in the English and not in the Arabic.** The exceptions are a sentence with a gap, and a count in a sentence for a single number. | The page knows which sentences are for a single number, and each loss becomes a finding. |
| **"Same as other" is never a thing to fix for a select.** | The right branches count as copies. |
| **A name that's counted or selected on gets no sample field and no sample,** whatever was typed. That goes for the Arabic and for the English that's compared with it. | Each sentence asks for its samples with the present message, and the right other names get fields. |
| **A sample is just what was typed for its name.** An empty field gives none, and typing for one name changes no other's. | The sentences use the sample, and are as they were once it's cleared or blank. |

Three things are only tested, for all of those rules. The first is reading the message, which includes which branch is inside which, and whether to refuse it. The second is showing the answer: the words and numbers that go into a sentence, the row that it's put on, the marks and tags, the explanations, and all drawing. The third is where a click leads.

Everything else is only tested too. That includes the other placeholder findings, markup tags, the number field, Tidy, Add, Undo, links and what's kept.

- **Generated messages are compared with a plain model,** which shares no logic with the page and tries each number below 620. They have up to two counts and two selects, with ordinals, offsets, odd keys and several placeholders, and some have English. The comparison covers their sentences, rows, numbers, cells, dead branches, missing feminines, counts below zero, dropped plurals, copies, placeholder findings and sample fields.
- **Page tests read back what's shown,** including the example above. They check that a sample changes no finding, tag or source, and measure its direction and fit. They try Undo with random doings in both editors, and keeping with random doings in two tabs.
- **The scripts in site/test open the built site in Chromium.** They check that undoing only gives a field a text that it had, that links work from any folder, that a refused clipboard is reported, and that the caret lands on the drawn text however lines wrap. They also check the stripes and dashes of fallbacks, each key's color, a sample's tint, and that selected text has a contrast of 4.5 to 1 in light and dark mode. They don't judge whether an eye can tell the colors apart.

## Known limits

- A change to an example that you take back can return after a reload or on a new visit. A change to a link's message can return on a new visit.
- An Arabic sentence with no Arabic letters of its own, such as `{first} {last}`, is drawn from left to right.
- A sample or a tag is a box of its own, so `iPhone {model}` or `<b>Google</b> Drive` can be drawn in another order than in an app.
- A link without English that's cut short after its last choice opens with no warning.
- An English count with the style `0.0` or `currency` takes one for 1, where ICU takes other.
- There's no finding for a lost format, a `#` outside every plural, or a copy of other that differs by a space.

## The rules in detail

These add to the proved rules above.

### Reading a message

- **The page follows ICU where libraries differ.** A `#` in a select inside a plural is printed as it is, and is flagged. Of two equal keys, the first wins. Tags such as `<b>` are plain text, so a lost `</b>` isn't flagged, though each is drawn whole, muted and in reading order.
- **A message with no `other` is still drawn.** A sentence has a *gap* where its values find no branch. Such a sentence is never flagged for lacking a placeholder or dropping a plural, though its choices count for the others.
- **It's stricter than ICU about spelling.** It refuses, and points at, a stray `}`, a keyword with capitals, a name with anything but letters, digits and `_`, numbers such as `=+1` and `=1e3`, and the old `choice` format. But it checks only the braces and quotes of a format's style, so it passes a misspelled `::percent`, which ICU refuses.
- **It refuses a plural whose `other` shows its own count as a percent,** and points at the placeholder, since ICU can then pick the category from the multiplied number. That's the style `percent`, in any case, or a pattern with an unquoted `%` or `‰`. A percent in another branch, in a nested choice or in a selectordinal is drawn. So is any style that begins with `::`. The page doesn't read those and goes by the count, so if one scales the number, ICU may pick a different branch.
- **It also refuses, and says why,** a variable that's both counted and selected on, an offset over 1,000, an exact number of over 12 digits, choices nested over 30 deep, and a tree of over 5,000 branches or 100 choices to a sentence.

### Branches

- **Only whole numbers from 0 up are tried,** so `=1.5` and `=-1` are reported as unreachable, though an app that passed 1.5 would reach the first.
- **A category isn't missing if exact branches take all of its numbers,** as `=2` does for two.
- **A number counts below zero** if it reaches a choice, is less than its offset, and has no exact branch there, whether or not the wording shows it. It still takes the branch that ICU gives it. The finding leads to the first such number's row. Like others, it says where the choice is by the keys around it, as in `Below zero: 0 in =7 › n`.
- **A plural is dropped** from an Arabic sentence that shows a count, with a format or without, and doesn't choose on it as another does. A plural or a selectordinal anywhere in the sentence will do. The finding reads like `No plural on n in 1 of 7 sentences`. The page can't tell a label from a phrase, so `الملفات: {n}` is flagged too, though it's right for every number.
- **The gender words** are `male` and `female`, `Male` and `Female`, `MALE` and `FEMALE`, and the same three spellings of `masculine` and `feminine`. Values match keys exactly, so `Female` isn't the feminine of `male`. A select that has only the feminine and `other` is complete, since the masculine serves as other. No guess is made about any other word, so `m` or `femal` beside `other` gets no finding.
- **"Same as other" names a branch that's worded just as its `other` is,** if its key is a category, a feminine, or a word that the English lists for that variable and that isn't a masculine. It's a thing to fix if it names a plural's two or few, and otherwise a note. Add starts each missing form as such a copy.

### Placeholders

- **Placeholders are compared by whole sentence,** and not by branch, since Arabic may rightly move a name. So nothing is flagged in `{who}: {g, select, female {{who}} other {x}}`.
- **A count may be left out of a sentence that just one number reaches,** as in رسالتان. That's only a note, for `=250` as for two, and with the English or without.
- **Without English, the sentences are compared with each other.** A placeholder "vanishes from" those that lack it. But one that under a quarter of them have is reported where it appears, since it's probably misspelled.
- **With English, each sentence is compared with its own English instead.** A placeholder is lost if any of the row's English sentences shows it and the Arabic doesn't. Any other absence is a note, if other Arabic sentences show it.
- **A count differs** if both sentences show it, and the Arabic shows a number for it that the English doesn't. One with a format, such as `{n, spellout}`, is taken to show the count with no offset.
- **A name that's nowhere in the English** is a thing to fix if the Arabic shows it or chooses on it, and gets no other placeholder finding, apart from a dropped plural. A variable that only the English chooses on is a thing to fix too.
- **Wording that nothing reaches** shows nothing and chooses on nothing, though a name there is still in the English.

### The English

- **It has its own categories,** after the offset. In a plural, 1 and -1 are one. In a selectordinal, last digits 1, 2 and 3 are one, two and few, except for the endings 11, 12 and 13. Its own forms get no findings, and it always has Western digits.
- **It's refused for whatever the Arabic would be,** which includes the size of the tree that it would make alone. It's also refused if a choice has no `other`, if one message counts a variable that the other selects on, or if the Arabic's tree would pass its limits or hold over 5,000 English sentences. That's one thing to fix. While the English is blank or refused, the Arabic is reviewed alone, and the English has no effect on samples or their fields.
- **A word that it lists counts as listed in the Arabic,** so an English `male` asks for `female` too.
- **A row has an English sentence for each set of English branches that its values reach,** with its own example first. Values that fall back to `other` share its sentence. A click tries one. Of five or more, all but three fold away, except the one that's being tried.
- **Orders, Guests and Book basket** are the examples that come with English.

### Trying values and samples

- **A number field** takes up to 15 digits, from 0 to 9 or ٠ to ٩ in any mix, and the up and down arrow keys step it. With two counts, the strip follows the field that you used last. Each editor marks the wording that the values use.
- **There's one sample field for each name that some sentence draws in braces.** They're in the order that those braces are written, the Arabic's first. Wording that nothing reaches gets no field and shows no sample.
- **A name that's counted or selected on keeps its number or its braces,** as `{n, spellout}` and a select's `{g}` do, since a sample would stand in rows that it doesn't select. One that was typed earlier comes back once neither message chooses on the name.
- **A sample stands in for the braces in every sentence,** Arabic and English, and changes nothing else. It's shown just as typed, spaces and digits included, in its own direction and with the placeholder's tint. It's never read as syntax or as a tag, though it fills a placeholder inside a tag. One that has only spaces or invisible marks is blank, and leaves the braces.
- **Samples stay with their names until a reload,** whatever the message. They aren't saved, linked or undone.

### Editing, Undo and what's kept

- **Tidy puts each branch on a line of its own.** Tidy and Add change only the Arabic. Long lines wrap on the screen, which doesn't change the text.
- **The English is kept, linked and undone together with its Arabic.**
- **A reload keeps each tab's own message, and a new visit starts with the last that you wrote in this browser.** Looking at an example doesn't replace your message, and a link replaces it only in that tab. Once you change an example or a link's message, even by Tidy, you've written it.
- **Undo goes back 100 steps,** until the tab is reloaded or closed, and each brings back both editors as they stood just before. Every paste is a step of its own, even one that changes nothing, and so is deleting a selection that's the whole text. So are Add, Tidy, an example and a link. The typing in between is one step, until it moves to the other editor, replaces the whole text or erases more than a letter at once.
- **Ctrl+Z is the Undo button, and Ctrl+Shift+Z or Ctrl+Y is Redo,** on an Arabic keyboard too, and ⌘ serves for Ctrl with Z. The browser's menu takes the same steps, when the browser offers them. In a field of Try it they change neither editor, and only take back the typing in Try it. A number goes back no further than what it was when you began to type there.

## The code

The program is in site/src, and the tests are beside the code that they test.

| Where | What's there |
|-|-|
| rules/ | These are plain functions with no page in them. A message goes through `parser`, `unfolding`, `findings` and `outline`, and every branch is picked by `Rule.route` in `choosing`. Its English goes through `comparison` and `pairing`. |
| rules/findings.stet | It gathers what `coverage`, `copies`, `placeholders`, `dropped_plurals` and `differences` find. The findings' words are in finding_words.stet, and what the claims ask of them is in finding_specs.stet. |
| editing.stet | It holds the text of both editors, and every change goes through it. undoing.stet says what a step of Undo is, and keeping.stet says what's saved. |
| session.stet | It has the review of that text, and the values that are being tried. |
| views/ | These draw it all. undo_controls.stet has Undo's buttons, keys and menu. sampling.stet holds the samples, whose rules are in `sample_texts`. |

The code gives each of these words one meaning.

- The *sources* are the texts of the two editors.
- A *representative* is a value that's tried in place of all those that go the same way.
- A *sample* is text that the reviewer types for a placeholder.
- A *pairing* is an Arabic sentence with one of its English sentences.
- A *discrepancy* is a name that some sentences show or choose on unlike the others, or unlike their English.

The proved rules about a whole message are at the end of rules/review.stet, and those about losses at the end of differences.stet. Beside them, drafts.tests generates messages, and plain.tests and plain_tree.tests are their model. The model and the spec functions stay apart from the code that they check, however alike they look.

The tests share the messages in rules/fixtures.tests, the helpers in rules/helpers.tests, and the steps in a tab in browsing.tests. The scripts share site/test/support/chromium.py.

The page uses Stet's look, tree view, code field, menu, tooltips, toasts, icons, undo history and names for shortcuts. It leaves out these parts:

- **extra/panes,** since panes fill their parent, and this page scrolls as a whole and becomes one column on a phone.
- **widgets/list_keys,** since it moves along one axis, and the strip's arrows move along two.
- **The shortcuts' listener,** since it leaves Ctrl+Z to a text field, and the editors need it.
- **widgets/tabs,** since the number fields already say which count the strip shows.
- **The code field's own rows,** since they don't wrap. Restyled to wrap, they drift from the caret in a long message, where only some are drawn. The field still does the editing, over the rows in views/field.stet.
- **The tree view's own selection,** since it scrolls to the selected row, which would take the strip out of sight at each click.
