# Reviews

## 2027-01-09, at 20a5353

Three bugs, all in Undo and in what's kept. I found no wrong branch, sentence or finding.

### What I tried

I drove the built site in Chromium.

- **The proved rules:** 448 generated messages, about half with English, against a formatter of my own that tries each number below 820. They had one count and one select, nested and side by side, with offsets, ordinals and repeated or large exact keys. The sentences, their English, the strip, missing forms and lost placeholders all agreed, as did the number of dead branches and of choices below zero. Tidy and Add changed no sentence. I didn't run ICU itself.
- **Odd text:** quotes, CRLF, Arabic and numeric names, `__proto__`, tags, `%` and `#` in links, links cut short, and unusual spaces, digits and direction marks in the sample and number fields.
- **Size:** pasting 4,905 sentences took 2.2 s, and a keystroke then took 1.6 s. A finding led to its row in a folded branch, and in a tree of 606 sentences.
- **Replacing work and getting it back,** by Undo, a reload and a new visit.

### Bugs

Each starts from a first visit. "Paste over" means select all and paste.

**1. Undo can't bring back an English that was pasted and then cleared.**

- Input: paste `{n, plural, one {ملف} other {# ملف}}` over the message. Paste `{n, plural, one {# file} other {# files}}` as its English. Select all of the English and delete it. Click Undo.
- Right answer: the English comes back beside its Arabic. README.md says "Undo brings back a message that was replaced, pasted over or cleared. All of these keep the English with its Arabic."
- What it did: Undo replaced her Arabic with Shared photos. Redo brought back the Arabic alone, and no step had the English. The browser's Ctrl+Z does bring it back, if she tries that first.
- The Arabic is lost in the same way. Paste `رسالة أولى`, then `نص آخر` over it, then `رسالة أولى` over that: Undo goes straight to Shared photos, and no step has `نص آخر`. Or clear the message, reload, paste one and clear it: Undo is disabled.

**2. Undo skips a message when a corrected version is pasted over it.**

- Input: paste `{n, plural, one {ملف} other {# ملف}}` over the message. Paste the translator's correction, `{n, plural, one {ملف} few {# ملفات} other {# ملف}}`, over that. Click Undo.
- Right answer: the first version, by the same sentence of README.md.
- What it did: it showed Shared photos, and no step of Undo or Redo had the first version. Ctrl+Z brings it back here too. A version that differs by one letter is skipped as well, though pasting the shorter version over the longer is undone rightly.
- A message that was just pasted is also out of Undo's reach once it's cleared by pressing Backspace for each letter.

**3. A change that she took back returns after a reload or on a new visit.**

- Input: type `}` at the end of Shared photos, delete it with Backspace, and reload.
- Right answer: Shared photos, as she left it. README.md says "A reload keeps each tab's own message, and a new visit starts with the last that you wrote".
- What it did: the `}` was back, with "This message can't be read yet", and it was there on a new visit too. Likewise, after Add few, Undo and a reload, the added branch is back.
- With a link's message, the reload is right, but a new visit has the `}` that she deleted.

### For the owner to decide

Most of these are deliberate, or are gaps that README.md names. Each could mislead a reviewer.

- **Should a lost tag be flagged?** `<b>{name} وصل`, with the English `<b>{name}</b> arrived`, has "Nothing to fix".
- **Should a lost or broken format be?** `السعر {price}`, with the English `Price {price, number, ::currency/JOD}`, has "Nothing to fix", and both are drawn as `{price}`. So has `{p, number, ::peercent}`, which ICU refuses, and a plural whose `other` has `{n, number, ::percent scale/100}`, where ICU may pick another branch.
- **Should a misspelled gender be?** Without English, `{g, select, femal {أرسلت} other {أرسل}}` has "Nothing to fix", though a woman gets the masculine.
- **Should `=1.5` be a thing to fix?** `=1.5 {ساعة ونصف}` is called unreachable, so she may delete wording that an app uses.
- **Should a sample read as it will in the app?** Each is a box of its own. So `اشترِ iPhone {model} الآن` with `15` has the 15 on the left of iPhone, where plain text has "iPhone 15". `ل{to}` with `محمد` leaves the ل unjoined.
- **Should a link without English notice that it was cut short?** One that's cut after its last choice opens as a shorter message, with no warning, and can have "Nothing to fix". A pair's link does warn.
- **Are 100 steps of Undo enough?** After 102 pastes her first message was out of reach. README.md names no limit, and says that Undo reaches the earlier ones until the tab is reloaded or closed.
- **Should a long variable name wrap?** A select on `notification_recipient_gender` makes the page scroll sideways at a width of 390.

## 2027-01-09, second review, at e7d061b

Three more bugs, in the editor and in how a sentence is drawn. The code is the same as in the review above, so its three still stand.

### What I tried

I drove the built site in Chromium, with real keys, clicks and the clipboard.

- **ICU itself:** 454 generated messages with up to two counts and two selects, over half with English, against ICU4C 72. They had offsets, ordinals, quotes and direction marks. About 12,000 sentences from rows and from Try it all agreed, before and after Add and Tidy, and each click marked its own row.
- **Damaged messages:** 1,809 copies of the examples with characters added or removed, in either editor. None crashed the page, and it passed no Arabic that ICU refuses.
- **The keyboard,** in the editors, the number field and the tree, and a double click on Add.
- **Size:** scrolling reached all 777 rows of a tree with English, at widths of 1280 and 390. A plural with 365 exact keys, or a select with 250 words, took under a second.
- **The browser:** dark mode, a short window, and storage that's blocked or full, which the page warns of.

### Bugs

Each starts from a first visit.

**1. Ctrl+Z after Add, Tidy or an example joins an old message onto the present one, and saves that.**

- Input: select all of the message and paste `{n, plural, one {ملف} other {# ملف}}`. Click "Add zero, two, few and many". Press Ctrl+Z.
- Right answer: her message as it was before Add, or else no change. Undoing should never make a text that she didn't have.
- What it did: the added branches stayed, and all of Shared photos was joined on after them. Try it read "103 ملفشاركت {name} 103 صورةٍ", and the tree had 72 sentences. A reload kept that. Tidy does the same, and another Ctrl+Z doesn't mend it, though the Undo button does until a reload.
- It can lose her work. Paste that message, pick Trial period from Examples, press Ctrl+Z to go back, and reload. The editor has Trial period joined to Shared photos, Undo is disabled, and her message is no longer stored. Without the Ctrl+Z, the reload brings hers back.

**2. An Arabic sentence of just placeholders and commas or spaces is drawn backward.**

- Input: `{g, select, female {السيدة {first} {last}} other {{first} {last}}}`, with the samples ليلى for first and حداد for last.
- Right answer: from the right, the row of other reads "ليلى حداد", as that text does in any app. The ticket's point is to read it "as a user will".
- What it did: the row of female read "السيدة ليلى حداد", but the row of other ran from left to right, and so read "حداد ليلى". She would report a right translation as having its names swapped.
- `{city}، {country}` also has the city on the left, with Arabic samples or with none, in Try it and in the tree.

**3. Selected text in the editor can't be read in light mode.**

- Input: click in the message and press Ctrl+A.
- Right answer: the text stays legible, as it does in dark mode. She selects wording to reword each branch that Add copies.
- What it did: the selected letters turned white on pale green, and all but vanished.

### For the owner to decide

- **Should a plural that's dropped from one gender be flagged?** Take `{g, select, female {لديها {n} ملف} other {{n, plural, …}}}`, with all six forms in the plural. Every woman gets the one form, as in "لديها 3 ملف", but the page says "Nothing to fix" and "No plural form is missing". It says so even when the English has a plural under both genders. Of these questions, this is the likeliest to let a bad translation through.
- **Should a `#` just outside its plural be?** Without English, `لديك # {n, plural, …}`, with six forms and no `#` in them, has "Nothing to fix", though users see the `#`. One in a select inside a plural is flagged.
- **Should a stray space hide a copy?** `few {# ملف }` beside `other {# ملف}` gets no "Same as other". Without the space, it's a thing to fix.
- **Should a finding's place name the choice beside it?** Take `{g, select, female {شاركت {name}} other {شارك}} {n, plural, =0 {ما لدى {name}} other {# ملف}}`, with the English `{name} shared {n}`. The loss of `{name}` is placed at "n: one", "n: two" and so on, with no word of g, though only its other loses it. The rows' tags are right, but a translator who's sent the findings has just those places.
- **Should a tag reorder Latin words?** `افتح <b>Google</b> Drive الآن` is drawn with Drive on the left of Google, where the app shows "Google Drive".
- **Should an English count with decimals be followed?** For 1, the page gives `{n, plural, one {a star} other {{n, number, 0.0} stars}}` as "a star", and ICU gives "1.0 stars". The style `currency` differs in the same way. README.md warns only of percents and `::` styles.
