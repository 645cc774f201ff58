# Reviews

## 2027-01-09, at 20a5353

Three bugs, all in Undo and in what's kept. I found no wrong branch, sentence or finding.

### What I tried

I drove the built site in Chromium.

- **The proved rules:** 448 generated messages, about half with English, against a formatter of my own that tries each number below 820. They had one count and one select, nested and side by side, with offsets, ordinals and repeated or large exact keys. The sentences, their English, the strip, missing forms and lost placeholders all agreed, as did the number of dead branches and of choices below zero. Tidy and Add changed no sentence. I didn't run ICU itself.
- **Odd text:** quotes, CRLF, Arabic and numeric names, `__proto__`, tags, `%` and `#` in links, links cut short, and unusual spaces, digits and direction marks in the sample and number fields.
- **Size:** pasting 4,905 sentences took 2.2 s, and a keystroke then took 1.6 s. A finding led to its row in a folded branch, and in a tree of 606 sentences.
- **Replacing work and getting it back,** by Undo, a reload and a new visit.

### Bugs

Each starts from a first visit. "Paste over" means select all and paste.

**1. Undo can't bring back an English that was pasted and then cleared.**

- Input: paste `{n, plural, one {ملف} other {# ملف}}` over the message. Paste `{n, plural, one {# file} other {# files}}` as its English. Select all of the English and delete it. Click Undo.
- Right answer: the English comes back beside its Arabic. README.md says "Undo brings back a message that was replaced, pasted over or cleared. All of these keep the English with its Arabic."
- What it did: Undo replaced her Arabic with Shared photos. Redo brought back the Arabic alone, and no step had the English. The browser's Ctrl+Z does bring it back, if she tries that first.
- The Arabic is lost in the same way. Paste `رسالة أولى`, then `نص آخر` over it, then `رسالة أولى` over that: Undo goes straight to Shared photos, and no step has `نص آخر`. Or clear the message, reload, paste one and clear it: Undo is disabled.

**2. Undo skips a message when a corrected version is pasted over it.**

- Input: paste `{n, plural, one {ملف} other {# ملف}}` over the message. Paste the translator's correction, `{n, plural, one {ملف} few {# ملفات} other {# ملف}}`, over that. Click Undo.
- Right answer: the first version, by the same sentence of README.md.
- What it did: it showed Shared photos, and no step of Undo or Redo had the first version. Ctrl+Z brings it back here too. A version that differs by one letter is skipped as well, though pasting the shorter version over the longer is undone rightly.
- A message that was just pasted is also out of Undo's reach once it's cleared by pressing Backspace for each letter.

**3. A change that she took back returns after a reload or on a new visit.**

- Input: type `}` at the end of Shared photos, delete it with Backspace, and reload.
- Right answer: Shared photos, as she left it. README.md says "A reload keeps each tab's own message, and a new visit starts with the last that you wrote".
- What it did: the `}` was back, with "This message can't be read yet", and it was there on a new visit too. Likewise, after Add few, Undo and a reload, the added branch is back.
- With a link's message, the reload is right, but a new visit has the `}` that she deleted.

### For the owner to decide

Most of these are deliberate, or are gaps that README.md names. Each could mislead a reviewer.

- **Should a lost tag be flagged?** `<b>{name} وصل`, with the English `<b>{name}</b> arrived`, has "Nothing to fix".
- **Should a lost or broken format be?** `السعر {price}`, with the English `Price {price, number, ::currency/JOD}`, has "Nothing to fix", and both are drawn as `{price}`. So has `{p, number, ::peercent}`, which ICU refuses, and a plural whose `other` has `{n, number, ::percent scale/100}`, where ICU may pick another branch.
- **Should a misspelled gender be?** Without English, `{g, select, femal {أرسلت} other {أرسل}}` has "Nothing to fix", though a woman gets the masculine.
- **Should `=1.5` be a thing to fix?** `=1.5 {ساعة ونصف}` is called unreachable, so she may delete wording that an app uses.
- **Should a sample read as it will in the app?** Each is a box of its own. So `اشترِ iPhone {model} الآن` with `15` has the 15 on the left of iPhone, where plain text has "iPhone 15". `ل{to}` with `محمد` leaves the ل unjoined.
- **Should a link without English notice that it was cut short?** One that's cut after its last choice opens as a shorter message, with no warning, and can have "Nothing to fix". A pair's link does warn.
- **Are 100 steps of Undo enough?** After 102 pastes her first message was out of reach. README.md names no limit, and says that Undo reaches the earlier ones until the tab is reloaded or closed.
- **Should a long variable name wrap?** A select on `notification_recipient_gender` makes the page scroll sideways at a width of 390.
