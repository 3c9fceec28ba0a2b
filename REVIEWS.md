# Reviews

## 2027-01-08, of commit 08c0bc4
Three small bugs. I saw no translation pass for the wrong original, no saved work lost, and nobody reach what isn't theirs.

### What was tried
The built server was tried through its calls and in Chromium, with a few scenes for a bad network.
- **Old screens:** typing under a rewrite that's then undone, followed by a reload or Back; one message in two languages; saving a note over someone's rewrite; and removing a translation, a language or messages that changed while the question was open.
- **Find and replace:** eight presses at once by two people, replies lost for two minutes and then a second press, a restart before the reply, a filter left on from an earlier list, a phone, and 10,003 translations. Each replacement was made once.
- **Files:** 40,000 rows of signs, quotes, control characters and odd spaces came back from a download unchanged. Imports had repeated keys, a byte order mark and a message named `__proto__`.
- **People:** a visitor, a developer with no language, a disabled translator, and a developer who re-invites or withdraws those of equal or higher rank.
- **Size:** up to 40,000 messages in 70 languages, and 50,000 messages on one screen.

### Bugs, worst first
1. **Undoing a rewrite doesn't bring the translations back if the original has a Windows line break.**
   - Input: import `{"Checkout": {"crlf": "Line one\r\nLine two"}}`, and translate it into French. On the message's page, add `!` to the original and save. Then delete the `!` and save.
   - Right answer: the French counts again, since the words were put back (NOTES.md, rule 4).
   - What it did: the French stays outdated, so its screen stays held back. The workbench says "Rewritten since it was translated", and under that "No changes". The original is now `Line one\nLine two`, and importing the same message again is refused, with a wording that looks identical.
2. **Some right-to-left languages are previewed left to right.**
   - Input: add Dari as `prs`, or Egyptian Arabic as `arz`. Translate `Hello {name}, welcome!` as `سلام {name}، خوش آمدید!`, and open its screen.
   - Right answer: right to left, as the same words are for `fa`. A preview is what the language's readers would get.
   - What it did: the preview is laid out left to right, with the `!` before the first word. Dari's field in the workbench is left to right too, and a language's tag can't be changed afterwards.
3. **A developer's page for a very long screen freezes for over a minute.** This takes an unusually large screen, but README.md names this size, and a catalog with no screens of its own comes in that way.
   - Input: import 50,000 short messages on one screen, and open that screen's page as a developer.
   - Right answer: a few seconds, and a page that stays usable while others work. The server answered in 0.8 s.
   - What it did: it took 67 s to open. One translation that was saved from elsewhere then froze it for 19 s, and the first letter in "Find a message to add" for 12 s. With 10,000 messages, it took 11 s to open.

### For the owner to decide
Each of these was seen. NOTES.md gives all but the last three as rules.
- **Find and replace can break a plural or a `%s`, and calls it ready.** Replacing `er` with `ez` saved `{n, plural, one {# message} othez {# messages}}`, which counts as current. One press can do that to rows on pages of the list that nobody opened. By hand, `Envoyé par` is accepted for `Sent by %s`.
- **A replacement skips an outdated translation,** which then counts with the old term if the rewrite is undone. This is the open question in NOTES.md.
- **An upload drops a translator's own opening quote before a sign.** `'+' drukken` is ready as `+' drukken`. The review shows the result, but doesn't warn.
- **Replacing the original can mix languages on a screen.** A message entered while it was Swedish, and one entered after it became English, are previewed together as "Whole in English".
- **A deletion can take work that the person wasn't shown.** A message goes with a translation that was edited after the question, and a removal takes a translation that has just been confirmed.
- **A mistaken tag is hard to undo.** `zh-TW-Hant` is accepted and can't be changed, while the valid `de-1996` is refused.
- **Imports and deletions have a limit of about 2 MB that's written nowhere.** With 10,008 messages of 100 characters, "Select all" and Delete asks its question, and then says only "the request is too large". So does an import of 20,000 messages of 70 characters. Nothing is changed.
- **The overview, which is the first page, is slow on a very large product.** The server took 4 s for 20,000 messages in 40 languages, and 17 s for 40,000 in 70.
- **Following a link in a list of replacements, and then Back, empties the Find field** as well as the list. So the term has to be typed again after mending each skipped translation.

## 2027-01-08, a second look, of commit 05f6310
Two small bugs, which both put a message on the wrong screen. Again I saw no translation pass for the wrong original, no saved work lost, and nobody reach what isn't theirs. The code is as it was for the first review, so its three bugs stand.

### What was tried
The built server was tried through its calls and in Chromium, where the first review hadn't looked.
- **The developers' forms:** naming screens, two developers in one form, moving a message while another is taken off, deleting after a search, and saving only a note on originals with odd spaces and line breaks.
- **The workbench:** typing and leaving during a slow or offline save, "Keep mine", a session that ends, another person signing in on the same browser, and how a rewrite of only spaces is shown.
- **Accounts and mail:** two admins demoting each other at once, links for disabled and withdrawn people, a call from another site, and a mail relay that's down across a restart or refuses one address.
- **The data folder:** a journal that's cut short, has one bit changed or is missing, and a second server on the same folder. Each was refused at the start. A folder behind a link worked.
- **Files:** spreadsheets that are doubled, cut off, in UTF-16, or have tabs or a million empty rows. A pasted import with odd characters came back unchanged in the JSON download.
- **Size:** 30,000 Russian translations went in and out in about a second each way. With 10,000 messages on 500 screens in 20 languages, the slowest page opened in 5 s, and eight open overviews didn't slow a save.
- **Not tried:** a real spreadsheet program, and the Dockerfile and out/backup, since this copy of Stet can't run `stet deploy docker`.

### Bugs, worst first
1. **Typing a screen's name that has a comma or a semicolon puts the message on other screens.**
   - Input: have the screens `Checkout` and `Checkout, step 2`, both whole in French. In "New message", type `Checkout, step 2` under "On these screens", press Enter, and add the message.
   - Right answer: it's on `Checkout, step 2` alone. That's the screen that was named, and the desk allows the name.
   - What it did: it's on `Checkout` too, which now falls back to English for a message that it doesn't have in the product. The only sign is a second chip in the field. Typing the new name `Sign in; code` made two screens, `Sign in` and `code`, and none with that name.
2. **A message that's entered on a screen's page misses that screen if it's renamed meanwhile.**
   - Input: on the page of `Cart`, which is whole in French, press "New message" and fill it in. Have another developer rename the screen to `Basket`. Then press Add.
   - Right answer: the message is on `Basket`, whose page it was entered on, or else the developer is told. They never named a screen, or asked for a new one.
   - What it did: it said "The message has been added", and made a new screen `Cart` with just that message. `Basket` doesn't have it, and is still previewed as "Whole in French".

### For the owner to decide
Each of these was seen.
- **An admin's invitations outlast them.** One admin invited a second address as an admin, and was then disabled. The link still worked, and made an admin. So whoever removes an admin has to look through People for those too.
- **Letters that are typed during a slow save go into the next message.** With replies taking 1.5 s, type `Payer`, press Ctrl+Enter, and type ` maintenant`. `Payer` is saved, and the next message opens with ` maintenant` in its field, unsaved and with no notice.
- **An upload takes a spreadsheet's error as a translation.** `#NAME?` is ready, and counts once it's saved. So is `Bonj` from a file that was cut off in its last cell, if the translation is the last column.
- **Converting a file's line endings rejects its rows of several lines.** After a download's LFs are all made CRLF, `One⏎Two` is "Rewritten", with two wordings that look the same.
- **Half a search makes a screen.** Typing `Car` under "On these screens" offers `Cart`, but pressing Save then makes a screen `Car`, and puts the message on it.
- **Placeholders with more than a name aren't checked,** even in braces. `Salut` is accepted for `Hi {{- name}}` and for `Hi {{ user.name | upcase }}`.
- **Two people with one name look the same when a language's translators are chosen,** even if one is disabled.
- **An invitation that the mail relay refuses still shows as "Invited".** Only the server's log says so.
- **A long message name makes its page scroll sideways on a phone,** and the workbench too. The name was `checkout.payment.card_number.error.invalid_format`, at 390 pixels.
