# Whole Screen

Whole Screen is a translation desk for a team that writes new wording faster than its translators can follow. It picks one complete language for each screen of a product, so that nobody reads a mixture, and it shows which missing translations hold back the most screens.

Developers enter or import messages, name the screens that share them, and give each language another to fall back on. Translators work down a ranked queue in the workbench, which shows where each message appears and what a rewrite has changed. They can also translate in a spreadsheet, or find and replace a term throughout their language. Anyone on the team can preview the screens as a language's readers would get them, and download those as JSON.

A server holds one product, and everyone who has joined can read all of its wording. NOTES.md has the detailed rules.

## Try it
Start the server from this folder. It saves in the folder data/.

    ADMIN_EMAIL=you@example.com ADMIN_PASSWORD=a-long-password stet run

1. Open http://127.0.0.1:8080, and sign in with that address and password.
2. Open People from the account menu, and press "Invite someone". Invite `Ann`, at `ann@example.com`, as a translator. The server prints her link in your terminal, instead of mailing it.
3. Open Languages, press "Add a language", and add `French` with the tag `fr`. Then choose Ann under "Translators", and press "Save".
4. Open Messages, press "Import", and import these two screens, which share the message `back`.

   ```json
   {
     "Cart": {"cart": "Your cart", "back": "Back"},
     "Checkout": {"pay": "Pay", "back": "Back"}
   }
   ```
5. Open Overview. "Back" is ranked first, since it holds back two screens. Under Screens, the French tab shows that both fall back to English.
6. Open Ann's link in a private window, choose a password, and sign in as her. Open Translate, which starts at "Back". Type `Retour` and press "Save and go on", and then do the same with `Votre panier` for "Your cart".
7. Look again. Overview now ranks only "Pay", which would complete a screen. Under Screens, Cart is whole in French. Checkout is still all in English, even its "Back".

To look around a larger product instead, press "Load the sample" while the desk is still empty.

## What's proved, and what's only tested
These two commands check everything below. The tests need Node 22.15 or later, and the scripts need Python 3.

    stet prove --thorough
    stet test --thorough --scripts

### Gaps in every proof
The proofs are about the server's answers and what it saves.
- **Nothing about the page is proved.** It's only tested that the page shows what the server said, and sends what the person read and chose. That includes which original a translator was looking at, and which rows were shown as ready.
- **Finding a text's placeholders and its fixed parts is only tested.** Below, "the right placeholders" means only the right names in braces.
- **The kind of line break is ignored when wordings are compared.** It's proved that converting a text leaves no CR, and doesn't change a text that has none. It's only tested that nothing but line breaks changes, that imports and uploads convert what they read, and that an older release's translations still count.
- **"Accepted" means that the rules allow it.** A request can still be refused for its size. Except for previews, it's only tested that a request doesn't crash.
- **Signing in and the store are Stet's, and are trusted.** It's only tested that a save survives a restart, and that an interrupted one keeps all or nothing.

### Languages
These are proved in src/fallbacks.stet and src/languages.stet.
- A fallback chain never loops, and always ends with the original. The check for a loop objects to a fallback only if it would make one.
- A language gets the fallback and the translators that were chosen.
- Adding, changing or removing a language leaves the others' names and fallbacks alone. Changing or removing one leaves their translators alone too.

It's only tested that a good request gets past the other checks, such as the one for a name that's taken.

### Previews
These are proved in src/previews.stet.
- A preview never mixes languages. It's in the first language along the chain that covers its screen.
- It has all of its screen's messages, in order and under their own names. Each translation in it was saved for today's original.
- The gallery has every screen once.
- Every screen has a preview in every language. This relies on a screen's messages existing, which is checked on every change.

The gallery's order, the names of languages, and what a screen's page says that each language lacks are only tested. So are the workbench's previews, the overview's table of screens, and the JSON download.

### Rankings
These are proved in src/backlog.stet and src/top_eight.stet.
- A language's queue has just the messages that it lacks, once each. Nothing outdated is listed as done.
- Each has the right status, the number of screens that it holds back, and the number that it would complete.
- What holds back the most comes first, and then what completes the most.
- The overview ranks the eight missing or outdated translations that hold back the most screens, or all that hold back any if there are fewer. Each comes once, with the queue's numbers and in its order.

The order of a tie on both numbers is only tested, and so is which get the overview's last places when several hold back as many. The overview's totals are only tested too, as is that everything that's done is listed.

### Saving a translation
These are proved in src/translations.stet.
- A translation is accepted exactly if all of these hold. It's by one of the language's translators, is for today's original, and replaces the translation that they saw. It isn't blank or too long, and has the right placeholders.
- What was typed is saved for that original, with LF for its line breaks, and nothing else changes.
- Removing a translation changes nothing else either.

Stet's forms notice that someone else has saved meanwhile, and pass on what was typed. That's only tested.

### Rewrites, imports and deletions
These are proved in src/messages.stet, src/importing.stet, src/languages.stet and src/state.stet.
- A rewrite saves the new wording, and leaves every translation as it was, so it carries none over.
- Nothing can save a translation for any original but today's.
- An import changes no message or translation that's already there.
- Deleting messages leaves the other messages and their translations alone, and removing a language leaves the other languages' translations alone. A deleted message or language does take its own translations, whoever wrote them.

It's only tested that a deletion is refused if the number of its translations has changed, and that removing a language or deleting a screen keeps the messages. What an import adds, the statuses and counts on the pages for messages, and the workbench's hint are only tested too.

### Spreadsheets
These are proved in src/verdicts.stet, src/sheet_uploads.stet and src/sheet_downloads.stet.
- A review has every row that was read, in order. Each gets the first verdict that fits, in the order that NOTES.md gives.
- A rewritten row comes with today's original, and a conflict comes with the desk's translation.
- An upload is accepted exactly if it's by one of the language's translators, no name comes twice, and every row that's sent is still ready.
- Each row is saved under the uploader's name, for the original in that row. It replaces only the translation in its `saved` column, and nothing else changes.
- A downloaded row that comes back untouched saves nothing, if the desk hasn't changed since.

These are only tested, and no real spreadsheet program has been tried.
- A download has the right rows, in order, with the right things in them. Its cells survive being written and read back, and none begins as a formula does.
- An uploaded file is read or refused as it should be, and its rows get the right numbers.
- Only a language's translators get a review. It has the right counts, links, reasons for invalid rows, and number of screens that would become whole.
- A refused upload keeps none of its rows, and is reviewed afresh.

### Find and replace
These are proved in src/replacing.stet.
- Only the language's translators get a list. The text to find can't be empty, or the same as its replacement.
- The list has just the language's translations that have the text, once each and in order of name. Each comes with how it would read, unless that's over 8,000 bytes.
- One is ready exactly if it's current, the workbench would accept the result, and its fixed parts stay the same.
- A replacement is accepted exactly if its sender could get that list, and each translation that's sent is still ready, with the words and the time that were listed.
- All of them are then changed once, under the sender's name and with the time of the save. Nothing else changes, no fixed part is altered, and no translation comes to count for another original.
- A refused replacement changes nothing.

Matching and replacing the text are done by Stet's library, and are only tested. So are a skipped translation's reason, the number that's said to have changed, and the fresh list after a refusal.

### Who may do what
These are proved in src/state.stet, for every kind of change.
- Only developers and admins change messages, screens, languages and who translates them.
- Only a language's translators write in it, under their own names, though its translations go with a deleted message or language.

It's only tested that visitors see nothing and can't join uninvited, and that translators can't see email addresses. It's also only tested who may invite people, disable them and give roles, and that an invitation is withdrawn when its last sender is disabled or can no longer send it.

### Checked on every change
A change saves nothing if one of these fails. That ordinary use never fails one is only tested.
- A screen's messages exist, and none is on it twice.
- A translation's language and message exist, and nothing refers to a deleted message.
- Only a developer or an admin sets someone else's name.
- An invitation is recorded under the developer or admin who sends it.
- No original or translation is saved with a CR.
- A new message's id is unused.

### How it's tested
The scenes in src/*.tests use the page as several people, with stale screens, races, lost replies and restarts. src/readme.tests follows the example above, and src/invitations.tests compares People and each link with a model.

The scripts in test/ run the built server. The first three compare it with the plain model in test/harness/model.py, and also kill and restart it.
- large_product.py makes changes at random, including uploads and replacements, in a small product and in one of 3,000 messages, 300 screens and 20 languages. Set SEED to try other changes. It also tries 50,000 messages on one screen, and 12,000 screens.
- large_sheet.py downloads, reviews and saves 10,003 rows, in files of 5 MB and of 20 MB.
- large_replacement.py replaces a term in 10,003 translations, of 100 characters and of 1,950.
- large_overview.py reads the overview and the other pages with nothing translated. It tries 20,000 messages in 40 languages, 4,000 in 250, and 5,000 of 2,000 characters in 40.

## Known limits

### People
- **Whoever removes an admin should look through People for roles that they gave.** Any admin can demote or disable another, and that undoes none of those roles. Raising an unaccepted invitation's role doesn't count as sending it, so that link still works and can still make an admin.
- An invitation that the mail relay refuses still shows as "Invited", and only the server's log says otherwise.
- Two people with one name look the same when a language's translators are chosen, even if one is disabled.

### Wording
- **The workbench and uploads check only names in braces,** such as `{name}`. They accept a translation that drops `%s`, `{0:N2}`, `{{- name}}` or `{{ name | upcase }}`, or changes a plural's `other` or `#`. Only find and replace protects those, and it treats other formats, such as `%.2f`, as plain text.
- An upload takes a spreadsheet's error, such as `#NAME?`, as a translation. It also takes a last cell that was cut short, if the translation is the last column.
- A language is laid out right to left if its tag has the script `Adlm`, `Arab`, `Hebr`, `Nkoo`, `Rohg`, `Syrc` or `Thaa`. With no script, it is if it's `acm`, `aeb`, `apc`, `ar`, `arb`, `ars`, `ary`, `arz`, `azb`, `bal`, `ckb`, `dv`, `fa`, `glk`, `he`, `ks`, `lrc`, `mzn`, `nqo`, `pes`, `pnb`, `prs`, `ps`, `rhg`, `sd`, `skr`, `syr`, `ug`, `ur` or `yi`. Any other right-to-left language needs its script in its tag, as in `pa-Arab`.

### The page
- If a screen is renamed while a new message is being entered on its page, the message misses it, and goes on a new screen with the old name.
- Letters that are typed during a slow save end up in the next message's field, unsaved and with no notice.
- Following a link in a list of replacements and then going back empties both fields, so the terms have to be typed again.
- A long message name makes its page and the workbench scroll sideways on a phone.

### Size
- An import or a deletion can send about 2 MB, which is some 10,000 messages of 100 characters for a deletion. A larger one is refused as "too large", and changes nothing.
- A developer's page for a very long screen is slow. It took 11 seconds to open with 10,000 messages, and over a minute with 50,000, and it freezes again when someone saves.
- The overview looks at every message in every language, so it can take seconds with tens of thousands of messages in dozens of languages.

## The code
Start at src/state.stet, which has the data and its rules, and then read src/coverage.stet. The page is in site/, and what both sides use is in share/. No table is private, since the whole team reads every row. AGENTS.md says where the tests' helpers are.

`stet run --watch` follows your edits, and serves the page at http://127.0.0.1:8081. It needs Node too. After changing a saved type, run `stet accept`.

The page is made of Stet's own parts. These might have fitted, and were left:
- **extra/panes,** since the workbench's two columns have to stack on a phone.
- **extra/tree_view/movable,** since languages have no order to drag them into, and a fallback is saved with the rest of its form.
- **extra/data_table's grid,** since editing in a cell would hide the note, the screens and the rewrite that a translator has to see.
- **uploads, for importing messages,** since an import is pasted, where its mistakes can be corrected, and no file is kept.
- **extra/diff_view, in an upload's review,** since that shows two whole wordings side by side, each in its own direction, and rival translations aren't edits of each other.
- **extra/diff_view, in a list of replacements,** since it merges two wordings into one, and a translator has to read the result whole, in its own direction and with its placeholders marked.
- **widgets/dialog, for find and replace,** since a list of thousands needs the whole screen.
- **MultiSelect, for a message's screens,** since it ends a new name at a comma or a semicolon. That field is a Combobox, with chips in the same look.
- **extra/zoomable and tooltips,** since previews are ordinary text, and each figure has its words beside it.

## Putting it online
Stet's pages are experimental, and `stet doc KNOWN.pages` lists their known bugs. The Dockerfile and the backup program below haven't been tried with this app.

For a hosting service, run `stet release --verify --target x86_64-linux-gnu` and then `stet deploy docker`, which adds a Dockerfile and out/backup. Ship everything in out/, and give it these settings. `stet doc DEPLOY BACKUPS` has the rest.
- HOST=0.0.0.0 serves other machines, and PORT is 8080 by default. HOSTS lists the names that people call it by, separated by commas, such as notes.example.com or a router's nas.lan or nas.fritz.box. The server refuses any other, apart from an address or a local name such as localhost.
- STET_BEHIND_PROXY=https says that a proxy in front of it handles TLS. With no proxy, as on a local network, set it to `none`. Passwords and cookies then travel unencrypted.
- DATA is the folder that it saves in, which has to be on a disk that lasts. After the first start, set DATA_THERE=1, so that it won't start empty if that disk is missing. Back it up with `out/backup --from FOLDER --to NEW_FOLDER`, and never with cp.
- ADMIN_EMAIL and ADMIN_PASSWORD add an admin. Use an address that's yours, since its mail can reset the password. If no admin can sign in, a new address adds another.
- SMTP is the mail relay's HOST:PORT, and SMTP_LOGIN is user:password@HOST if it needs a login. MAIL_FROM is the sender's address, and SITE_URL is where a mail's links lead.
