# Whole Screen

A translation desk that picks one complete language for each screen of a product, and shows which missing messages hold back the most screens.

Developers enter or import messages, name the screens that share them, and give each language a fallback. Translators work down a ranked queue, which shows where each message appears and what a rewrite has changed. Anyone on the team can preview the screens as a language's readers would get them, and download those as JSON. A language can also go out from its workbench as a CSV file, and its translators can upload that, review each row and save the ready ones at once. They can also find and replace a term throughout it, after reading a list of the changes. NOTES.md has the rules.

Two limits are worth knowing before you start:
- **The workbench and uploads check only names in braces,** such as `{name}`. They accept a translation that drops a `%s` or changes a plural's `other` or `#`. Only find and replace protects those, and it doesn't know other formats, such as `%.2f`.
- **A language is laid out right to left** if its tag has the script `Adlm`, `Arab`, `Hebr`, `Nkoo`, `Rohg`, `Syrc` or `Thaa`. With no script, it is if it's `acm`, `aeb`, `apc`, `ar`, `arb`, `ars`, `ary`, `arz`, `azb`, `bal`, `ckb`, `dv`, `fa`, `glk`, `he`, `ks`, `lrc`, `mzn`, `nqo`, `pes`, `pnb`, `prs`, `ps`, `rhg`, `sd`, `skr`, `syr`, `ug`, `ur` or `yi`. Any other right-to-left language needs its script in its tag, as in `pa-Arab`.

## Starting it
    ADMIN_EMAIL=you@example.com ADMIN_PASSWORD=a-long-password stet run --watch

Sign in at http://127.0.0.1:8081, and set up your product or press "Load the sample". Everyone else joins by invitation, from People in the account menu, and `stet run` prints the mail. Any admin can demote or disable another, which withdraws the unaccepted invitations that they could no longer send. The tests and `--watch` need Node 22.15 or later, and the scripts need Python 3.

    stet prove --thorough
    stet test --thorough --scripts

## What's proved, and what's tested
The proofs are about the server's answers and what it saves. These gaps apply to every rule below:
- **Nothing about the page is proved.** That it shows what the server said, and sends what the person read and chose, is only tested. That includes which original a translator was looking at, and which rows were shown as ready.
- **Finding the placeholders in a text, and their fixed parts, is only tested.** A translation with "the right placeholders" has the right names in braces, and can still lose a `%s` or break a plural.
- **"The same wording" ignores the kind of line break.** It's proved that converting a text leaves no CR, and doesn't change one that has none. That it changes only the line breaks is tested. So is that an import and an upload convert what they read, and that an older release's translations still count.
- **"Accepted" means that the rules allow it.** A request can still be refused for its size, which is about 2 MB for an import or a deletion. Except for previews, it's only tested that a request doesn't crash.
- **Signing in and the store are Stet's, and are trusted.** That a save survives a restart, and that an interrupted one keeps all or nothing, is only tested.

| Proved | Only tested |
|-|-|
| **A fallback chain never loops,** and always ends with the original. The check for a loop objects to a new fallback only if it would make one (src/fallbacks.stet). | |
| **A language gets the fallback and the translators that were chosen.** Adding, changing or removing one leaves the others' names and fallbacks alone. Changing or removing one leaves their translators alone too (src/languages.stet). | That a good request gets past the other checks, such as for a name that's taken. |
| **A preview never mixes languages.** It has all of its screen's messages, in order and under their own names, in the first language along the chain that covers them. Each translation in it was saved for today's original. The gallery has every screen once (src/previews.stet). | The gallery's order, the names of languages, and what a screen's page says that each language lacks. The workbench's previews, the overview's table of screens, and the JSON download. |
| **Every screen has a preview in every language** (src/previews.stet). This relies on a screen's messages existing, which is checked on every change. | |
| **A translation is accepted exactly if** it's by one of the language's translators, is for today's original, and replaces the translation that they saw. It also can't be blank or too long, and needs the right placeholders. What was typed is saved for that original, with LF for its line breaks, and nothing else changes. Removing a translation changes nothing else either (src/translations.stet). | Noticing that someone else has saved meanwhile, and passing on what was typed, which Stet's forms do. |
| **Each uploaded row gets the first verdict that fits,** in the order that NOTES.md gives. A rewritten row comes with today's original, and a conflict with the desk's translation (src/verdicts.stet). A review has every row that was read, in order (src/sheet_uploads.stet). | Reading or refusing a file, and numbering its rows. The counts, the screens that would become whole, an invalid row's reason, and the links. That only a language's translators get a review. |
| **An upload is accepted exactly if** it's by one of the language's translators, no name comes twice, and every row that's sent is still ready. Each is saved under the uploader's name, for the original in its own row. It replaces only the translation in that row's `saved` column, and nothing else changes (src/sheet_uploads.stet). | That a refused upload keeps none of its rows, and is reviewed afresh. |
| **A downloaded row that comes back untouched saves nothing,** if the desk hasn't changed since (src/sheet_downloads.stet). | That cells survive being written to the file and read back, and that none begins as a formula does. No real spreadsheet program has been tried. Which rows a download has, their order, and what else is in them. |
| **A list of replacements has just the language's translations that have the text,** once each, in order of name. Each comes with how it would read, unless that's over 8,000 bytes. It's ready exactly if it's current, the workbench would accept the result, and its placeholders' fixed parts stay the same. Only the language's translators get a list, and the text to find can't be empty or the same as its replacement (src/replacing.stet). | Matching and replacing the text, which Stet's library does. A skipped one's reason. |
| **A replacement is accepted exactly if** its sender could get that list, and each translation in it is still ready, with the words and the time that were listed. All of them are then changed once, under the sender's name and with the time of the save. Nothing else changes, no placeholder's fixed parts are altered, and none comes to count for another original. A refused replacement changes nothing (src/replacing.stet). | The number that's said to have changed, and the fresh list after a refusal. |
| **A rewrite carries no translation over.** It saves the new wording, and leaves every translation as it was (src/messages.stet). Nothing can save a translation for any original but today's (src/state.stet). An import changes no message or translation that's already there (src/importing.stet). | What an import adds. The statuses and counts on the pages for messages, and the workbench's hint. |
| **Deleting messages leaves the other messages and their translations alone** (src/messages.stet). Removing a language leaves the other languages' translations alone (src/languages.stet). A deleted message or language does take its own translations, whoever wrote them. | That either is refused if the number of its translations has changed. That removing a language or deleting a screen keeps the messages. |
| **A language's queue has just the messages that it lacks,** once each. Each has the right status, the number of screens that it holds back, and the number that it would complete. What holds back the most comes first, and then what completes the most. Nothing outdated is listed as done (src/backlog.stet). | That a tie on both numbers goes to the older message, and that everything that's done is listed. |
| **The overview ranks the eight missing or outdated translations that hold back the most screens,** or all that hold back any if there are fewer. Each comes once, with the queue's numbers and in its order (src/overview.stet). | Which get the last places when several hold back as many, the order of a tie on both numbers, and the totals. |
| **Only developers and admins change** messages, screens, languages and who translates them. **Only a language's translators write in it,** under their own names, though its translations go with a deleted message or language. Both hold for every kind of change (src/state.stet). | That visitors see nothing, and that translators can't see email addresses. Who may invite people, disable them and give roles. That an invitation is withdrawn when its last sender is disabled or can no longer send it. |

These are checked on every change, which saves nothing if one fails. That ordinary use never fails one is only tested.
- A screen's messages exist, and none is on it twice.
- A translation's language and message exist, and nothing refers to a deleted message.
- Only a developer or an admin sets someone else's name.
- An invitation is recorded under the developer or admin who sends it.
- No original or translation is saved with a CR.
- A new message's id is unused.

The tests in src/*.tests use the page as several people, with stale screens, races, lost replies and restarts. src/invitations.tests also compares People and each link with a model, over drawn runs of invitations, disablings and changes of role.

test/large_product.py compares the built server with a plain model: every language's previews and queue, the overview, and the lists of languages and messages. It translates, rewrites, redirects and deletes at random, with downloads, reviews and saves of spreadsheets, and lists and saves of replacements, in between, and then kills and restarts the server. It does that on a small product, and on one of 3,000 messages, 300 screens and 20 languages. It also imports, reads and deletes with 50,000 messages on one screen, and with 12,000 screens. Set SEED to try other changes. test/large_sheet.py downloads, reviews and saves 10,003 rows, in files of 5 MB and of 20 MB. test/large_replacement.py lists and replaces a term in 10,003 translations, of 100 characters and of 1,950. test/large_overview.py reads the overview and the other pages with nothing translated, for 20,000 messages in 40 languages, 4,000 in 250, and 5,000 of 2,000 characters in 40.

## The code
Start at src/state.stet, which has the data and its rules, and then read src/coverage.stet. The page is in site/, and what both sides use is in share/. No table is private, since the whole team reads every row. After changing a saved type, run `stet accept`.

The page is made of Stet's own parts. These might have fitted, and were left:
- **extra/panes,** since the workbench's two columns have to stack on a phone.
- **extra/tree_view/movable,** since languages have no order to drag them into, and a fallback is saved with the rest of its form.
- **extra/data_table's grid,** since editing in a cell would hide the note, the screens and the rewrite that a translator has to see.
- **uploads, for importing messages,** since an import is pasted, where its mistakes can be corrected, and no file is kept.
- **extra/diff_view, in an upload's review,** since that shows two whole wordings side by side, each in its own direction, and rival translations aren't edits of each other.
- **extra/diff_view, in a list of replacements,** since it merges two wordings into one, and a translator has to read the result whole, in its own direction and with its placeholders marked.
- **widgets/dialog, for find and replace,** since a list of thousands needs the whole screen.
- **MultiSelect, for a message's screens,** since it ends a new name at a comma or a semicolon. That field is a Combobox, with chips in the same look.
- **extra/zoomable and tooltips,** since previews are ordinary text, and each figure has its words beside it.

## Putting it online
Stet's pages are experimental, and `stet doc KNOWN.pages` lists their known bugs.

For a hosting service, run `stet release --verify --target x86_64-linux-gnu` and then `stet deploy docker`, which adds a Dockerfile and out/backup. Ship everything in out/, and give it these settings. `stet doc DEPLOY BACKUPS` has the rest.
- HOST=0.0.0.0 serves other machines, and PORT is 8080 by default. HOSTS lists the names that people call it by, separated by commas, such as notes.example.com or a router's nas.lan or nas.fritz.box. The server refuses any other, apart from an address or a local name such as localhost.
- STET_BEHIND_PROXY=https says that a proxy in front of it handles TLS. With no proxy, as on a local network, set it to `none`. Passwords and cookies then travel unencrypted.
- DATA is the folder that it saves in, which has to be on a disk that lasts. After the first start, set DATA_THERE=1, so that it won't start empty if that disk is missing. Back it up with `out/backup --from FOLDER --to NEW_FOLDER`, and never with cp.
- ADMIN_EMAIL and ADMIN_PASSWORD add an admin. Use an address that's yours, since its mail can reset the password. If no admin can sign in, a new address adds another.
- SMTP is the mail relay's HOST:PORT, and SMTP_LOGIN is user:password@HOST if it needs a login. MAIL_FROM is the sender's address, and SITE_URL is where a mail's links lead.
