# Whole Screen

A translation desk that picks one complete language for each screen of a product, and shows which missing messages hold back the most screens.

Developers enter or import messages, name the screens that share them, and give each language a fallback. Translators work down a ranked queue, which shows where each message appears and what a rewrite has changed. Anyone on the team can preview the screens as a language's readers would get them, and download those as JSON. A language can also go out from its workbench as a CSV file, and its translators can upload that, review each row and save the ready ones at once. They can also find and replace a term throughout it, after reading a list of the changes. NOTES.md has the rules.

## Starting it
    ADMIN_EMAIL=you@example.com ADMIN_PASSWORD=a-long-password stet run --watch

Sign in at http://127.0.0.1:8081, and set up your product or press "Load the sample". Everyone else joins by invitation, from People in the account menu, and `stet run` prints the mail. Any admin can demote or disable another. The tests and `--watch` need Node 22.15 or later, and the scripts need Python 3.

    stet prove --thorough
    stet test --thorough --scripts

## What's proved, and what's tested
| Proved | Only tested |
|-|-|
| **A chain never loops,** and ends with the original, whatever code changes the languages. The test for a loop refuses a new fallback exactly if its chain leads back (src/fallbacks.stet). A language that's added or changed gets the fallback that was chosen. Adding, changing or removing one leaves the others' names and fallbacks alone. A changed one gets just the translators who were chosen, and changing or removing it leaves the others' translators alone (src/languages.stet). | That the forms pass on what the developer chose, and that a good request gets past the other checks, such as for a name that's taken. |
| **A preview never mixes languages.** It has all of its screen's messages in order, under their own names, in the first language that covers them along the chain of the one that was asked for. Each translation in it was made from today's original. The gallery has every screen once (src/previews.stet). | The gallery's order, the names of languages, how each line looks, and what a screen's page says that each language lacks. Which previews the workbench shows, and the overview's table of screens. |
| **There always is a preview** of a screen and a language that exist. Neither query refuses one or panics, unless the store finds a fault in itself (src/previews.stet). That needs a screen's messages to exist, as they do in any state that can be saved (src/state.stet). | |
| **A save is accepted exactly if** it's by one of the language's translators, the message still reads as the request says, the saved translation is still the one that they saw, and the text isn't blank or too long and has the right placeholders. It saves what was typed, for that original, and changes nothing else. Removing a translation changes nothing else either (src/translations.stet). | That the page names the wording which the translator read. Finding the placeholders in a text. The claims ask Stet's `Edit.over` what was typed and whether it's stale, so that's tested too. |
| **Each uploaded row gets the first verdict that fits,** from blank to ready. A rewritten one comes with today's original, and a conflict with what the desk holds (src/verdicts.stet). A review has every row that was read, in order (src/sheet_uploads.stet). | Reading and refusing a file, and its rows' numbers. The counts, the screens that would become whole, an invalid row's reason, and the links. That only a language's translators get a review. |
| **An upload's save is accepted exactly if** it's by one of the language's translators, no name comes twice, and every row is still ready. Each is saved as it was sent, under the uploader's name, for the original in its own row. A translation is replaced only if its row has it as `saved`, and nothing else changes (src/sheet_uploads.stet). | That the page sends just the rows that it showed as ready, and gives a fresh review. That a refused or interrupted save keeps none of its rows. |
| **A downloaded row is blank or unchanged** if its cells come back as they were, and nothing has changed since. So it can't be saved (src/sheet_downloads.stet). | That the cells do come back exactly, and that none begins as a formula does. No real spreadsheet program has been tried. Which rows a download has, their order, and what else is in them. |
| **A list of replacements** has each of the language's translations that has the text, once, in order of name, and no others. Each is as it reads and as it would read, unless that's over 8,000 bytes. It's ready exactly if it's current and the result isn't blank or too long and has the right placeholders. Only the language's translators get a list, and only for a text that isn't empty or the same as its replacement (src/replacing.stet). | A skipped one's reason, and that the list doesn't panic. The claims ask Stet's `contains` and `replace` what matches, so that's tested too. |
| **A replacement is accepted exactly if** its sender could get that list, and each translation that it names is still ready, with the words and the time that were listed. All of those are then replaced once, under the sender's name and with the time of the save. Nothing else changes, and no translation comes to count for another original. A refused one changes nothing (src/replacing.stet). | That the page sends just those that it showed as ready, says how many, and gives a fresh list. That a save doesn't panic, and that an interrupted one keeps all or none. |
| **A rewrite carries no translation over.** It saves the new wording and leaves every translation as it was (src/messages.stet). No mutation saves one for any original but today's (src/state.stet). An import changes no message or translation that's already there (src/importing.stet). | The statuses and counts on the pages for messages, and the workbench's hint. |
| **A deletion takes nobody else's work.** Deleting messages leaves the other messages and their translations alone (src/messages.stet), and removing a language leaves the others' translations (src/languages.stet). | That either is refused if the number of translations has changed. |
| **A language's queue** has each message that it lacks once, and no others. Each has the right status, the number of screens that it's on and the number that it would complete. What holds back the most comes first, and then what completes the most. Nothing outdated is listed as done (src/backlog.stet). | That a full tie goes to the older message, and that all that's done is listed. |
| **The overview's ranking** has up to eight missing or outdated translations that hold back a screen, each once, with the same figures and order. One is left out only for eight that hold back at least as many (src/overview.stet). | Full ties, which of those that hold back as many get the last places, and the totals. |
| **Only developers change** messages, screens, languages and their translators. **Only a language's translators write in it,** under their own names, though its translations go with a deleted message or language. Both hold for every mutation (src/state.stet). | That visitors see nothing, and that translators can't see email addresses. |

These are checked on every change, which saves nothing if one fails. That no mutation sets them off is only tested.
- A screen's messages exist, and none is on it twice.
- A translation's language and message exist, and nothing refers to a deleted message.
- Only a developer sets someone else's name.

The proofs take Stet's store at its word, and stop at what a query or a mutation returns. Nothing about the page is proved, nor is what an import adds, or the JSON download. That a new message's id is unused is checked on every call. Scenes in src/*.tests use the page as several people, with stale screens, races, lost replies and restarts.

test/large_product.py compares the built server with a plain model: every language's previews and queue, the overview, and the lists of languages and messages. It translates, rewrites, redirects and deletes at random, with downloads, reviews and saves of spreadsheets, and lists and saves of replacements, in between, and then kills and restarts the server. It does that on a small product, and on one of 3,000 messages, 300 screens and 20 languages. It also imports, reads and deletes with 50,000 messages on one screen, and with 12,000 screens. Set SEED to try other changes. test/large_sheet.py downloads, reviews and saves 10,003 rows, in files of 5 MB and of 20 MB. test/large_replacement.py lists and replaces a term in 10,003 translations, of 100 characters and of 1,950.

## The code
Start at src/state.stet, which has the data and its rules, and then read src/coverage.stet. The page is in site/, and what both sides use is in share/. No table is private, since the whole team reads every row. After changing a saved type, run `stet accept`.

The page is made of Stet's own parts. These might have fitted, and were left:
- **extra/panes,** since the workbench's two columns have to stack on a phone.
- **extra/tree_view/movable,** since languages have no order to drag them into, and a fallback is saved with the rest of its form.
- **extra/data_table's grid,** since editing in a cell would hide the note, the screens and the rewrite that a translator has to see.
- **uploads, for importing messages,** since an import is pasted, where its mistakes can be corrected, and no file is kept.
- **extra/diff_view, in an upload's review,** since that shows two whole wordings side by side, each in its own direction, and rival translations aren't edits of each other.
- **extra/diff_view, in a list of replacements,** since it merges two wordings into one, and a translator has to read the result whole, in its own direction and with its placeholders marked.
- **widgets/dialog, for find and replace,** since a list of thousands needs the whole screen.
- **extra/zoomable and tooltips,** since previews are ordinary text, and each figure has its words beside it.

## Putting it online
Stet's pages are experimental, and `stet doc KNOWN.pages` lists their known bugs.

For a hosting service, run `stet release --verify --target x86_64-linux-gnu` and then `stet deploy docker`, which adds a Dockerfile and out/backup. Ship everything in out/, and give it these settings. `stet doc DEPLOY BACKUPS` has the rest.
- HOST=0.0.0.0 serves other machines, and PORT is 8080 by default. HOSTS lists the names that people call it by, separated by commas, such as notes.example.com or a router's nas.lan or nas.fritz.box. The server refuses any other, apart from an address or a local name such as localhost.
- STET_BEHIND_PROXY=https says that a proxy in front of it handles TLS. With no proxy, as on a local network, set it to `none`. Passwords and cookies then travel unencrypted.
- DATA is the folder that it saves in, which has to be on a disk that lasts. After the first start, set DATA_THERE=1, so that it won't start empty if that disk is missing. Back it up with `out/backup --from FOLDER --to NEW_FOLDER`, and never with cp.
- ADMIN_EMAIL and ADMIN_PASSWORD add an admin. Use an address that's yours, since its mail can reset the password. If no admin can sign in, a new address adds another.
- SMTP is the mail relay's HOST:PORT, and SMTP_LOGIN is user:password@HOST if it needs a login. MAIL_FROM is the sender's address, and SITE_URL is where a mail's links lead.
