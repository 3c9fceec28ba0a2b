# Whole Screen

A translation desk that picks one complete language for each screen of a product, and shows which missing messages hold back the most screens.

Developers enter or import messages, name the screens that share them, and give each language a fallback. Translators work down a ranked queue, which shows where each message appears and what a rewrite has changed. Anyone on the team can preview the screens as a language's readers would get them, and download those as JSON. NOTES.md has the rules.

## Starting it
    ADMIN_EMAIL=you@example.com ADMIN_PASSWORD=a-long-password stet run --watch

Sign in at http://127.0.0.1:8081, and set up your product or press "Load the sample". Everyone else joins by invitation, from People in the account menu, and `stet run` prints the mail. Any admin can demote or disable another. The tests and `--watch` need Node 22.15 or later, and the scripts need Python 3.

    stet prove --thorough
    stet test --thorough --scripts

## What's proved, and what's tested
| Proved | Only tested |
|-|-|
| **A chain never loops,** and ends with the original, whatever code changes the languages. A new fallback is accepted exactly if it doesn't lead back (src/fallbacks.stet). | That the forms pass on what the developer chose. |
| **A preview never mixes languages.** It has all of its screen's messages in order, in the first language along the chain that covers them, and each translation in it was made from today's original (src/previews.stet). | That there always is a preview. That needs a screen's messages to exist, which is checked on every change. |
| **A translation is saved with the original that its request names,** and is refused if the message no longer reads that way (src/translations.stet). No mutation saves one for any other original (src/state.stet). | That the page names the wording which the translator read, and that a good save is accepted. |
| **A language's ranking** has every message that it lacks and none that it covers, each with the number of screens that it's on, and the largest first (src/backlog.stet). | Ties, "would complete", the ranking across languages, and the totals. |
| **Only developers change** messages, screens, languages and their translators. **Only a language's translators write in it,** under their own names, though its translations go with a deleted message or language. Both hold for every mutation (src/state.stet). | That visitors see nothing, and that translators can't see email addresses. |

Nothing about the page is proved, nor are placeholders, imports and downloads. Scenes in src/*.tests use the page as several people, with stale screens, races, lost replies and restarts. test/large_product.py compares the built server with a plain model, on 3,000 messages, 300 screens and 20 languages.

## The code
Start at src/state.stet, which has the data and its rules, and then read src/coverage.stet. The page is in site/, and what both sides use is in share/. No table is private, since the whole team reads every row. After changing a saved type, run `stet accept`.

The page is made of Stet's own parts. These might have fitted, and were left:
- **extra/panes,** since the workbench's two columns have to stack on a phone.
- **extra/tree_view/movable,** since languages have no order to drag them into, and a fallback is saved with the rest of its form.
- **extra/data_table's grid,** since editing in a cell would hide the note, the screens and the rewrite that a translator has to see.
- **uploads,** since an import is pasted, where its mistakes can be corrected, and no file is kept.
- **extra/zoomable and tooltips,** since previews are ordinary text, and each figure has its words beside it.

## Putting it online
Stet's pages are experimental, and `stet doc KNOWN.pages` lists their known bugs.

For a hosting service, run `stet release --verify --target x86_64-linux-gnu` and then `stet deploy docker`, which adds a Dockerfile and out/backup. Ship everything in out/, and give it these settings. `stet doc DEPLOY BACKUPS` has the rest.
- HOST=0.0.0.0 serves other machines, and PORT is 8080 by default. HOSTS lists the names that people call it by, separated by commas, such as notes.example.com or a router's nas.lan or nas.fritz.box. The server refuses any other, apart from an address or a local name such as localhost.
- STET_BEHIND_PROXY=https says that a proxy in front of it handles TLS. With no proxy, as on a local network, set it to `none`. Passwords and cookies then travel unencrypted.
- DATA is the folder that it saves in, which has to be on a disk that lasts. After the first start, set DATA_THERE=1, so that it won't start empty if that disk is missing. Back it up with `out/backup --from FOLDER --to NEW_FOLDER`, and never with cp.
- ADMIN_EMAIL and ADMIN_PASSWORD add an admin. Use an address that's yours, since its mail can reset the password. If no admin can sign in, a new address adds another.
- SMTP is the mail relay's HOST:PORT, and SMTP_LOGIN is user:password@HOST if it needs a login. MAIL_FROM is the sender's address, and SITE_URL is where a mail's links lead.
