# Notes

## Open questions
None.

## Rules that must always hold
1. A previewed screen never mixes languages. It's shown in the first language along the chain that covers all of it.
2. A fallback chain never loops, and always ends with the original.
3. A translation counts only for the original wording that its translator saw, which for a file is the original in its own row. That holds however old their screen or their file is, and whatever changes before they save. Any rewrite, even of a comma, outdates it, and it counts again when those exact words are put back.
4. Missing translations are ranked by how many screens they hold back.
5. Only a language's translators write in it, and each under their own name.
6. Only developers change messages, screens, languages and who translates them.
7. A visitor sees nothing, and only developers see email addresses.
8. People join by invitation alone, and never by one whose last sender has since been disabled, or lost the right to send it.
9. An upload or a replacement saves just the changes that were shown as ready, all or none. Neither adds or changes a message, a note, a screen or another language.
10. An upload never replaces a translation other than the one in the row's `saved` column. Uploading a downloaded file untouched, with nothing changed since, changes nothing.
11. A replacement never changes a translation that doesn't have the text, and never alters a placeholder's fixed parts.

| Who | May |
|-|-|
| A visitor | Sign in, accept an invitation, or reset a password |
| A translator | Read every message, preview and ranking, download any language but the original as a spreadsheet, and translate, upload, or find and replace in the languages that they've been given |
| A developer | Also change messages, screens and languages, give anyone a language, and invite, disable or enable translators, even one whom an admin disabled |
| An admin | Also give roles, and disable anyone else |

## Other rules

### Invitations
- An invitation belongs to whoever sent it last, or to nobody if the desk didn't yet record senders then. Disabling someone withdraws their unaccepted invitations. Demoting them withdraws those that they could no longer send, going by the role that each gives by then. Enabling or promoting them brings none back.

### Wording
- Every CRLF or CR, whether it's typed, imported, uploaded or was saved by an older release, is read as LF and counts as one character. So the kind of line break is never a rewrite, and previews and downloads have only LF in their wording.
- A translation is otherwise saved just as it was typed, with any spaces at its ends. It can't be blank, or over 2,000 characters.
- A translation has to have the same placeholders as its original, in any order. A placeholder is a name in braces, such as `{name}`, even inside a plural, and `{{name}}` isn't `{name}`. A name has letters of any script, digits, and `_ . - $`.
- The fixed parts that find and replace protects are wider. They're all that's in a placeholder's braces but the wordings that it chooses between, a plural's `#`, all of `{0:N2}` or `{{ name | upcase }}`, and `%s`, `%d`, `%f` or `%@`, also when numbered, as in `%1$s`. Adding one, removing one, or moving one past another alters them. A match may include one that comes through whole, as in `De %s` to `Par %s`. `{two words}` and a `#` outside a plural are plain text.

### Translating
- A screen is held back in a language even if a close fallback covers it. A missing message counts each of its screens once, however many languages fall back on its language.
- A tie in a ranking goes to what would complete more screens, then to the language's name, and then to the older message.
- The workbench offers to start from the nearest language along the chain whose translation is current, but never from the original.
- A save from before a rewrite is refused unless the rewrite has been undone, and what was typed stays. If a rewrite arrives while a message is open, its translator has to say that they've read it before they can type or save.
- An outdated translation is kept, and is ranked as a missing one is. Saving it unchanged confirms it for the new wording, though not in the first second that it's open.
- Removing a translation goes by its text, so one that has just been confirmed goes too.

### Messages, screens and languages
- Changing a message's name, note, look or screens outdates nothing.
- A screen with no messages is left out of every count.
- Screens, and languages, can't have names that differ only in their capitals.
- Each line under "On these screens" is one name, whatever its punctuation, and without the spaces at its ends. Enter or leaving the field ends it, and naming a screen that doesn't exist makes it.
- The original starts as English, and can be replaced only while it's the only language. Replacing it keeps the messages that were written in the old one. No other language's tag can change.
- Rarer tags, such as `de-1996` and `en-x-pirate`, are refused, and the misordered `zh-TW-Hant` is accepted as a language of its own.
- A language can't be removed while another falls back on it. Removing one, or deleting a message, is refused if the number of its translations has changed since the developer was asked. One that was only edited meanwhile goes with the rest.
- An import adds all of its messages or none. It's refused if it would rewrite one.
- The sample loads only into an empty desk, and sets the original back to English without asking. Whoever loads it translates all of its languages but the original.

### Spreadsheets
- "To do" has what a language lacks, in the queue's order, and "Everything" then adds what's done, by name. The file is UTF-8 CSV with a byte order mark. Its columns are `name`, `original`, the tag (the current translation, or else empty), `saved` (the translation that the desk holds, even if it's outdated), `note` and `screens`.
- A download puts a `'` before what a spreadsheet would run as a formula or change as a number, such as `=1+1` or `007`, and before a formula's sign after a separator or a line break inside a cell. An upload takes a `'` off in just those places, whoever typed it, so a translation that really is `'=x` is written `''=x`.
- An upload needs `name`, `original` and the tag's column, spelled just so, in any order. A missing `saved` counts as empty. Other columns are ignored, as are rows with nothing but spaces. It may have commas or semicolons, rows that end in any line break, and a byte order mark or none.
- A whole file is refused if it isn't UTF-8, isn't well-formed CSV, lacks a needed column, repeats one of those four columns, has a name twice, or is over 20 MB. A row with more or fewer cells than the header isn't well formed. Rows are numbered as a spreadsheet shows them, empty ones included.
- Each row gets the first of these that fits: blank (its translation is), unknown (no message has its name), rewritten (its original isn't exactly today's), unchanged (the desk has that translation, and it's current), conflict (its `saved` isn't what the desk holds), invalid (the workbench would refuse it), and ready. Only a ready row is saved, and one that repeats an outdated translation confirms it.
- A tab keeps its latest review until it's saved or cancelled, or the page is reloaded. So a translator can follow a row's link and come back.

### Find and replace
- Matching is exact, with capitals, accents and spaces, and may be part of a word. Every occurrence is replaced, from left to right without overlapping, and what's put in isn't searched again. The replacement may be empty.
- One that the workbench would refuse is skipped, with the workbench's reason. Failing that, an outdated one is skipped, and so keeps the old term if its rewrite is undone. Failing that, one whose fixed parts would be altered is skipped. Each says why.
- One press saves the rest, on every page of the list. A translation that has gained the text since the list, or was skipped in it, is left alone.
- Typing in either field, or leaving the screen, drops the list.

### Saving a review or a list
- Nothing is saved if an uploaded row has stopped being ready, or if a translation that was listed as ready has been removed, outdated, or saved again, even with the same words. The translator is told so, and gets a fresh review or list. Each fresh one can't be saved in its first second.
- A press sends back all that it saves, and has room for 60 MB.
