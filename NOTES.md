# Notes

## Open questions
- **Should raising an unaccepted invitation's role count as sending it?** Here it doesn't, since an invitation belongs to whoever sent it last. So if one admin makes someone else's invitee an admin, and is then disabled, that link still works and makes an admin.

## Rules that must always hold
1. A previewed screen never mixes languages.
2. A screen is previewed in the first language along the chain that covers all of it.
3. A fallback chain never loops, and always ends with the original.
4. A translation counts only for the original wording that its translator saw. Only the kind of line break is ignored. Any other change, even a comma, outdates it, and it counts again when those exact words are put back.
5. A translation that's saved from an old screen, after a rewrite, never passes as current for the new wording.
6. Missing translations are ranked by how many screens they hold back.
7. Only a language's translators write in it, and each under their own name.
8. Only developers change messages, screens, languages and who translates them.
9. A visitor sees nothing, and only developers see email addresses.
10. A translation from a file counts only for the original in its own row, however old the file is and whatever changes during the review.
11. An upload never replaces a translation other than the one in the row's `saved` column.
12. Uploading a downloaded file untouched, with nothing changed since, changes nothing.
13. An upload saves just the rows that were shown as ready, all or none. It never adds or changes a message, a screen or another language.
14. A replacement saves just the changes that were listed, all or none.
15. A replacement never changes an original, a note, another language, or a translation that doesn't have the text.
16. Nobody joins by an invitation whose last sender has since been disabled, or lost the right to send it.
17. A replacement never alters a placeholder's fixed parts: what's in its braces other than the wordings that it chooses between, a plural's `#`, and `%s`, `%d`, `%f` or `%@`, also when numbered, as in `%1$s`.

| Who | May |
|-|-|
| A visitor | Sign in, accept an invitation, or reset a password |
| A translator | Read every message, preview and ranking, download any language but the original as a spreadsheet, and translate, upload, or find and replace in the languages that they've been given |
| A developer | Also change messages, screens and languages, give anyone a language, and invite, disable or enable translators, even one whom an admin disabled |
| An admin | Also give roles, and disable anyone else |

## Other rules
- People join by invitation alone. Everyone who has joined reads all of the wording, and a server holds one product.
- Disabling someone withdraws their unaccepted invitations, and demoting them withdraws those that they could no longer send, going by the role that each gives by then. Enabling or promoting them brings none back.
- An invitation belongs to whoever sent it last. One from before the desk recorded senders belongs to nobody until it's sent again.
- A screen is held back in a language even if a close fallback covers it. A missing message counts each of its screens once, however many languages fall back on its language.
- A save from before a rewrite is refused unless the rewrite has been undone, and what was typed stays. If a rewrite arrives while a message is open, its translator has to say that they've read it before they can type or save.
- An outdated translation is kept, and is ranked as a missing one is. Saving it unchanged confirms it for the new wording, though not in the first second that it's open.
- Changing a message's name, note, look or screens outdates nothing.
- A tie in a ranking goes to what would complete more screens, then to the language's name, and then to the older message. The overview shows the first eight that hold back a screen.
- Every CRLF or CR in an original or a translation is saved as LF, and counts as one character. What an older release saved is read that way too, so previews and downloads have only LF in their wording.
- A translation is otherwise saved just as it was typed, with any spaces at its ends. It can't be blank, or over 2,000 characters.
- A translation has to have the same placeholders as its original, such as `{name}`, in any order. That includes those inside a plural, and `{{name}}` isn't `{name}`. A name has letters of any script, digits, and `_ . - $`.
- The workbench and uploads check only names in braces. A translation can drop `%s` or `{0:N2}`, or change a plural's own words, such as `plural` and `other`, and still count.
- A message is on a screen at most once. A screen with no messages is left out of every count.
- Screens, and languages, can't have names that differ only in their capitals. Naming a screen that doesn't exist makes it.
- What's typed or pasted on one line under "On these screens" is one name, whatever its punctuation, and without the spaces at its ends. Enter or leaving the field ends it.
- The original starts as English, and can be replaced only while it's the only language. Replacing it keeps the messages that were written in the old one. No other language's tag can change.
- Rarer tags, such as `de-1996` and `en-x-pirate`, are refused, and the misordered `zh-TW-Hant` is accepted as a language of its own.
- A language can't be removed while another falls back on it. Removing one, or deleting a message, deletes its translations, and is refused if their number has changed since the developer was asked. One that was only edited meanwhile goes too. Deleting a screen keeps its messages.
- Removing a translation goes by its text, so one that has just been confirmed goes too.
- An import adds all of its messages or none, and never rewrites one.
- The sample loads only into an empty desk, and sets the original back to English without asking. Whoever loads it is given all of its languages.

### Spreadsheets
- "To do" has what a language lacks, in the queue's order, and "Everything" then adds what's done, by name. The file is UTF-8 CSV with a byte order mark. Its columns are `name`, `original`, the tag (the current translation, or else empty), `saved` (the translation that the desk holds, even if it's outdated), `note` and `screens`.
- A download puts a `'` before what a spreadsheet would run as a formula or change as a number, such as `=1+1` or `007`, and before a formula's sign after a separator or a line break inside a cell. An upload takes a `'` off in just those places, whoever typed it, so a translation that really is `'=x` is written `''=x`.
- An upload needs `name`, `original` and the tag's column, spelled just so, in any order. A missing `saved` counts as empty. Other columns are ignored, as are rows with nothing but spaces. It may have commas or semicolons, CRLF, CR or LF for any line break, and a byte order mark or none.
- A whole file is refused if it isn't UTF-8, isn't well-formed CSV, lacks a needed column, repeats one of those four columns, has a name twice, or is over 20 MB. A row with more or fewer cells than the header isn't well formed. Rows are numbered as a spreadsheet shows them, empty ones included.
- Each row gets the first of these that fits: blank (its translation is), unknown (no message has its name), rewritten (its original isn't exactly today's), unchanged (the desk has that translation, and it's current), conflict (its `saved` isn't what the desk holds), invalid (the workbench would refuse it), and ready. Only a ready row is saved, and one that repeats an outdated translation confirms it.
- If a row has stopped being ready by the time of the save, nothing is saved, and the file is reviewed afresh. That review can't be saved in its first second.
- A tab keeps its latest review until it's saved or cancelled, or the page is reloaded. So a translator can follow a row's link and come back.

### Find and replace
- Matching is exact, with capitals, accents and spaces, and may be part of a word. Every occurrence is replaced, from left to right without overlapping, and what's put in isn't searched again. The replacement may be empty. The text to find can't be, and can't be the same as its replacement.
- The list has each of the language's translations that has the text, by its message's name, as it reads and as it would read. A result of over 8,000 bytes, which is more than any translation can take, isn't shown.
- One that the workbench would refuse is skipped, with the workbench's reason. Failing that, an outdated one is skipped, and so keeps the old term if its rewrite is undone. Failing that, one whose fixed parts would be altered is skipped. Each says why.
- Adding a fixed part, removing one, or moving one past another alters them too. A match may include one that comes through whole, as in `De %s` to `Par %s`. All of `{0:N2}` or `{{ name | upcase }}` is fixed, but `{two words}`, `%.2f` and a `#` outside a plural are plain text.
- One press saves the rest, on every page of the list, under the presser's name and with the time of the press. A translation that has gained the text since the list, or was skipped in it, is left alone.
- Nothing is saved if one of the rest has since been removed, outdated by a rewrite, or saved again, even with the same words. The translator is told so, and gets a fresh list, which can't be saved in its first second.
- A press sends back the translations that it changes, so it has the room that an upload's save has, which is 60 MB.
- Typing in either field, or leaving the screen, drops the list.
