# Notes

## Open questions
- **Does a translation count again if a rewrite is undone?** Here it does. It's tied to the exact words that its translator saw, so putting those words back restores it. Any other change, even a comma, outdates it.
- **Is a screen held back if a close fallback covers it?** Here it is. A screen that Canadian French readers get in French is held back in Canadian French. A missing French message counts each of its screens once, however many languages fall back on French.
- **Who may read the wording?** It may be unreleased, so people join by invitation alone. Everyone who has been invited reads all of it, and a server holds one product.
- **Which placeholders does the product use?** Only names in braces are checked. A translation can drop `%s` or `{0:N2}`, or change a plural's own words, such as `plural` and `other`, and still count.
- **Should a deletion be refused after any change to what it deletes?** Here a message or a language goes by the number of its translations, so one that was edited while the developer was being asked goes too. Removing a translation goes by its text, so one that has just been confirmed goes too.
- **Should the original be harder to replace?** Here the sample sets it back to English without asking, and replacing it keeps the messages that were written in the old one.
- **May a developer enable a translator whom an admin has disabled?** Here they may.
- **Are rarer language tags needed?** `de-1996` and `en-x-pirate` are refused, and the misordered `zh-TW-Hant` is accepted as a language of its own.

## Rules that must always hold
1. A previewed screen never mixes languages.
2. A screen is previewed in the first language along the chain that covers all of it.
3. A fallback chain never loops, and always ends with the original.
4. A translation counts only for the original wording that its translator saw.
5. A translation that's saved from an old screen, after a rewrite, never passes as current.
6. Missing translations are ranked by how many screens they hold back.
7. Only a language's translators write in it, and each under their own name.
8. Only developers change messages, screens, languages and who translates them.
9. A visitor sees nothing, and only developers see email addresses.

| Who | May |
|-|-|
| A visitor | Sign in, accept an invitation, or reset a password |
| A translator | Read every message, preview and ranking, and translate into the languages that they've been given |
| A developer | Also change messages, screens and languages, give anyone a language, and invite or disable translators |
| An admin | Also give roles, and disable anyone else |

## Other rules
- A save from before a rewrite is refused, and what was typed stays. If a rewrite arrives while a message is open, its translator has to say that they've read it before they can type or save.
- An outdated translation is kept, and is ranked as a missing one is. Saving it unchanged confirms it for the new wording, though not in the first second that it's open.
- Changing a message's name, note, look or screens outdates nothing.
- A tie in a ranking goes to what would complete more screens, then to the language's name, and then to the older message. The overview shows the first eight that hold back a screen.
- A translation is saved just as it was typed, with any spaces at its ends. It can't be blank, or over 2,000 characters.
- A translation has to have the same placeholders as its original, such as `{name}`, in any order. That includes those inside a plural, and `{{name}}` isn't `{name}`. A name has letters of any script, digits, and `_ . - $`.
- A message is on a screen at most once. A screen with no messages is left out of every count.
- Screens, and languages, can't have names that differ only in their capitals. Naming a screen that doesn't exist makes it.
- The original starts as English, and can be replaced only while it's the only language. No other language's tag can change.
- A language can't be removed while another falls back on it. Removing one, or deleting a message, deletes its translations, and is refused if their number has changed since the developer was asked. Deleting a screen keeps its messages.
- An import adds all of its messages or none, and never rewrites one.
- The sample loads only into an empty desk, and whoever loads it is given all of its languages.
