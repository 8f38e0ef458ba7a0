# Notes

## Open questions
None.

## Rules that must always hold
1. Joining the parts gives back the exact message.
2. A character that takes two units is never split between parts.
3. No part is over its size limit, and we never count more parts than the message needs.
4. No suggestion or edit changes a customer's details, a reference code, a link, an address or marked
   text, or joins anything to one.
5. A suggestion or an edit uses only the substitutions that are approved for its template's language.
   A suggestion always saves a part, and an edit always lowers the sum of its samples' parts.
6. Characters are classified by the old C module, and by nothing else.
7. Marking text never changes the message that's sent, its units or its parts.
8. Every sample is either in the report or counted in a warning, so long as there's a template.
9. A new template, filled for any customer, is the old message with just the listed substitutions. So
   `report` on the written file gives exactly the sum that `revise` counted.
10. `revise` never replaces a file, and never leaves part of one. A refused run writes nothing.
11. A word or a phrase is never replaced inside a longer word.
12. Whenever plain letters in the edited wording would lower a template's sum, `revise` says so.

## Other rules

### Parts
- The basic alphabet includes GSM 03.38's extension table, and no shift tables.
- An empty message costs one part.
- A limit is at least 2, and a longer message's limit can't be above that of a single part.
- Text is never trimmed or normalized. An accent that's typed apart from its letter is outside the
  basic alphabet, and a substitution for "ã" doesn't match it. `split` counts a byte order mark too.
- For `split`, only the plain space, the line feed and the carriage return end a word. So punctuation
  and tabs belong to their word, and a no-break space holds `25 €` together.
- Parts are filled in turn, and a word that doesn't fit begins the next one. Spaces and line breaks go
  in one at a time, so a cut may fall between a carriage return and its line feed.
- A word whose units are over the limit for a longer message's parts starts where it stands, and is cut
  wherever a part is full. The cut may fall before a separate accent, or inside an emoji that's made of
  several characters. The phone joins them again.

### The files
- `report` and `revise` refuse the same files and give the same warnings, except over `monthly`.
- A file is refused if two of its headings are exactly the same.
- Languages are compared whole, so "pt" doesn't cover "pt-BR". Case, spaces at the ends and whether
  an accent is typed apart make no difference.
- A template is refused if no sample suits it, or if a placeholder has no column. An empty cell is
  an empty value.
- Warnings come before the report, in the order of each language's first sample, and give that sample's
  line. They show the language in lower case, as quoted text. A sample with no language gets none, nor
  does a refused run.
- Marked text, a placeholder's name or a `to` is blank if it has only spaces, zero-width spaces or
  joiners.
- The `=` of marked text comes straight after the brace, so `{ =x}` is a placeholder, and `{{=x}}` is
  plain text.

### Names and codes
- Every value that fills a placeholder is protected, whatever its column is called.
- All of a marked text is a code, and never one of the customer's details, so it needs no column.
- A word of a template runs from one space to the next, without the punctuation and symbols at its
  ends. Hyphens, underscores and slashes count as letters there, and ª and º don't. It's a code if it
  has a digit and isn't a plain number, as 9–18 and 1️⃣Importante do, or if it's attached to a
  placeholder or marked text. ’s, d’, l’, L’, nº, Nº, n.º and N.º stay wording beside those.
- In README.md's rule for links, a letter is of any script, with any separate accents. ª, º, hyphens,
  underscores and slashes aren't letters there.
- Substitutions aren't used if they'd put anything but punctuation or a currency sign between a name
  or a code and the nearest space, or leave no space between two of them. So "€" → "E" isn't used for
  `{amount}€`, and "…" → "..." may be for `loja.pt/ação…`. Nor may they add or remove a character that
  overrides, embeds or isolates the direction of the text. One that would do any of that by itself
  isn't used at all.

### Matching
- A substitution is case-sensitive, and applies throughout the wording. The longest match wins, and a
  replacement isn't replaced again.
- A letter isn't matched without its separate accent, nor an emoji inside a longer one, so "❤" doesn't
  match "❤" with U+FE0F after it. An emoji is one symbol with all that it's made of, even ℹ️.
- A word or a phrase is whole at an end if only punctuation and symbols stand between that end and the
  nearest space, or the template's edge. Anything else goes on with the word, such as ², a zero-width
  space, marked text or a placeholder, even an empty one. So `s parcel` doesn't match in
  `{name}’s parcel`.

### The report
- The suggestion is the set of substitutions with fewest parts, and lists only those that its saving
  needs. The search of one message stops after 1,024 sets or a megabyte of text.
- A suggestion is for one sample's message, and the column "if substituted" gives each message its own.
- Characters are blamed if plain letters in their place would save a part, and details if the
  message would take fewer parts without them, in the same encoding. Both can be blamed at once.
  Each character counts as one plain letter, and a separate accent or a joiner as none.
- A blamed sign, or letter above U+024F, is followed by its code: `а (U+0430)`.
- Quoted text is a JSON string. A character that can't be seen, such as a no-break space, is written
  as its code: `"\u00a0"`.
- A line shows the old estimate only if it's wrong.
- A price has at most six places, and costs are never rounded. Money has no commas, as in `1350.000`,
  since a comma would read as the decimal point.

### Revising
- `monthly` makes no difference to the edit, even if it's 0.
- A template gets no edit if the best one would leave its whole row blank, since such a row is skipped
  and rule 9 would break.
- Ties go to fewer substitutions, and then to the set with the earliest row that the other lacks.
- Every set is tried if at most ten usable substitutions match in the wording, however long it is. A
  repeated row counts once. With more, the edit still lists none that's spare.
- The digits of `monthly` are ASCII, with no spaces around them. Two such columns are refused even if
  they agree, or there's no template.
- A month's parts are `monthly` × the sum ÷ the number of samples, to the nearest whole, halves up. A
  saving is the price times the difference between two such figures.
- Equal savings come in the file's order. At a price of 0, all are equal.
- "No approval" lists the edited wording's characters that force Unicode and aren't by themselves an
  approved `from`, in the order that they first appear. That includes any that the edit brought in.
  "Approved but not replaced" lists all that force Unicode, in the same order. Either line's saving is
  that of plain letters for all that force Unicode, listed or not, and may be 0 for the month.
- A new template keeps all that isn't replaced as it was typed, and doubles a brace that's brought in.
- An edited cell gets quotes if it now needs them. `--out` is written even if there's no edit, and
  before anything is printed. A folder or a broken link of that name refuses the run too. A failed
  write prints only its reason.
