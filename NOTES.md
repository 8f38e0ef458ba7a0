# Notes

## Open questions
None.

## Rules that must always hold
1. Joining the parts gives back the exact message.
2. A character that takes two units is never split between parts.
3. No part is over its size limit, and we never count more parts than the message needs.
4. No suggestion or edit changes a customer's details, a reference code, a link, an address or marked
   text, or joins anything to one.
5. A suggestion or an edit uses only the substitutions that are approved for its template's language.
   A suggestion always saves a part, and an edit always lowers the sum of its samples' parts.
6. Characters are classified by the old C module, and by nothing else.
7. Marking text never changes the message that's sent, its units or its parts.
8. Every sample is either in the report or counted in a warning, so long as there's a template.
9. A new template, filled for any customer, is the old message with just the listed substitutions. So
   `report` on the written file gives exactly the sum that `revise` counted.
10. `revise` never replaces a file, and never leaves part of one. A refused run writes nothing.
11. A word or a phrase is never replaced inside a longer word.
12. Whenever plain letters in the edited wording would lower a template's sum, `revise` says so.

## Other rules
- The basic alphabet is GSM 03.38 with its extension table, and no shift tables.
- An empty message costs one part.
- A limit is at least 2, and a longer message's limit can't be above that of a single part.
- Text is never trimmed or normalized. An accent that's typed apart from its letter is outside the
  basic alphabet, and a substitution for "ã" doesn't match it. `split` counts a byte order mark too.
- `split` cuts between words, unless that takes more parts than the message needs (rule 3). Then the
  whole message is cut wherever a part is full. So its count is always that of `report` and `revise`.
  A whole word is never worth an extra paid part, even if it's a reference.
- For `split`, only the plain space, the line feed and the carriage return end a word, so a tab doesn't.
  Each goes in by itself, so a cut may fall between a carriage return and its line feed.
- A word is too long for a part of its own if its units are over the limit for a longer message's
  parts. It starts where it stands, and is cut wherever a part is full.
- Where a word is cut, a letter and a separate accent, or an emoji that's made of several characters,
  may be cut between those characters. The phone joins them again.
- Languages are compared whole, so "pt" doesn't cover "pt-BR". Case, spaces at the ends and whether
  an accent is typed apart make no difference.
- A template is refused if no sample suits it, or if a placeholder has no column. An empty cell is
  an empty value.
- Warnings come in the order of each language's first sample, before the report. They show the
  language in lower case, as quoted text. A sample with no language gets none, nor does a refused run.
- Every value that fills a placeholder is protected, whatever its column is called.
- Marked text of only zero-width spaces or joiners is refused too, as such a placeholder is. The `=`
  comes straight after the brace, so `{ =x}` is a placeholder.
- A word of a template runs from one space to the next, without the punctuation and symbols at its
  ends. Hyphens, underscores and slashes count as letters there, and ª and º don't. It's a code if it
  has a digit and isn't a plain number, so 9–18 is one too, or if it's attached to a placeholder.
  ’s, d’, l’, L’, nº, Nº, n.º and N.º stay wording beside a placeholder.
- In README.md's rule for links, a letter is of any script, with any separate accents. ª, º, hyphens,
  underscores and slashes aren't letters there.
- Suggestions are meant for languages with spaces. In Chinese, parts are counted correctly, but a
  sentence is one word, so few savings are found.
- A substitution is case-sensitive, and applies throughout the wording. One character matches
  anywhere, and anything longer only as whole words. But a letter isn't matched without its separate
  accent, nor an emoji inside a longer one, so "❤" doesn't match "❤" with U+FE0F after it. The
  longest match wins, and a replacement isn't replaced again.
- Where a `from` of several characters begins or ends with a letter or a digit, only punctuation and
  symbols may stand between that end and the nearest space, or the template's edge. Anything else goes
  on with the word, such as ², a zero-width space, marked text or a placeholder, even an empty one.
  So `s parcel` doesn't match in `{name}’s parcel`. Any other end matches anywhere.
- For matching, an emoji is one symbol, with its U+FE0F and all else that it's made of. That includes
  ℹ️. A keycap such as 1️⃣ has a digit, so a word that's attached to one is a code.
- For an unfinished row, zero-width spaces and joiners in `to` count as spaces, as in marked text.
- Substitutions aren't suggested if they'd put anything but punctuation or a currency sign between a
  name or a code and the nearest space, or leave no space between two of them. So "€" → "E" isn't
  suggested for `{amount}€`. Nor may they add or remove a character that overrides, embeds or
  isolates the direction of the text. One that would do any of that by itself isn't used at all.
- Punctuation may stand against a link, as against any code: "…" → "..." may turn `loja.pt/ação…` into
  `loja.pt/ação...`.
- The suggestion is the set of substitutions with fewest parts. The search of one message stops after
  1,024 sets or a megabyte of text, which covers every set of ten substitutions in 1,000 bytes. The
  report doesn't say when it stopped there.
- A suggestion lists only the substitutions that its saving needs. It's for one sample's message, and
  the column "if substituted" gives each message its own suggestion.
- Characters are blamed if plain letters in their place would save a part, and details if the
  message would take fewer parts without them, in the same encoding. Both can be blamed at once.
  Each character counts as one plain letter, and a separate accent or a joiner as none.
- A blamed sign, or letter above U+024F, is followed by its code: `а (U+0430)`.
- Quoted text is a JSON string. A character that can't be seen, such as a no-break space, is written
  as its code: `"\u00a0"`.
- A line shows the old estimate only if it's wrong. The table counts each message once.
- A price has at most six places, and costs are never rounded. Money has no commas, as in `1350.000`,
  since a comma would read as the decimal point.

### Revising
- An edit is the one set of substitutions, under the rules for suggestions, with the fewest parts
  summed over the template's samples. Some samples may get dearer. If no set lowers the sum, there's
  no edit. `monthly` makes no difference to it, even if it's 0.
- A template gets no edit if the best one would leave its whole row blank, since such a row is skipped
  and rule 9 would break.
- Ties go to fewer substitutions, and then to the set with the earliest row that the other lacks.
- Every set is tried if at most ten usable substitutions match in the wording, however long it is. A
  repeated row counts once. With more, the edit is no worse than any one alone or, where that's
  allowed, all together, and none that it lists is spare. The output doesn't say which search it was.
- `monthly` is ASCII digits, up to 1000000000, with no spaces around them. If it's empty or missing,
  it's the number of the template's samples. `report` ignores it.
- Two `monthly` columns in different capitals refuse `revise`, even if they agree or there's no
  template. `report` only refuses headings that are exactly the same.
- A month's parts are `monthly` × the sum ÷ the number of samples, to the nearest whole, halves up. A
  saving is the price times the difference between two such figures.
- The largest saving comes first, with ties in file order. At a price of 0, all are ties.
- "No approval" lists the edited wording's characters that force Unicode and aren't by themselves an
  approved `from`, in the order that they first appear. That includes any that the edit brought in.
  The line is there if plain letters for all that force Unicode, listed or not, would lower the sum,
  even if the month's saving is then 0. If it has nothing to list, "approved but not replaced" takes
  its place, and lists all that force Unicode in the same order.
- A new template keeps all that isn't replaced as it was typed, and doubles a brace that's brought in.
- `--out` changes only the edited cells, which get quotes if they now need them. It's written even if
  there's no edit, and before anything is printed. Anything of that name, even a folder or a broken
  link, refuses the run. A failed write exits with 3, and prints only its reason.
