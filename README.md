# Text Message Part Counter

Counts the paid parts of text messages. It fills templates with sample values, compares their costs,
names the characters and customer details behind each extra part, and suggests approved
substitutions that would save one. It also revises each template once, for all customers.

The older C module in legacy/ still classifies the characters. Its estimate by division is only
shown for comparison, and the parts are counted by packing them.

## Running it
`stet build` writes tmp/main, and needs a C compiler. Keep the folder main.foreign beside the program.

    tmp/main report example/templates.csv example/samples.csv --price 0.045 --approved example/approved.csv

That prints [example/report.txt](example/report.txt), which ends with a table of costs and begins:

    pickup (pt)
      ana: 2 parts, 95 Unicode units, 0.090
        1 part with plain letters for á í in the wording
        save 1 part (0.045) with "á" → "a", "í" → "i"
          "Ola Ana Silva, a sua encomenda LX-20417 ja esta disponivel para levantamento na loja do Chiado."
      joao: 2 parts, 100 Unicode units, 0.090
        1 part with plain letters for á í in the wording; ã ç in {name}

João's message gets no suggestion, because only changing his name would help.

A word of a template is a link or an address if it has a dot with a letter straight before it, and
two small letters or two capitals straight after it. It's then a code in every way. So
`loja.pt/devolução`, `apoio@promoção.pt` and `LOJA.PT/AÇÃO` stay as typed, while `amanhã.Obrigado`
and `V.Exª` are wording. The rule goes by shape alone. It misses `Loja.Pt/ação` and `intranet/ação`,
and leaves out any sign at a link's end, such as a closing bracket. It also takes `amanhã.obrigado`
for a link, which can hide a saving.

Mark anything else that has to stay as typed, as in `{=VERÃO}` or `{=Conceição Simões}`. That goes
for a name, a code with no digit or with a space, a plain number, a sign at a code's end, and a link
that the rule misses. Unmarked, they're wording, even in capitals, and a suggestion may change them.
- The message gets exactly what stands between `{=` and `}`, spaces included. It needs no column.
- It can't hold a brace, be empty or be only spaces. `{{=x}}` is the plain text `{=x}`.
- All of it is a code, and never one of the customer's details. Text that's attached to it is treated
  as text attached to a placeholder is.

The files are UTF-8 CSV, with commas or semicolons. A sample or a substitution with no language
applies to every language.

| File | Columns |
|-|-|
| templates | `template`, `language`, `text`, and for `revise` an optional `monthly`. Write a placeholder as `{name}`, marked text as `{=text}`, and a brace as `{{` or `}}` |
| samples | `sample`, `language`, and one for each placeholder |
| `--approved` (optional) | `language`, `from`, `to`. `from` is a character, a word or a phrase |

A word or a phrase is only replaced where it's whole. So `adresse` matches in `(adresse),` and
`⚠️adresse`, and not in `l’adresse`, `ici—adresse` or `adresse-type`. An end that isn't a letter or a
digit can be anywhere, so `’s` matches in `It’s`. One character matches anywhere.

An empty `to` deletes, as for an emoji, a phrase or the Russian `ь`. But a row is taken as unfinished
if its `from` is one letter up to U+024F, with or without separate accents, and its `to` is empty or
only spaces. That refuses the run, whatever the row's language. ª and º aren't letters here.

    parts: approved.csv:3: "to" is blank, which would delete the letter á

Samples whose language has no template are left out, with one warning for each language on standard
error. It gives the line of the first of them, and doesn't change the exit status.

    parts: samples.csv:3: no template in "ptt", samples left out: 2

`revise` has the same files, options, refusals and warnings. For each template it chooses the one set
of substitutions that takes the fewest parts over all its samples, even if some of them get dearer.

    tmp/main revise example/templates.csv example/samples.csv --price 0.045 --approved example/approved.csv --out new.csv

That prints [example/revise.txt](example/revise.txt), with the month's largest saving first:

    pickup (pt): sent 9,000, parts 18,000 → 13,500, saves 202.500
      "á" → "a", "í" → "i"
      "Ola {name}, a sua encomenda {reference} ja esta disponivel para levantamento na loja do Chiado."
      samples: 1 cheaper, 1 unchanged, 0 dearer
    …
    total: sent 11,400, parts 22,600 → 15,900, saves 301.500

- `monthly` is the messages sent in a month, in digits only, up to 1000000000. Without it, each sample
  counts as one message. This heading may have any mix of capitals, and a file with two such columns
  is refused.
- A line such as `no approval for õ, plain letters would save 14.985 more` names the characters to
  ask approval for.
- If they're all approved, and plain letters would still save, the line is instead
  `approved but not replaced: º, plain letters would save 4.500 more`. The usual reasons are:
  - An emoji of several characters, such as ❤️, has to be approved as one `from`.
  - No letter may be joined to a detail, as `º` → `o` would do in `{floor}º andar`.
  - A longer replacement, such as `…` → `...`, may save nothing.
- `--out` writes the templates with their edits, and keeps the rest of the file as it was. It refuses
  a file that exists, and never leaves part of one.
- If over ten approved substitutions occur in a template, the search may miss the best set. It does
  no worse than any one alone or, where that's allowed, all together.

`split` shows the parts of the message on standard input, each with its units. A final newline counts.

    $ printf 'abc€def' | tmp/main split --basic-single 6 --basic-multi 4
    3 parts, 8 basic units (old estimate: 2 parts)
    1 [3] "abc"
    2 [4] "€de"
    3 [1] "f"

A message that fits in a single part stays whole. A longer one is cut between words:

    $ printf 'Pay now 25€ today please' | tmp/main split --basic-single 13 --basic-multi 11
    3 parts, 25 basic units (old estimate: 3 parts)
    1 [8] "Pay now "
    2 [11] "25€ today "
    3 [6] "please"

- A word is a run of characters other than the plain space, the line feed and the carriage return.
  So punctuation belongs to its word, and a no-break space holds `25 €` together.
- Parts are filled in turn. A word that doesn't fit in what's left of a part begins the next one.
- Spaces and line breaks go in one at a time, so a part may end with one, or begin with one.
- A word that's too long for a part of its own starts where it stands, and is cut wherever a part is
  full.
- **Whole words never cost an extra part.** If they would, the whole message is cut wherever a part is
  full, even inside a word. So `split` always shows as many parts as `report` and `revise` count.

All commands take the size limits, in units. Bad input exits with 2, and lost output or a
failed write with 3.

| | A message of one part | Each part of a longer one |
|-|-|-|
| Basic alphabet, where `€ [ ] { } \ ^ ~ \|` and form feed take two units | `--basic-single 160` | `--basic-multi 153` |
| Unicode, where most emoji take two | `--unicode-single 70` | `--unicode-multi 67` |

## What's proved
The proofs start from the C module's answer and the rows that were read from the files, and stop before
the output is formatted or printed. They don't rule out a crash, or a run that never ends.

**Parts**
- Each character has the class that the C module gave it. A message is Unicode exactly when one of
  its characters is outside the alphabet. Its units are then those of UTF-16, and otherwise one for
  each character and one more for each that's in the extension table.
- Joining the parts gives back the exact message. Each part is valid text by itself, so a character
  that takes two units is never split.
- No part is over the limit for its encoding, and no other way of cutting the message in that
  encoding keeps to the limits with fewer parts.
- All of that holds for `split` too, which shows just as many parts as `report` and `revise` count.
- `split` keeps whole every word that a part could hold, and puts as much in each part as it can.
  The one exception is a message that would then need an extra part. It's cut wherever a part is
  full, even inside a reference.

**Templates**
- Every well-formed template is accepted, and no other. Its placeholders and marked text are all
  found, each in its place, and all the other text is kept.
- A sample's values go into the message exactly as they are.

**The report**
- Each sample that suits a template is measured once, with the encoding, units and parts of its
  message. The totals of messages and parts count it once.
- If there's a template, each sample either suits one or is counted among those that are left out in
  its language, and never both. The warnings' lines, order and printing are only tested.

**Suggestions and edits**

These hold for a suggestion from `report`, and for an edit from `revise` with any customer's values.
- They use only substitutions that are approved for the template's language. **What a substitution
  matches, and that the rest of the wording is kept, is only tested.**
- They never change a customer's value, marked text, or a code, link or address that was recognized
  in the template. Recognizing those is only tested.
- They add nothing but punctuation or a currency sign between any of those and the nearest space, and
  leave a space in any wording that they change between two of them. They add or remove no character
  that overrides, embeds or isolates the direction of the text. The program checks this on every run,
  and it's proved that nothing gets past the check. Which characters count as punctuation, or as
  setting the direction, is only tested.

**Savings**
- A suggested message takes fewer parts, and an edit lowers the sum of its samples' parts. The program
  checks this on every run too, by packing the new messages.
- If one approved substitution would save parts by itself, within the rules above, `report` has a
  suggestion that saves at least as many. Finding a saving that needs several is only tested, and so
  is finding any edit in `revise`.
- A month's parts are the messages sent times the samples' average, with halves rounded up, and are
  never higher after an edit.

**New templates**
- A new template can always be read again. Filled for any customer, it gives the same message as making
  the listed substitutions in their old one. So the samples take the parts that `revise` counted.
  Putting the template in the CSV file is only tested.
- The program never replaces a file or leaves part of one, and a run that's refused writes none. This
  takes on trust the library's call that creates a new file.

## What's only tested
- The C module, whose classification is compared with the GSM 03.38 table for every character, and
  its old estimate.
- Reading the command line and the files, including that a language's case is ignored, and that an
  unfinished row is refused. That's tried for every character below U+0500.
- Recognizing codes, with every character below U+3100 as the one that joins a code's groups.
- Recognizing links and addresses. The rule is tried on every word of five letters and signs of seven
  kinds, and generated links are looked for in the suggestions.
- That the characters which are allowed beside a name never become part of it. Every one is tried.
- That text attached to marked text is treated as it is beside a placeholder.
- Matching and replacing in the wording, that the rest of it is kept, and that no word or phrase is
  replaced inside a longer word. Phrases are compared with a model on lists of words, and with one on
  letters, signs, spaces and placeholders. Each emoji character but the digits is tried beside a word.
- That the best saving is found when it takes several substitutions, and that none of those listed
  is spare. The search is compared with trying every set of letters, words and phrases, under small
  limits, and among many substitutions that make no difference. It can miss a saving if over ten
  substitutions occur in a message, or it has over 1,000 bytes, since it may then give up without
  saying so.
- That an edit has the fewest parts, and how ties are broken. The choice is compared with packing
  every message under every set, and the search's quick count with real packing. With over ten
  substitutions, it's compared with each alone and all together.
- That a new template keeps its placeholders and marks as they were typed, that `--out` keeps the
  rest of the file, and that `report` on that file gives the same sum. The write is tried with a full
  or failing disk, a kill and a power cut.
- For `revise`, reading `monthly`, the order, the total and the samples' counts.
- That `revise` says so whenever plain letters would lower the sum, by "no approval" or by "approved
  but not replaced". The line is compared with packing the messages of the written file.
- The causes, the costs in money, and all that's printed. The table is compared with a plain count.
