# Text Message Part Counter

This command helps a support center pay less for its text messages. It counts what each message
template costs, finds the letters and customer details that make it dearer, and rewrites the
templates with substitutions that you've approved.

A carrier sends a long message in several **parts**, and charges for each. A part's room is measured
in **units**. Most characters take one unit, and a few take two. How many units fit depends on
whether the whole message can be written in the **basic alphabet** of text messages (GSM 03.38):

| The message is sent in | A message of one part holds | Each part of a longer one holds | These take two units |
|-|-|-|-|
| the basic alphabet | 160 units | 153 units | `€ [ ] { } \ ^ ~ \|` and form feed |
| Unicode | 70 units | 67 units | most emoji |

The basic alphabet has é and à, but not ã, á or ’. One character outside it sends the whole message in
Unicode, which shrinks every part. So a message of 100 letters takes one part if it says `amanha`, and
two if it says `amanhã`. That one ã doubles its cost.

## Revising your templates
Run `stet build`, which needs a C compiler. It writes the program to tmp/main, with a folder
main.foreign that has to stay beside it.

The program reads three files. They're UTF-8 CSV, with commas or semicolons, and the ones below are in
[example/](example).

**The templates** are the messages that you send. A placeholder such as `{name}` stands for a customer's
detail. The column `monthly` is optional, and says how many are sent in a month.

    template,language,text,monthly
    pickup,pt,"Olá {name}, a sua encomenda {reference} já está disponível para levantamento na loja do Chiado.",9000
    pickup,en,"Hello {name}, your order {reference} is ready. It’s waiting for you at our Chiado shop.",2000
    refund,fr,"Bonjour {name}, nous avons remboursé 25€ pour la commande {reference}. Le virement arrivera sous cinq jours ouvrés. Merci de votre confiance.",400

**The samples** are typical customers, with a column for each placeholder. A sample with no language
suits every template.

    sample,language,name,reference
    ana,,Ana Silva,LX-20417
    joao,pt,João Conceição,LX-20418
    marie,fr,Marie-Hélène de La Rochefoucauld,LX-20419

**The approved substitutions** are the only changes that the program may make, and it makes none
without this file. `from` is a character, a word or a phrase. A row with no language applies to every
template.

    language,from,to
    pt,á,a
    pt,ã,a
    pt,ç,c
    pt,í,i
    ,’,'
    fr,Merci de votre confiance,Merci

Give those files to `revise`, with the price of one part. For each template, it chooses the set of
substitutions that takes the fewest parts over all its samples, even if some of them get dearer. That
set is the template's **edit**. The month's largest saving comes first.

    $ tmp/main revise example/templates.csv example/samples.csv --price 0.045 --approved example/approved.csv --out tmp/revised.csv
    pickup (pt): sent 9,000, parts 18,000 → 13,500, saves 202.500
      "á" → "a", "í" → "i"
      "Ola {name}, a sua encomenda {reference} ja esta disponivel para levantamento na loja do Chiado."
      samples: 1 cheaper, 1 unchanged, 0 dearer
    pickup (en): sent 2,000, parts 4,000 → 2,000, saves 90.000
      "’" → "'"
      "Hello {name}, your order {reference} is ready. It's waiting for you at our Chiado shop."
      samples: 1 cheaper, 0 unchanged, 0 dearer
    refund (fr): sent 400, parts 600 → 400, saves 9.000
      "Merci de votre confiance" → "Merci"
      "Bonjour {name}, nous avons remboursé 25€ pour la commande {reference}. Le virement arrivera sous cinq jours ouvrés. Merci."
      samples: 1 cheaper, 1 unchanged, 0 dearer
    total: sent 11,400, parts 22,600 → 15,900, saves 301.500

The revised templates are now in tmp/revised.csv, and the rest of that file is as it was in the old
one. `--out` refuses a file that exists, so remove it before you run this again. Leave `--out` off to
see the savings without writing anything.

If plain letters in place of those outside the alphabet would save more, a template gets one more line.
- `no approval for õ, plain letters would save 14.985 more` names the characters to ask approval for.
- `approved but not replaced: º, plain letters would save 4.500 more` means that they're all approved,
  but couldn't be used. An emoji of several characters, such as ❤️, has to be approved as one `from`.
  No letter may be joined to a detail, as `º` → `o` would do in `{floor}º andar`. And a longer
  replacement, such as `…` → `...`, may save nothing.

## Looking closer
`report` takes the same files and options, apart from `--out`. It shows what each sample's message
costs, what's to blame, and which substitutions would save a part.

    tmp/main report example/templates.csv example/samples.csv --price 0.045 --approved example/approved.csv

That prints [example/report.txt](example/report.txt), which ends with a table of costs and begins:

    pickup (pt)
      ana: 2 parts, 95 Unicode units, 0.090
        1 part with plain letters for á í in the wording
        save 1 part (0.045) with "á" → "a", "í" → "i"
          "Ola Ana Silva, a sua encomenda LX-20417 ja esta disponivel para levantamento na loja do Chiado."
      joao: 2 parts, 100 Unicode units, 0.090
        1 part with plain letters for á í in the wording; ã ç in {name}

João's message gets no suggestion, because only changing his name would help.

`split` shows the parts of the message on standard input, each with its units. A final newline counts.

    $ printf 'Pay now 25€ today please' | tmp/main split --basic-single 13 --basic-multi 11
    3 parts, 25 basic units (old estimate: 3 parts)
    1 [8] "Pay now "
    2 [11] "25€ today "
    3 [6] "please"

A message that fits in a single part stays whole. A longer one is cut between words, but **whole words
never cost an extra part.** If they would, the whole message is cut wherever a part is full, even
inside a reference. So `split` always shows as many parts as `report` and `revise` count.

The "old estimate" comes from the older C module in legacy/, which divides the length by a part's size.
It's only shown for comparison. That module still decides which characters are in the alphabet.

Every command takes other size limits, as `--basic-single`, `--basic-multi`, `--unicode-single` and
`--unicode-multi`. Bad input exits with 2, and lost output or a failed write with 3.

## Fine points and limits
**Codes and links.** Substitutions only change a template's own wording. They leave alone a customer's
details, and the reference codes, such as `VERÃO25`, links and addresses that are typed into it. A word
is a link or an address if it has a dot with a letter straight before it, and two small letters or two
capitals straight after it. It's then a code in every way. So `loja.pt/devolução`, `apoio@promoção.pt`
and `LOJA.PT/AÇÃO` stay as typed, while `amanhã.Obrigado` and `V.Exª` are wording. The rule misses
`Loja.Pt/ação` and `intranet/ação`, and leaves out any sign at a link's end, such as a closing bracket.
It also takes `amanhã.obrigado` for a link, which can hide a saving.

**Mark anything else that has to stay as typed,** as in `{=VERÃO}` or `{=Conceição Simões}`. That goes
for a name, a code with no digit or with a space, a plain number, a sign at a code's end, and a link
that the rule misses. Unmarked, they're wording, even in capitals, and may be changed. The message gets
exactly what stands between `{=` and `}`, which can't hold a brace or be blank. Elsewhere in a template,
write a brace as `{{` or `}}`.

**Matching.** One character matches anywhere, even if it's a word by itself. A longer word or a phrase
is only replaced where it's whole. So `adresse` matches in `(adresse),` and `⚠️adresse`, and not in
`l’adresse`, `ici—adresse` or `adresse-type`. An end that isn't a letter or a digit can be anywhere, so
`’s` matches in `It’s`. In a language without spaces, such as Chinese, parts are counted correctly, but
few savings are found.

**Deleting.** An empty `to` deletes, as for an emoji, a phrase or the Russian `ь`. But a row is taken as
unfinished if its `from` is one letter up to U+024F, with or without separate accents, and its `to` is
blank. That refuses the run, whatever the row's language. ª and º aren't letters here.

**Languages.** Samples whose language has no template are left out, with one warning for each language
on standard error. The exit status doesn't change. An approved row in such a language gets no warning.

**Monthly counts.** Write `monthly` in digits only, up to 1000000000. If it's empty or missing, each
sample counts as one message. The heading may have any mix of capitals, and `revise` refuses a file with
two such columns. `report` ignores them.

**The searches can miss a saving, and don't say so.** `report` may miss one if over ten approved
substitutions occur in a message, or it has over 1,000 bytes. `revise` may miss the best edit if over ten
match in a template. It then does no worse than any one alone or, where that's allowed, all together.

## What's proved
The proofs start from the C module's answer and the rows that were read from the files, and stop before
the output is formatted. They don't rule out a crash, or a run that never ends.

- **Units.** Each character has the class that the C module gave it, and a message's encoding and units
  follow from those classes.
- **Parts.** Joining the parts gives back the exact message, and no character is split between two. No
  part is over its limit, and no other cutting in that encoding takes fewer. `split` keeps whole every
  word that a part could hold, unless that would take an extra part.
- **Templates.** Just the well-formed ones are accepted. All of their text, placeholders and marks are
  kept in place, and a sample's values go in exactly as they are.
- **Samples.** `report` measures each sample that suits a template once, and its totals count it once.
  If there's a template, any other sample is counted as left out.
- **Names and codes.** A suggestion or an edit uses only substitutions approved for its language. It
  never changes a customer's value, marked text, or a code or link that was recognized. It joins nothing
  but punctuation or a currency sign to one, and adds or removes no character that sets the text's
  direction. The program checks those last two on every run.
- **Savings.** A suggestion takes fewer parts, and an edit lowers the sum of its samples' parts. That's
  checked on every run too. `report` misses no saving that one allowed substitution would make by itself.
  A month's parts are the messages sent times the samples' average, rounded.
- **New templates.** Each can be read again, and gives any customer their old message with the listed
  substitutions applied. No file is replaced or left in part, and a refused run writes none. That takes
  on trust the library's call that creates a file.

## What's only tested
- The C module is compared with the GSM 03.38 table for every character, and its estimate with packing.
- Reading the command line and the files is tested, including languages, `monthly` and unfinished rows.
- Recognizing codes and links is tested, and so is which characters count as punctuation or set the
  text's direction.
- What a substitution matches, that it's never inside a longer word, and that the rest of the wording is
  kept, are compared with simple models.
- Finding a saving that needs several substitutions, and finding any edit, are compared with trying
  every set on small inputs.
- The file from `--out` is tested to keep all else as it was typed, and to give the sum that `revise`
  counted. The write is tried with a full or failing disk, a kill and a power cut.
- All that's printed is tested by running the whole command, in src/end_to_end/ and test/. That includes
  the blame, the money, the order, the totals of `revise`, the warnings, and the plain-letters line.

`stet prove` checks the proofs, and `stet test --scripts` runs the tests. [NOTES.md](NOTES.md) has the
rules that must always hold, and the finer ones that this page leaves out.
