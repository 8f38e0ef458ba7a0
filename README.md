# Text Message Part Counter

Counts the paid parts of text messages. It fills templates with sample values, compares their costs,
names the characters and customer details behind each extra part, and suggests approved
substitutions that would save one.

The older C module in legacy/ still classifies the characters. Its estimate by division is only
shown for comparison, and the parts are counted by packing them.

## Running it
`stet build` writes tmp/main, and needs a C compiler. Keep the folder main.foreign beside the program.

    tmp/main report example/templates.csv example/samples.csv --price 0.045 --approved example/approved.csv

That prints [example/report.txt](example/report.txt), which ends with a table of costs and begins:

    pickup (pt)
      ana: 2 parts, 95 Unicode units, 0.090
        1 part with plain letters for á í in the wording
        save 1 part (0.045) with "á" → "a", "í" → "i"
          "Ola Ana Silva, a sua encomenda LX-20417 ja esta disponivel para levantamento na loja do Chiado."
      joao: 2 parts, 100 Unicode units, 0.090
        1 part with plain letters for á í in the wording; ã ç in {name}

João's message gets no suggestion, because only changing his name would help.

The files are UTF-8 CSV, with commas or semicolons. A sample or a substitution with no language
applies to every language.

| File | Columns |
|-|-|
| templates | `template`, `language`, `text`. Write a placeholder as `{name}`, and a brace as `{{` or `}}` |
| samples | `sample`, `language`, and one for each placeholder |
| `--approved` (optional) | `language`, `from`, `to`. `from` is a character, a word or a phrase |

`split` shows the parts of the message on standard input, each with its units. A final newline counts.

    $ printf 'abc€def' | tmp/main split --basic-single 6 --basic-multi 4
    3 parts, 8 basic units (old estimate: 2 parts)
    1 [3] "abc"
    2 [4] "€de"
    3 [1] "f"

Both commands take the size limits, in units. Bad input exits with 2, and lost output with 3.

| | A message of one part | Each part of a longer one |
|-|-|-|
| Basic alphabet, where `€ [ ] { } \ ^ ~ \|` and form feed take two units | `--basic-single 160` | `--basic-multi 153` |
| Unicode, where most emoji take two | `--unicode-single 70` | `--unicode-multi 67` |

## What's proved
- Joining the parts gives back the exact message. Each part is valid text by itself, so a character
  that takes two units is never split.
- A message that fits in one part gets one. Otherwise no part is over the limit, and none has room
  for the character that starts the next.
- A sample's values go into a template exactly as they are. A suggestion leaves every one of them
  unchanged, and also each code that was recognized in the template.
- A suggestion uses only substitutions from the list that it's given, and the message that they
  produce packs into fewer parts.

## What's only tested
- The C module, whose classification is compared with the GSM 03.38 table for every character, and
  the choice of encoding, limits and units that the proofs above rely on.
- That no other way of cutting a message needs fewer parts.
- Reading the files, finding placeholders and codes in a template, choosing the substitutions for its
  language, matching them in the wording, and joining the pieces into a message.
- That a saving is found if there is one. For single characters, the search is compared with trying
  every set. It isn't exhaustive, and can miss a saving if approved phrases overlap, if a replacement
  has a two-unit character, or if a Unicode part holds over half the units of a basic one.
- The causes, the costs, and all that's printed.
