# Reviews

## 2027-01-07, after "Cut between words"
One bug was found. The parts, the costs and the written files were otherwise right.

### Bug: a word or a phrase is replaced inside a word that has an apostrophe
    t.csv   template,language,text
            closed,en,"Hi {name}, you can’t collect your parcel today, but you can call our shop."
    s.csv   sample,language,name
            ana,,Ana
    a.csv   language,from,to
            en,you can,please

    tmp/main revise t.csv s.csv --price 0.045 --approved a.csv --out new.csv

- **The right answer** leaves `can’t` alone. NOTES.md says that a word "runs from one space to the
  next, without the punctuation and symbols at its ends", and that anything longer than a character
  matches "only as whole words". Replacing just the second `you can` gives 70 units, and saves the part.
- **The program** prints this, and writes it to new.csv. `report` suggests the same for Ana.

      "Hi {name}, please’t collect your parcel today, but please call our shop."

- Likewise `you` → `u` turns `you’re` into `u’re`. If the owner wants some matches of that kind, as of
  `adresse` in `l’adresse`, NOTES.md has to say which.

### For the owner to decide
README.md or NOTES.md names each of these gaps. Each was tried, and could hurt a user.
1. **`split` still cuts a reference if whole words would cost a part,** and doesn't say that it did.
   This is NOTES.md's open question. It happens to an ordinary message at the standard limits:

       1 [67] "Olá Ana Silva, a sua encomenda já pode ser levantada com a ref. LX-"
       2 [66] "20417 na loja do Chiado, de segunda a sexta, entre as 9h e as 18h."

2. **A name or a coupon that's typed into a template, and not marked, can be changed.** With the usual
   accents approved, `VERÃO` became `VERAO`, and `João Simões` became `Joao Simoes`, with no warning.
3. **A link that the rule misses can be broken.** `Loja.Pt/devolução` and `intranet/ação` became
   `Loja.Pt/devolucao` and `intranet/acao`, in `report` and in `revise`.
4. **With over ten substitutions, `revise` can miss the best edit without saying so.** It did for 2 of
   107 generated templates with 11 or 12, under small limits. It was never worse than one alone or all
   together.
5. **A column headed `Monthly` is ignored without a warning,** so a template that's sent 9,000 times
   counts as one message for each sample. Only the `sent` figure shows it.

### What was tried
- 30,000 generated templates, with three samples each and small limits, against a separate model in
  Python that tries every set of up to ten substitutions. It compared `report`'s parts and suggestions,
  `revise`'s edits and monthly figures, and the written file. 4,800 of the texts also went through
  `split`. There was no difference. The model took words as the program does, so it missed the bug.
- CSV with a byte order mark, blank rows, repeated or empty headings, short and long rows, stray quotes,
  and a file cut short inside a quote. Files from pipes, `--out` onto an input, a folder or a broken
  link, a full standard output, `split` piped into itself, odd prices and the largest limits.
- Large inputs. `split` takes under a second for 5 MB. With some 400 approved abbreviations, `report`
  takes 25 s for 10,000 messages, and `revise` under a second. A template of 20,000 flags in a row, with
  that flag approved, takes `report` 77 s. No real template is like that, so it isn't counted as a bug.

## 2027-01-07, a second look at the same program
One more bug was found, a small one. The bug above is still open.

### Bug: a word isn't matched straight after an emoji such as ⚠️
    t.csv   template,language,text
            today,pt,"⚠️Importante: {name}, a sua encomenda sai hoje da nossa loja da Rua Augusta."
    s.csv   sample,language,name
            ana,,Ana
    a.csv   language,from,to
            pt,Importante,Aviso

    tmp/main revise t.csv s.csv --price 0.045 --approved a.csv

The emoji is U+26A0 U+FE0F, with no space after it.
- **The right answer** is the edit `"Importante" → "Aviso"`, which takes 73 units down to 68 and saves
  a part. NOTES.md says that a word is taken "without the punctuation and symbols at its ends", and that
  every set is tried.
- **The program** prints `parts 2 → 2, saves 0.000`, with no edit. `report` suggests nothing either.
- ➡️ and ✔️ do the same. The saving is found after 🚨, 👍🏽, 🇵🇹 or a bare U+26A0, and in `Importante⚠️`.

### For the owner to decide
Each of these was tried, and could hurt a user. None breaks a written rule.
1. **Approving what the "no approval" line asks for may save nothing, and the line then goes away.**
   For `Obrigado {name} ❤️ A sua encomenda sai hoje da nossa loja da Rua Augusta, em Lisboa.` it says
   `no approval for ❤ (U+2764) U+FE0F, plain letters would save 0.045 more`. With `❤` → `<3` and U+FE0F
   → nothing approved, there's no edit and no reason. The two have to be approved as one `from`. It's
   the same with `º` → `o` for `{floor}º andar`, since that would join a letter to a detail.
2. **A word of one letter is replaced inside every word.** Approving `o` → nothing, to drop the article,
   gave the edit `Olá {name},  pedid e  recib saem hje da nssa lja d Chiad, até às dez.`
3. **An empty `to` deletes, which README.md and NOTES.md don't say.** So a row that's unfinished or cut
   short, `pt,á,`, made `--out` write `Ol {name}, a sua encomenda j est disponivel…`. The output does
   list `"á" → ""`.
4. **A sign at a link's end can be changed.** With `]` → `)` approved, `loja.pt/ajuda_[pt]` became
   `loja.pt/ajuda_[pt)`.
5. **An approved row with a mistyped language is ignored without a warning,** unlike a sample. With
   `pt-PT` for `pt`, `report` just shows no saving.
6. **`revise` misses the best edit at the standard limits too** (the first review's item 4). It did for
   34 of 2,000 templates made of ordinary Portuguese phrases, with 11 to 13 substitutions. `report` found
   the best saving for all 6,000 of their messages.

### What was tried
- 12,000 generated templates against a separate model in Python, for what the first review didn't
  compare: blame, old estimates, the "no approval" line, the order, the totals and the warnings' lines.
  The files had all four separators, shuffled columns, mixed line endings, blank rows and line breaks
  in cells, and the file from `--out` was compared byte for byte. There was no difference.
- Files in UTF-16 or Windows-1252, with CR endings, joined to themselves, or replaced during a run.
  Sixteen runs at once with the same `--out`, of which one wrote it. Odd paths, closed streams, 50,000
  warnings into a slow pipe, control characters in a warning, and a run that's suspended for 40 s.
- Ten templates and 20,000 samples. `revise` takes 2 to 3 s in Portuguese, Russian or Vietnamese, with
  up to 256 approved rows. `report` takes 81 s and 725 MB for the 200,000 Portuguese messages.
