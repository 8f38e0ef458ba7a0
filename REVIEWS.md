# Reviews

## 2027-01-07, after "Cut between words"
One bug was found. The parts, the costs and the written files were otherwise right.

### Bug: a word or a phrase is replaced inside a word that has an apostrophe
    t.csv   template,language,text
            closed,en,"Hi {name}, you can’t collect your parcel today, but you can call our shop."
    s.csv   sample,language,name
            ana,,Ana
    a.csv   language,from,to
            en,you can,please

    tmp/main revise t.csv s.csv --price 0.045 --approved a.csv --out new.csv

- **The right answer** leaves `can’t` alone. NOTES.md says that a word "runs from one space to the
  next, without the punctuation and symbols at its ends", and that anything longer than a character
  matches "only as whole words". Replacing just the second `you can` gives 70 units, and saves the part.
- **The program** prints this, and writes it to new.csv. `report` suggests the same for Ana.

      "Hi {name}, please’t collect your parcel today, but please call our shop."

- Likewise `you` → `u` turns `you’re` into `u’re`. If the owner wants some matches of that kind, as of
  `adresse` in `l’adresse`, NOTES.md has to say which.

### For the owner to decide
README.md or NOTES.md names each of these gaps. Each was tried, and could hurt a user.
1. **`split` still cuts a reference if whole words would cost a part,** and doesn't say that it did.
   This is NOTES.md's open question. It happens to an ordinary message at the standard limits:

       1 [67] "Olá Ana Silva, a sua encomenda já pode ser levantada com a ref. LX-"
       2 [66] "20417 na loja do Chiado, de segunda a sexta, entre as 9h e as 18h."

2. **A name or a coupon that's typed into a template, and not marked, can be changed.** With the usual
   accents approved, `VERÃO` became `VERAO`, and `João Simões` became `Joao Simoes`, with no warning.
3. **A link that the rule misses can be broken.** `Loja.Pt/devolução` and `intranet/ação` became
   `Loja.Pt/devolucao` and `intranet/acao`, in `report` and in `revise`.
4. **With over ten substitutions, `revise` can miss the best edit without saying so.** It did for 2 of
   107 generated templates with 11 or 12, under small limits. It was never worse than one alone or all
   together.
5. **A column headed `Monthly` is ignored without a warning,** so a template that's sent 9,000 times
   counts as one message for each sample. Only the `sent` figure shows it.

### What was tried
- 30,000 generated templates, with three samples each and small limits, against a separate model in
  Python that tries every set of up to ten substitutions. It compared `report`'s parts and suggestions,
  `revise`'s edits and monthly figures, and the written file. 4,800 of the texts also went through
  `split`. There was no difference. The model took words as the program does, so it missed the bug.
- CSV with a byte order mark, blank rows, repeated or empty headings, short and long rows, stray quotes,
  and a file cut short inside a quote. Files from pipes, `--out` onto an input, a folder or a broken
  link, a full standard output, `split` piped into itself, odd prices and the largest limits.
- Large inputs. `split` takes under a second for 5 MB. With some 400 approved abbreviations, `report`
  takes 25 s for 10,000 messages, and `revise` under a second. A template of 20,000 flags in a row, with
  that flag approved, takes `report` 77 s. No real template is like that, so it isn't counted as a bug.
