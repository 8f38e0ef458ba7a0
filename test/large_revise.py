#!/usr/bin/env python3
# Runs revise on large inputs, and packs the messages of the file that it writes in Python.
import csv
import os
import random
import subprocess


def write(name, rows):
    with open(name, "w", encoding="utf-8", newline="") as file:
        csv.writer(file).writerows(rows)


def revise(out):
    command = [os.environ["PROGRAM"], "revise", "t.csv", "s.csv", "--price", "0.05"]
    command += ["--approved", "a.csv", "--out", out]
    done = subprocess.run(command, stdout=subprocess.PIPE, check=True, timeout=120)
    with open(out, encoding="utf-8", newline="") as file:
        texts = [row["text"] for row in csv.DictReader(file)]
    return done.stdout.decode().splitlines()[-1], texts


# Every character here is ASCII, an accent that forces Unicode, or € which is two basic units.
def count_parts(message):
    if not message.replace("€", "").isascii():
        return 1 if len(message) <= 70 else -(-len(message) // 67)
    if len(message) + message.count("€") <= 160:
        return 1
    parts, room = 1, 153
    for char in message:
        width = 2 if char == "€" else 1
        if width > room:
            parts, room = parts + 1, 153
        room -= width
    return parts


def total(old, new, customers):
    before, after = (
        sum(count_parts(text.format(*values)) for text in texts for values in customers)
        for texts in (old, new)
    )
    sent, saving = len(old) * len(customers), (before - after) / 20
    return f"total: sent {sent:,}, parts {before:,} → {after:,}, saves {saving:.2f}"


def check(templates, customers, out):
    write("t.csv", [["template", "language", "text"]] + [["t", "pt", text] for text in templates])
    write("s.csv", [["sample", "language", 0, 1, 2]] + [["s", "", *values] for values in customers])
    line, written = revise(out)
    assert written == [text.translate(str.maketrans(accents, letters)) for text in templates]
    assert line == total(templates, written, customers), line


accents, letters = "áâãçêíóôõú", "aaaceiooou"
write("a.csv", [["language", "from", "to"]] + [["", a, b] for a, b in zip(accents, letters)])

# Ten templates, each with 1,024 sets to try, and 20,000 samples of which few are alike.
draw = random.Random(1)
customers = [
    ["".join(draw.choices(chars, k=draw.randint(3, 30))) for chars in ("a" * 50 + "ã", "X", "ruas€")]
    for _ in range(20_000)
]
text = "Olá {0}, você já tem {1} na estação, disponível só com o número e 5€ de câmbio. "
text += "Opiniões? Avô, {2} "
check([text + "." * (5 * n) for n in range(10)], customers, "wide.csv")

# Every set is tried in a template of 50,000 characters too.
check(["já âã çê íó ôõú {0} " * 2_500], customers[:3], "long.csv")
