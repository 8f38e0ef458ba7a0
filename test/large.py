#!/usr/bin/env python3
# Runs the built program on large inputs, and measures its parts with Python's own UTF-16 encoder.
import json
import os
import random
import subprocess


def run(*arguments, stdin=""):
    command = [os.environ["PROGRAM"], *arguments]
    done = subprocess.run(
        command, input=stdin.encode(), stdout=subprocess.PIPE, check=True, timeout=120
    )
    return done.stdout.decode().rstrip("\n").split("\n")


def write(name, lines):
    with open(name, "w", encoding="utf-8") as file:
        file.write("\n".join(lines))


def split(message, *limits):
    return [json.loads(line.split(" ", 2)[2]) for line in run("split", *limits, stdin=message)[1:]]


# Every part is full, since these messages have either one word, or too many to keep whole for free.
def check_split(letters, limit, units):
    message = "".join(random.Random(1).choices(letters, k=1_000_000))
    parts = split(message)
    assert "".join(parts) == message
    assert all(units(part) <= limit for part in parts)
    assert all(units(part + following[0]) > limit for part, following in zip(parts, parts[1:]))


check_split('aé €"\r\n', 153, lambda text: len(text) + text.count("€"))
check_split("aã€😀\0\u202e\ufeff\U0010ff80", 67, lambda text: len(text.encode("utf-16-le")) // 2)

# A million characters, with room to spare for the one word that would be cut.
assert split("abcdefgh " * 111_111 + "abcd LX-20417") == (
    ["abcdefgh " * 17] * 6535 + ["abcdefgh " * 16 + "abcd ", "LX-20417"]
)

# A word of a million characters, which just fits in a part.
huge = ["--basic-single", "1000000", "--basic-multi", "1000000"]
assert split("a " + "b" * 1_000_000, *huge) == ["a ", "b" * 1_000_000]

# 100 templates by 200 samples. Every message takes 2 parts, and half of them can be brought to 1.
text = "Olá {name} a sua encomenda já está disponível para levantamento na estação do Rossio"
write("t.csv", ["template,language,text"] + [f"t{n},pt,{text}" for n in range(100)])
write("s.csv", ["sample,language,name"] + [f"s{n},,{('Ana', 'João')[n % 2]}" for n in range(200)])
write("a.csv", ["language,from,to"] + [f",{a},{b}" for a, b in zip("áâãçêíóôõú", "aaaceiooou")])
report = ["report", "t.csv", "s.csv", "--price", "0.05", "--approved", "a.csv"]
assert run(*report)[-1].split() == ["total", "20000", "40000", "2000.00", "2000.00", "1500.00"]

# One template of 201,000 characters.
write("t.csv", ["template,language,text", "long,pt," + "já " * 67_000])
write("s.csv", ["sample,language", "only,"])
assert run(*report)[-1].split() == ["total", "1", "3000", "150.00", "150.00", "65.70"]

# Finding a word's ends stays quick among 200,000 near matches with no space, and through 20,000 flags.
# Only the word between the flags is whole, and the message is one unit over the limit.
run_on, flags = "sim’" * 200_000, "🇵🇹" * 20_000
write("t.csv", ["template,language,text", f"signs,pt,{run_on} {flags}sim{flags}"])
write("a.csv", ["language,from,to", ",sim,s"])
assert f'      "{run_on} {flags}s{flags}"' in run(*report, "--unicode-single", "960003")

# The search's worst case. Room for half a € is wasted in each part, so every one of the 2^26 sets
# looks as if it might save the third part, and none does. The search has to give up by itself.
letters = "abcdefghijklmnopqrstuvwxyz"
write("t.csv", ["template,language,text", "hard,pt," + letters + "€" * 140])
write("a.csv", ["language,from,to"] + [f",{letter},{letter.upper()}" for letter in letters])
assert run(*report)[-1].split() == ["total", "1", "3", "0.10", "0.15", "0.15"]

# One template with 20,000 links and as many marked coupons. They keep it in Unicode.
write("t.csv", ["template,language,text", "links,pt," + "já loja.pt/ação {=VERÃO} " * 20_000])
write("a.csv", ["language,from,to", ",á,a", ",ç,c", ",ã,a", ",Ã,A"])
assert run(*report)[-1].split() == ["total", "1", "6568", "328.40", "328.40", "328.40"]

# 100,000 samples in 50,000 languages that have no template.
write("t.csv", ["template,language,text", "short,pt,Olá"])
write("s.csv", ["sample,language", "only,"] + [f"s{n},x{n % 50_000}" for n in range(100_000)])
warned = subprocess.run(
    [os.environ["PROGRAM"], *report], capture_output=True, text=True, check=True, timeout=120
)
assert warned.stderr.splitlines() == [
    f'parts: s.csv:{n + 3}: no template in "x{n}", samples left out: 2' for n in range(50_000)
]
