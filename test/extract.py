"""Writes records of extract.layout, to time the program on: python3 extract.py COUNT FILE"""
import random
import re
import sys
from pathlib import Path

LAYOUT = Path(__file__).with_name("extract.layout")
SHARES = {"account": 1, "invoice": 2, "line": 6, "payment": 1}
WORDS = "STEEL Bolt ACME North Street 42 Ltd washer M8 Copper pipe Service charge of Garden".split()
RARE_WORDS = ["Müller", "Café", "Smith,", "São", "large,"]
DISTINCT_RECORDS = 200_000  # Far more than a branch predictor can learn.
rng = random.Random(1)


def read_types():
    types = {}
    for words in map(str.split, LAYOUT.read_text().splitlines()[6:]):
        if words[:1] == ["record"]:
            fields = types[words[1]] = []
        elif words:
            fields.append(words)
    return types


def any_text(size):
    count = rng.randint(1, 1 + size // 8)
    words = [rng.choice(RARE_WORDS if rng.random() < 0.02 else WORDS) for _ in range(count)]
    return " ".join(words)[:size].ljust(size)


def any_packed(keyword, picture):
    digits = sum(int(repeats or 1) for repeats in re.findall(r"9(?:\((\d+)\))?", picture))
    is_long = keyword == "number" or rng.random() < 0.05
    used = rng.randint(digits // 2 + 1, digits) if is_long else rng.randint(1, min(digits, 7))
    sign = "F" if picture[0] != "S" else "D" if rng.random() < 0.1 else "C"
    return f"{rng.randrange(10**used):0{digits | 1}}{sign}"


def any_record(fields):
    """Returns a record, and whether it's sound."""
    parts, packed = [], []
    for words in fields:
        if words[0] == "type":
            parts.append(words[2].encode("cp037").hex())
        elif words[0] == "text":
            parts.append(any_text(int(words[2])).encode("cp037").hex())
        elif words[0] == "filler":
            parts.append("40" * int(words[1]))
        else:
            packed.append(len(parts))
            parts.append(any_packed(words[0], words[2]))

    is_damaged = rng.random() < 1 / 200
    if is_damaged:
        at = rng.choice(packed)
        bad_digit, bad_sign = parts[at][:-2] + "B" + parts[at][-1], parts[at][:-1] + "7"
        at, damaged = rng.choice([(at, bad_digit), (at, bad_sign), (0, "E7E7")])
        parts[at] = damaged
    return bytes.fromhex("".join(parts)), not is_damaged


def any_records(count):
    types = read_types()
    return [any_record(types[name]) for name in rng.choices(list(SHARES), SHARES.values(), k=count)]


if __name__ == "__main__":
    count = int(sys.argv[1])
    pool = [record for record, _ in any_records(min(count, DISTINCT_RECORDS))]
    with open(sys.argv[2], "wb") as file:
        for done in range(0, count, 10_000):
            file.write(b"".join(rng.choices(pool, k=min(10_000, count - done))))
