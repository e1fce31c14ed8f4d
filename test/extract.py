"""Writes records of either layout, to time the program on: python3 extract.py LAYOUT COUNT FILE"""
import random
import re
import sys
from pathlib import Path

LAYOUT = Path(__file__).with_name("extract.layout")
VARIABLE_LAYOUT = Path(__file__).with_name("variable.layout")
SHARES = {"account": 1, "invoice": 2, "line": 6, "payment": 1}
WORDS = "STEEL Bolt ACME North Street 42 Ltd washer M8 Copper pipe Service charge of Garden".split()
RARE_WORDS = ["Müller", "Café", "Smith,", "São", "large,"]
DISTINCT_RECORDS = 200_000  # Far more than a branch predictor can learn.
rng = random.Random(1)


def read_types(layout):
    types = {}
    for words in map(str.split, layout.read_text().splitlines()[6:]):
        if words[:1] == ["record"]:
            fields = types[words[1]] = []
        elif words:
            fields.append(words)
    return types


def any_text(size):
    count = rng.randint(1, 1 + size // 8)
    words = [rng.choice(RARE_WORDS if rng.random() < 0.02 else WORDS) for _ in range(count)]
    return " ".join(words)[:size].ljust(size)


def any_packed(keyword, picture):
    digits = sum(int(repeats or 1) for repeats in re.findall(r"9(?:\((\d+)\))?", picture))
    is_long = keyword == "number" or rng.random() < 0.05
    used = rng.randint(digits // 2 + 1, digits) if is_long else rng.randint(1, min(digits, 7))
    sign = "F" if picture[0] != "S" else "D" if rng.random() < 0.1 else "C"
    return f"{rng.randrange(10**used):0{digits | 1}}{sign}"


def with_any_count(fields):
    """Puts some occurrences in place of any group, mostly few."""
    for at, words in enumerate(fields):
        if words[0] == "repeat":  # It comes just after its count, which has three digits.
            count = min(int(rng.expovariate(1 / 7)), int(words[2]))
            return fields[: at - 1] + [["count", f"{count:03}F"]] + fields[at + 1 :] * count
    return fields


def any_record(fields, is_variable):
    """Returns a record, and whether it's sound."""
    parts, packed = [], []
    for words in with_any_count(fields):
        if words[0] == "type":
            parts.append(words[2].encode("cp037").hex())
        elif words[0] == "text":
            parts.append(any_text(int(words[2])).encode("cp037").hex())
        elif words[0] == "filler":
            parts.append("40" * int(words[1]))
        elif words[0] == "count":
            parts.append(words[1])
        else:
            packed.append(len(parts))
            parts.append(any_packed(words[0], words[2]))

    is_damaged = rng.random() < 1 / 200
    if is_damaged:
        at = rng.choice(packed)
        bad_digit, bad_sign = parts[at][:-2] + "B" + parts[at][-1], parts[at][:-1] + "7"
        at, damaged = rng.choice([(at, bad_digit), (at, bad_sign), (0, "E7E7")])
        parts[at] = damaged
    record = bytes.fromhex("".join(parts))
    return prefixed(record) if is_variable else record, not is_damaged


def prefixed(record):
    return (len(record) + 4).to_bytes(2, "big") + b"\0\0" + record


def any_records(layout, count):
    types, is_variable = read_types(layout), "length variable" in layout.read_text()
    names = rng.choices(list(types), [SHARES[name] for name in types], k=count)
    return [any_record(types[name], is_variable) for name in names]


if __name__ == "__main__":
    layout, count = Path(sys.argv[1]), int(sys.argv[2])
    pool = [record for record, _ in any_records(layout, min(count, DISTINCT_RECORDS))]
    with open(sys.argv[3], "wb") as file:
        for done in range(0, count, 10_000):
            file.write(b"".join(rng.choices(pool, k=min(10_000, count - done))))
