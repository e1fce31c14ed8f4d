#!/usr/bin/env python3
"""Checks the built program, with its real vectors and threads, on files of many batches.

The expected results come from Python's own integers, code pages and CSV reader.
"""
import csv
import os
import random
import subprocess
import unicodedata
from pathlib import Path

import extract

csv.field_size_limit(1 << 20)
rng = random.Random(1)


def run(command, layout, source, folder, exit_code):
    done = subprocess.run([os.environ["PROGRAM"], command, layout, source, folder])
    assert done.returncode == exit_code, (command, folder, done.returncode)


def rows(path):
    with open(path, newline="", encoding="utf-8") as file:
        return list(csv.reader(file))[1:]


def there_and_back(name, layout, records, sound, repacked=None):
    """Unpacks the records into the folder `name`. Packing has to give back the sound ones, or
    `repacked` if their bytes change."""
    Path("layout").write_text(layout)
    Path("input").write_bytes(b"".join(records))
    run("unpack", "layout", "input", name, 0 if sound == records else 1)
    run("pack", "layout", f"{name}/records.csv", f"{name}-back", 0)
    assert Path(f"{name}-back/records.dat").read_bytes() == b"".join(repacked or sound)
    assert rows(f"{name}-back/totals.csv") == rows(f"{name}/totals.csv")


def shown(units, places):
    whole, fraction = divmod(abs(units), 10**places)
    return f"{'-' if units < 0 else ''}{whole}" + (f".{fraction:0{places}}" if places else "")


def packed(units, digits):
    return f"{abs(units):0{digits | 1}}{'D' if units < 0 else 'C'}"


def check_many_records():
    pictures = [(1, 0), (8, 2), (17, 17), (31, 2), (45, 20)]
    length = 1 + sum(digits // 2 + 1 for digits, _ in pictures)
    layout = f"length {length}\nencoding cp037\npositive C\nnegative D\nrecord r\ntype text R\n"
    for i, (digits, places) in enumerate(pictures):
        layout += f"amount f{i} S9({digits - places})V9({places})\n"

    records, sound, readable, rejects, amounts = [], [], [], [], []
    for index in range(120_000):
        values = [
            rng.choice([1, -1]) * rng.randrange(10 ** rng.randint(0, digits))
            for digits, _ in pictures
        ]
        text = "D9" + "".join(packed(v, digits) for v, (digits, _) in zip(values, pictures))
        if rng.random() < 0.05:
            text, reason, field = rng.choice([
                ("C1" + text[2:], "unknown_type", ""),
                (text[:-2] + "E" + text[-1], "bad_digit", "f4"),
                (text[:3] + "F" + text[4:], "unknown_sign", "f0"),
            ])
            rejects.append([str(index + 1), str(index * length), reason, field, text])
        else:
            sound.append(bytes.fromhex(text))
            amounts.append(values)
            cells = [shown(v, places) for v, (_, places) in zip(values, pictures)]
            readable.append([str(index + 1), "r"] + cells)
        records.append(bytes.fromhex(text))

    totals = []
    for i, column in enumerate(zip(*amounts)):
        sums = [sum(v for v in column if v > 0), sum(v for v in column if v < 0), sum(column)]
        totals.append(["r", f"f{i}", str(len(sound))] + [shown(s, pictures[i][1]) for s in sums])

    there_and_back("many", layout, records, sound)
    assert rows("many/records.csv") == readable
    assert [row[:4] + row[5:] for row in rows("many/rejects.csv")] == rejects
    assert rows("many/totals.csv") == totals


def check_extract(layout):
    drawn = extract.any_records(layout, 20_000) * 15
    sound = [record for record, is_sound in drawn if is_sound]
    there_and_back(layout.stem, layout.read_text(), [record for record, _ in drawn], sound)
    rejected = [str(index + 1) for index, (_, is_sound) in enumerate(drawn) if not is_sound]
    assert [row[0] for row in rows(f"{layout.stem}/rejects.csv")] == rejected


def check_occurrences(most, count):
    """At a `most` of 32,764, the longest record has 65,535 bytes."""
    layout = "length variable\nencoding ascii\npositive C\nnegative D\nunsigned F\n"
    layout += f"record r\nnumber n 9(5)\nrepeat n {most}\namount x S9V99\n"
    records, sound, readable, rejects, amounts, offset = [], [], [], [], [], 0
    for index in range(count):
        values = [rng.randint(-999, 999) for _ in range(rng.choice([0, 1, rng.randrange(most), most]))]
        text = f"{len(values):05}F" + "".join(packed(value, 3) for value in values)
        fault = None
        if values and rng.random() < 0.1:
            text, *fault = rng.choice([
                (text[:-2], "wrong_length", ""),
                (f"{most + 1:05}" + text[5:], "bad_count", "n"),
                (text[:-1] + "F", "unknown_sign", f"x.{len(values)}"),
            ])
        record = extract.prefixed(bytes.fromhex(text))
        if fault:
            rejects.append([str(index + 1), str(offset), *fault, record.hex().upper()])
        else:
            sound.append(record)
            amounts += values
            cells = [shown(value, 2) for value in values] + [""] * (most - len(values))
            readable.append([str(index + 1), "r", str(len(values))] + cells)
        records.append(record)
        offset += len(record)

    name = f"most-{most}"
    there_and_back(name, layout, records, sound)
    sums = [sum(v for v in amounts if v > 0), sum(v for v in amounts if v < 0), sum(amounts)]
    assert rows(f"{name}/records.csv") == readable
    assert [row[:4] + row[5:] for row in rows(f"{name}/rejects.csv")] == rejects
    assert rows(f"{name}/totals.csv") == [["r", "x", str(len(sound))] + [shown(s, 2) for s in sums]]

    # A pipe gives the same results.
    piped = b"".join(records)
    command = [os.environ["PROGRAM"], "unpack", "layout", "-"]
    subprocess.run(command + [f"{name}-piped"], input=piped)
    for file in ["records.csv", "rejects.csv", "totals.csv"]:
        assert Path(f"{name}-piped/{file}").read_bytes() == Path(f"{name}/{file}").read_bytes()

    # The first broken prefix is named, although other cores are busy or waiting.
    damaged = piped + b"\0\3\0\0" + piped + b"\0\0\0\0"
    done = subprocess.run(command + [f"{name}-broken"], input=damaged, capture_output=True)
    assert done.returncode == 2 and f"offset {offset} ".encode() in done.stderr, done.stderr
    assert os.listdir(f"{name}-broken") == []


def check_unset(name, widths, count, is_repeated=False):
    """The amounts are optional fields of these widths, or else occurrences of the first."""
    length = "variable" if is_repeated else sum(digits // 2 + 1 for digits in widths)
    layout = f"length {length}\nencoding cp037\npositive C\nnegative D\nunsigned F\nrecord r\n"
    if is_repeated:
        layout += f"number n 9(5)\nrepeat n {len(widths)}\n"
    for i, digits in enumerate(widths[:1] if is_repeated else widths):
        layout += f"amount f{i} S9({digits}) optional\n"

    def field_of(value, digits, filling):
        return filling * (digits // 2 + 1) if value is None else packed(value, digits)

    def record_of(fields):
        text = "".join(fields)
        if is_repeated:
            return extract.prefixed(bytes.fromhex(f"{len(widths):05}F{text}"))
        return bytes.fromhex(text)

    records, sound, repacked, readable, amounts = [], [], [], [], []
    for index in range(count):
        limits = [10 ** min(digits, 99) for digits in widths]
        values = [rng.choice([None, rng.randrange(1 - limit, limit)]) for limit in limits]
        fields = [field_of(v, d, rng.choice(["00", "40"])) for v, d in zip(values, widths)]
        if rng.random() < 0.05:
            fields[-1] = "00" + "40" * (widths[-1] // 2)
        else:
            sound.append(record_of(fields))
            repacked.append(record_of(field_of(v, d, "40") for v, d in zip(values, widths)))
            amounts.append(values)
            cells = ["" if value is None else str(value) for value in values]
            readable.append([str(index + 1), "r"] + [str(len(widths))] * is_repeated + cells)
        records.append(record_of(fields))

    totals = []
    columns = [[v for values in amounts for v in values]] if is_repeated else zip(*amounts)
    for i, column in enumerate(columns):
        given = [v for v in column if v is not None]
        sums = [sum(v for v in given if v > 0), sum(v for v in given if v < 0), sum(given)]
        totals.append(["r", f"f{i}", str(len(sound))] + [str(s) for s in sums])

    there_and_back(name, layout, records, sound, repacked)
    assert rows(f"{name}/records.csv") == readable
    assert rows(f"{name}/totals.csv") == totals


def check_widest_amount():
    layout = "length 65535\nencoding ascii\npositive C\nnegative D\n"
    layout += "record r\namount a S9(65535)\namount b S9(65533)\n"
    records = [bytes.fromhex("9" * 65535 + "C" + "9" * 65533 + "C")] * 100
    there_and_back("widest", layout, records, records)
    assert rows("widest/totals.csv")[0][5] == "9" * 65535 + "00"


def check_long_records(length, count):
    """The rest of each is kept, or else left out. Long and short rows of text come in runs."""
    rest = length - 3
    for kind in ["hex t", "text t", "filler"]:
        layout = f"length {length}\nencoding ascii\npositive C\nnegative D\n"
        layout += f"record r\namount a S9(3)V99\n{kind} {rest}\n"
        records = []
        for index in range(count):
            filled = 0 if kind == "filler" or index % 100 < 70 else rng.randint(1, rest)
            amount = bytes.fromhex(packed(rng.randint(-99999, 99999), 5))
            records.append(amount + (b"A" * filled).ljust(rest))
        there_and_back(f"long-{length}-{kind.split()[0]}", layout, records, records)


def spelled(byte, encoding):
    character = bytes([byte]).decode(encoding, "ignore")
    if not character or unicodedata.category(character) == "Cc":
        return f"\\x{byte:02X}"
    return character.replace("\\", "\\\\")


def check_code_page(encoding):
    records = [bytes(range(256))]
    layout = f"length 256\nencoding {encoding}\nrecord r\ntext all 256\n"
    there_and_back(encoding, layout, records, records)
    expected = "".join(spelled(byte, encoding) for byte in range(256))
    assert rows(f"{encoding}/records.csv") == [["1", "r", expected]]


check_many_records()
check_extract(extract.LAYOUT)
check_extract(extract.VARIABLE_LAYOUT)
check_occurrences(most=5, count=100_000)
check_occurrences(most=32_764, count=100)
check_unset("unset", [1, 8, 17, 31, 45, 5], count=60_000)
check_unset("unset-widest", [65_535, 65_533], count=100)
check_unset("unset-repeated", [3] * 32_764, count=30, is_repeated=True)
check_widest_amount()
check_long_records(1000, count=20_000)
check_long_records(65_535, count=300)
for name in ["ascii", "latin1", "cp037", "cp273", "cp500", "cp1140"]:
    check_code_page(name)
