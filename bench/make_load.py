# Writes an office's store of forms and reports, with 150,500 files and 3.7 GB at a SCALE of 1.
#
#     python3 bench/make_load.py FOLDER [SCALE [BOILERPLATE]]
#
# BOILERPLATE is a number of lines that every template starts with, which relates all the forms.
import os
import random
import sys

top, scale = sys.argv[1], float(sys.argv[2]) if len(sys.argv) > 2 else 1
boilerplate_lines = int(sys.argv[3]) if len(sys.argv) > 3 else 0
rng = random.Random(5)
letters = [chr(c) for c in rng.sample(range(0x4E00, 0x9FA5), 2500)]
weights = [1 / (rank + 10) for rank in range(len(letters))]
prose = "".join(rng.choices(letters, weights, k=2_000_000))


def words(least, most):
    at = rng.randrange(len(prose) - most)
    return prose[at : at + rng.randint(least, most)]


def field(label):
    return f'  <栏目 名称="{label}">{words(2, 24)}{rng.randrange(10**6)}</栏目>\n'.encode()


def template():
    """Returns lines of fixed text, as bytes, and the labels of the fields to fill in."""
    lines, size, goal = [], 0, rng.randrange(4_000, 22_500)
    while size < goal:
        fixed = f'  <条款 序号="{len(lines)}">{words(15, 90)}。</条款>\n'.encode()
        lines.append(words(2, 6) if rng.random() < 0.3 else fixed)
        size += len(fixed) if lines[-1] is fixed else 90
    return lines


def keep(name, count, parts, revise):
    """Saves up to nine yearly revisions, but no more than count, and returns how many."""
    revisions = min(count, rng.randint(1, 9))
    department, start = rng.choice(departments), rng.randint(2017, 2027 - revisions)
    for year in range(start, start + revisions):
        path = f"{top}/{department}/{year}年/{name}"
        os.makedirs(os.path.dirname(path), exist_ok=True)
        with open(path, "wb") as file:
            file.write(b"".join(parts))
        time = (year - 1970) * 31_557_600 + rng.randrange(31_000_000)
        os.utime(path, (time, time))
        revise(parts)
    return revisions


def change_lines(lines):
    for _ in range(rng.randint(2, 5)):
        lines[rng.randrange(1, len(lines) - 1)] = field(words(2, 6))


def insert_and_delete(parts):
    for _ in range(rng.randint(2, 6)):
        at, size = rng.randrange(len(parts[0])), rng.randrange(50, 8000)
        if rng.random() < 0.5:
            parts[0][at:at] = rng.randbytes(size)
        else:
            del parts[0][at : at + size]


departments = [words(2, 4) + "部" for _ in range(36)]
templates = [(words(3, 6), template()) for _ in range(200)]
boilerplate = [f"  <说明>{words(40, 60)}</说明>\n".encode() for _ in range(boilerplate_lines)]
left = int(150_000 * scale)
while left:
    title, lines = rng.choice(templates)
    body = boilerplate + [line if isinstance(line, bytes) else field(line) for line in lines]
    heading = f'<?xml version="1.0" encoding="UTF-8"?>\n<表单 名称="{title}">\n'.encode()
    form = [heading, *body, "</表单>\n".encode()]
    left -= keep(f"{title}表-{left:06}.xml", left, form, change_lines)
left = int(500 * scale)
while left:
    report = [bytearray(rng.randbytes(rng.randrange(500_000, 6_000_000)))]
    left -= keep(f"{words(3, 8)}报告-{left:03}.pdf", left, report, insert_and_delete)
