# Makes stores of long packages, and runs the built program, $PROGRAM, on them. A part can only be
# unpacked from its start or from a bookmark, so the bytes that are read show how much work is wasted.
import functools
import itertools
import os
import random
import shutil
import sys
import zlib

from common import measure, one_part_zip

if not os.path.exists("/proc/self/io"):
    with open(os.environ["SKIP_FILE"], "w") as file:
        file.write("it takes Linux to count the bytes that are read")
    sys.exit()

rng = random.Random(1)


def entry(size=3000):
    return rng.randbytes(size // 2).hex().encode()


@functools.cache
def packed(piece):
    packer = zlib.compressobj(1, wbits=-15)
    return packer.compress(piece) + packer.flush(zlib.Z_FULL_FLUSH)


def package(pieces):
    """Each piece is packed by itself, so that a revision is quick to make."""
    return one_part_zip(b"".join(map(packed, pieces)) + b"\3\0", b"".join(pieces))


def bytes_read():
    with open("/proc/self/io") as file:
        return int(file.readline().split()[1])


def count_reads(files):
    """Returns how many times over the store was read, and each file's figures for its content."""
    os.mkdir("store")
    size = 0
    for number, data in enumerate(files):
        with open(f"store/{number:05}", "wb") as file:
            size += file.write(data)
    before = bytes_read()
    report = measure("--unpack", "store")
    times = (bytes_read() - before) / size
    shutil.rmtree("store")
    return times, [file.content_only() for file in report.files]


def revisions(count, change, documents=1):
    """Returns daily revisions of documents that have 8 MB each."""
    sheets, days = [[entry(16_000) for _ in range(500)] for _ in range(documents)], []
    for day in range(count):
        change(sheets[day % documents])
        days.append(list(sheets[day % documents]))
    return days


def edit(sheet):
    for at in rng.sample(range(len(sheet)), 5):
        sheet[at] = entry(100) + sheet[at][100:]


def move_on(sheet):
    """Adds 160 KB anywhere, and drops as much from the end."""
    at = rng.randrange(len(sheet))
    sheet[at:at] = [entry(16_000) for _ in range(10)]
    del sheet[500:]


def reorder(sheet):
    edit(sheet)
    sections = [sheet[at : at + 20] for at in range(0, len(sheet), 20)]
    sheet[:] = sum(rng.sample(sections, len(sections)), [])


def with_extracts(days):
    """Adds small files that each quote from three of the days."""
    return days + [[rng.choice(day)[:5000] for day in rng.sample(days, 3)] for _ in range(500)]


def quoting(volumes, count):
    """Returns volumes of 15 MB, and then small files that each quote eight entries from them."""
    registers = [[entry() for _ in range(5000)] for _ in range(volumes)]
    return registers + [[rng.choice(rng.choice(registers)) for _ in range(8)] for _ in range(count)]


def anthologies(volumes, count):
    """Returns volumes, and then others that are made of 60 KB passages from them."""
    registers = quoting(volumes, 0)
    passages = [register[at : at + 20] for register in registers for at in range(0, 5000, 20)]
    return registers + [sum(rng.sample(passages, 200), []) for _ in range(count)]


def waste(documents, zipped_every=1):
    """Returns how many times as much is read as for plain files, whose figures have to be the same."""
    kinds = itertools.cycle([package] + [b"".join] * (zipped_every - 1))
    times, figures = count_reads(kind(pieces) for kind, pieces in zip(kinds, documents))
    plain_times, plain_figures = count_reads(map(b"".join, documents))
    assert figures == plain_figures
    packed.cache_clear()
    return round(times / plain_times, 1)


def expect_little(wastes):
    wasteful = {name: times for name, times in wastes.items() if times > 4}
    assert not wasteful, f"these are read this many times as much as plain files: {wasteful}"
