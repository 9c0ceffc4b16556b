#!/usr/bin/env python3
# Runs the built program, $PROGRAM, on stores in which the amount of new content is known.
import os
import random
import shutil
import subprocess

from common import File, measure

rng = random.Random(1)

# Ten yearly revisions of 1,000 forms and 5 long reports. Each revision inserts random bytes, which
# can't be repeats, so the bytes that it inherits are the most that could be saved.
documents = [rng.randbytes(rng.randrange(4_000, 20_000)) for _ in range(1000)]
documents += [rng.randbytes(4_000_000) for _ in range(5)]
inherited = total = 0
for year in range(10):
    os.makedirs(f"store/{year}")
    for number, document in enumerate(documents):
        if year > 0:
            inherited += len(document)
            at = rng.randrange(len(document))
            documents[number] = document[:at] + rng.randbytes(len(document) // 100) + document[at:]
        with open(f"store/{year}/{number}", "wb") as file:
            total += file.write(documents[number])
        os.utime(f"store/{year}/{number}", (year, year))

report = measure("store")
whole = report.folders["."]
assert whole.total == total and report.folders["0"].repeated == 0, report.folders
assert 0.97 * inherited <= whole.repeated <= inherited, (whole, inherited)
assert not any("filled" in line for line in report.summary)
for cores in ["1", "7"]:
    assert measure("store", STET_CORES=cores) == report, cores

# A core has only one document open at a time, so four of them manage with a low limit.
limited = ["sh", "-c", 'ulimit -n 20 && STET_CORES=4 exec "$PROGRAM" store']
subprocess.run(limited, stdout=subprocess.DEVNULL, check=True)

# The closest relative is the year before's. But in these four, one edit moved some boundaries and
# the next moved them back, so the revision from two years before holds more of the whole chunks.
exceptions = {"2/207": "0/207", "2/502": "0/502", "5/547": "3/547", "9/742": "7/742"}
assert len(report.files) == 10 * len(documents)
for file in report.files:
    year, number = file.path.split("/")
    relative = exceptions.get(file.path, f"{int(year) - 1}/{number}")
    assert file.relative == (None if year == "0" else relative), file

# This index has room for about 2,000 of the store's 100,000 different chunks, so it samples one
# in 128. A report's stretch can then expect 5 samples, and is nearly always found. A form can expect
# between a half and one, so about half of the forms have any.
report = measure("--memory", "64K", "store")
assert "1 chunk in 128" in report.summary[1] and "filled" in report.summary[1]
assert report.folders["."].repeated <= inherited, (report.folders, inherited)
revisions = [file for file in report.files if not file.path.startswith("0/")]
for is_report, least in [(True, 0.96), (False, 0.40)]:
    files = [file for file in revisions if (file.total > 1_000_000) == is_report]
    found = sum(file.repeated for file in files) / sum(file.total for file in files)
    assert found >= least, (is_report, found)

# A backup of old revisions changes no other line, however small the index. A core still has only one
# document open at a time.
before = {memory: measure("--memory", memory, "store").files for memory in ["1K", "256M"]}
originals = [f"{number % 5}/{number}" for number in range(1, len(documents), 2)]
os.mkdir("store/backup")
for original in originals:
    shutil.copyfile(f"store/{original}", f"store/backup/{original.replace('/', '-')}")
for memory, others in before.items():
    files, folders, _, _ = measure("--memory", memory, "store")
    assert files[: len(others)] == others and len(files) == len(others) + len(originals)
    for file in files[len(others) :]:
        assert file.total == file.repeated == file.shared, file
        assert file.path == f"backup/{file.relative.replace('/', '-')}", file
    assert folders["backup"].remaining == 0, folders
subprocess.run(limited, stdout=subprocess.DEVNULL, check=True)

# Offsets pass 2^32. The file is zeros, apart from one block that's at its start and at its end.
os.mkdir("huge")
block = rng.randbytes(1 << 20)


def save_image(name, ending):
    with open(f"huge/{name}", "wb") as file:
        file.write(block)
        file.seek(1 << 32)
        file.write(ending)


save_image("image", block)
size = (1 << 32) + len(block)
whole = measure("huge").folders["."]
assert whole.total == size and len(block) <= whole.remaining <= len(block) + 30_000, whole

# Its copy is related to it, and not to a later one that differs only in its last byte.
save_image("image-altered", block[:-1] + bytes([block[-1] ^ 1]))
save_image("image-copy", block)
files = measure("huge").files
assert files[2] == File("image-copy", relative="image", total=size, repeated=size, shared=size), files
assert files[1].total == size != files[1].repeated, files

# These 20,000 files differ, but were made to have one fingerprint. xxh64 takes in eight bytes at a
# time, and each file's second eight undo its first. Comparing every two would take ten minutes.
P1, P2, P4, P5 = 0x9E3779B185EBCA87, 0xC2B2AE3D27D4EB4F, 0x85EBCA77C2B2AE63, 0x27D4EB2F165667C5
WRAP = 1 << 64


def rotate(word, bits):
    return (word % WRAP << bits | word % WRAP >> (64 - bits)) % WRAP


os.mkdir("crafted")
for number in range(20_001):
    first = number % 20_000
    state = rotate((P5 + 16) ^ rotate(first * P2, 31) * P1, 27) * P1 + P4
    second = rotate(state * pow(P1, -1, WRAP), 33) * pow(P2, -1, WRAP) % WRAP
    with open(f"crafted/{number:05}", "wb") as file:
        file.write(first.to_bytes(8, "little") + second.to_bytes(8, "little"))
files, folders, summary, _ = measure("crafted")
assert summary[1].startswith("Samples: 1, ") and folders["."].repeated == 16, summary
assert files[-1] == File("20000", relative="00000", total=16, repeated=16, shared=16), files[-1]
