#!/usr/bin/env python3
# Runs the built program, $PROGRAM, on stores in which the amount of new content is known.
import os
import random
import shutil
import subprocess

rng = random.Random(1)


def run(*arguments, **variables):
    """Returns the report's rows for files, and (total, repeated, remaining) for each folder."""
    command = [os.environ["PROGRAM"], *arguments]
    output = subprocess.check_output(command, text=True, env=os.environ | variables)
    files, folders, summary = output.replace(",", "").split("\n\n")
    rows = [line.split() for line in folders.splitlines()[1:]]
    tallies = {row[4]: tuple(map(int, row[:3])) for row in rows}
    assert all(total == repeated + remaining for total, repeated, remaining in tallies.values())
    return [line.split() for line in files.splitlines()[1:]], tallies, summary


# Ten yearly revisions of 1,000 forms and 5 long reports. Each revision inserts random bytes, which
# can't be repeats, so the bytes that it inherits are the most that could be saved.
documents = [rng.randbytes(rng.randrange(4_000, 20_000)) for _ in range(1000)]
documents += [rng.randbytes(4_000_000) for _ in range(5)]
inherited = total = 0
for year in range(10):
    os.makedirs(f"store/{year}")
    for number, document in enumerate(documents):
        if year > 0:
            inherited += len(document)
            at = rng.randrange(len(document))
            documents[number] = document[:at] + rng.randbytes(len(document) // 100) + document[at:]
        with open(f"store/{year}/{number}", "wb") as file:
            total += file.write(documents[number])
        os.utime(f"store/{year}/{number}", (year, year))

files, tallies, summary = run("store")
assert tallies["."][0] == total and tallies["0"][1] == 0, tallies
assert 0.97 * inherited <= tallies["."][1] <= inherited, (tallies, inherited)
assert "filled" not in summary
for cores in ["1", "7"]:
    assert run("store", STET_CORES=cores) == (files, tallies, summary), cores

# A core has only one document open at a time, so four of them manage with a low limit.
limited = ["sh", "-c", 'ulimit -n 20 && STET_CORES=4 exec "$PROGRAM" store']
subprocess.run(limited, stdout=subprocess.DEVNULL, check=True)

# The closest relative is the year before's. But in these four, one edit moved some boundaries and
# the next moved them back, so the revision from two years before holds more of the whole chunks.
exceptions = {"2/207": "0/207", "2/502": "0/502", "5/547": "3/547", "9/742": "7/742"}
assert len(files) == 10 * len(documents)
for row in files:
    year, number = row[3].split("/")
    relative = exceptions.get(row[3], f"{int(year) - 1}/{number}")
    assert row[5:] == ([] if year == "0" else [relative]), row

# This index has room for about 2,000 of the store's 100,000 different chunks, so it samples one
# in 128. A report's stretch can then expect 5 samples, and is nearly always found. A form can expect
# between a half and one, so about half of the forms have any.
files, tallies, summary = run("--memory", "64K", "store")
assert "1 chunk in 128" in summary and "filled" in summary
assert tallies["."][1] <= inherited, (tallies, inherited)
revisions = [(int(row[0]), int(row[1])) for row in files if not row[3].startswith("0/")]
for is_report, least in [(True, 0.96), (False, 0.40)]:
    rows = [(size, repeated) for size, repeated in revisions if (size > 1_000_000) == is_report]
    found = sum(repeated for _, repeated in rows) / sum(size for size, _ in rows)
    assert found >= least, (is_report, found)

# A backup of old revisions changes no other line, however small the index. A core still has only one
# document open at a time.
before = {memory: run("--memory", memory, "store")[0] for memory in ["1K", "256M"]}
originals = [f"{number % 5}/{number}" for number in range(1, len(documents), 2)]
os.mkdir("store/backup")
for original in originals:
    shutil.copyfile(f"store/{original}", f"store/backup/{original.replace('/', '-')}")
for memory, others in before.items():
    files, tallies, _ = run("--memory", memory, "store")
    assert files[: len(others)] == others and len(files) == len(others) + len(originals)
    for total, repeated, shared, path, _, relative in files[len(others) :]:
        assert total == repeated == shared and path == f"backup/{relative.replace('/', '-')}", path
    assert tallies["backup"][2] == 0, tallies
subprocess.run(limited, stdout=subprocess.DEVNULL, check=True)

# Offsets pass 2^32. The file is zeros, apart from one block that's at its start and at its end.
os.mkdir("huge")
block = rng.randbytes(1 << 20)


def save_image(name, ending):
    with open(f"huge/{name}", "wb") as file:
        file.write(block)
        file.seek(1 << 32)
        file.write(ending)


save_image("image", block)
_, tallies, _ = run("huge")
assert tallies["."][0] == (1 << 32) + len(block)
assert len(block) <= tallies["."][2] <= len(block) + 30_000, tallies

# Its copy is related to it, and not to a later one that differs only in its last byte.
save_image("image-altered", block[:-1] + bytes([block[-1] ^ 1]))
save_image("image-copy", block)
files, _, _ = run("huge")
size = str((1 << 32) + len(block))
assert files[2] == [size, size, size, "image-copy", "<-", "image"], files
assert files[1][0] == size != files[1][1], files

# These 20,000 files differ, but were made to have one fingerprint. xxh64 takes in eight bytes at a
# time, and each file's second eight undo its first. Comparing every two would take ten minutes.
P1, P2, P4, P5 = 0x9E3779B185EBCA87, 0xC2B2AE3D27D4EB4F, 0x85EBCA77C2B2AE63, 0x27D4EB2F165667C5
WRAP = 1 << 64


def rotate(word, bits):
    return (word % WRAP << bits | word % WRAP >> (64 - bits)) % WRAP


os.mkdir("crafted")
for number in range(20_001):
    first = number % 20_000
    state = rotate((P5 + 16) ^ rotate(first * P2, 31) * P1, 27) * P1 + P4
    second = rotate(state * pow(P1, -1, WRAP), 33) * pow(P2, -1, WRAP) % WRAP
    with open(f"crafted/{number:05}", "wb") as file:
        file.write(first.to_bytes(8, "little") + second.to_bytes(8, "little"))
files, tallies, summary = run("crafted")
assert "Samples: 1 " in summary and tallies["."][1] == 16, summary
assert files[-1] == ["16", "16", "16", "20000", "<-", "00000"], files[-1]
