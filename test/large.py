#!/usr/bin/env python3
# Runs the built program, $PROGRAM, on stores in which the amount of new content is known.
import os
import random
import subprocess

rng = random.Random(1)


def run(*arguments, **variables):
    """Returns the report's rows for files, and (total, repeated, remaining) for each folder."""
    command = [os.environ["PROGRAM"], *arguments]
    output = subprocess.check_output(command, text=True, env=os.environ | variables)
    files, folders, summary = output.replace(",", "").split("\n\n")
    rows = [line.split() for line in folders.splitlines()[1:]]
    tallies = {row[4]: tuple(map(int, row[:3])) for row in rows}
    assert all(total == repeated + remaining for total, repeated, remaining in tallies.values())
    return [line.split() for line in files.splitlines()[1:]], tallies, summary


# Ten yearly revisions of 1,000 forms and 5 long reports. Each revision inserts random bytes, which
# can't be repeats, so the bytes that it inherits are the most that could be saved.
documents = [rng.randbytes(rng.randrange(4_000, 20_000)) for _ in range(1000)]
documents += [rng.randbytes(4_000_000) for _ in range(5)]
inherited = total = 0
for year in range(10):
    os.makedirs(f"store/{year}")
    for number, document in enumerate(documents):
        if year > 0:
            inherited += len(document)
            at = rng.randrange(len(document))
            documents[number] = document[:at] + rng.randbytes(len(document) // 100) + document[at:]
        with open(f"store/{year}/{number}", "wb") as file:
            total += file.write(documents[number])
        os.utime(f"store/{year}/{number}", (year, year))

files, tallies, summary = run("store")
assert tallies["."][0] == total and tallies["0"][1] == 0, tallies
assert 0.97 * inherited <= tallies["."][1] <= inherited, (tallies, inherited)
assert "filled" not in summary
for cores in ["1", "7"]:
    assert run("store", STET_CORES=cores) == (files, tallies, summary), cores

# A core has only one document open at a time, so four of them manage with a low limit.
limited = ["sh", "-c", 'ulimit -n 20 && STET_CORES=4 exec "$PROGRAM" store']
subprocess.run(limited, stdout=subprocess.DEVNULL, check=True)

# The closest relative is the year before's. But in these four, one edit moved some boundaries and
# the next moved them back, so the revision from two years before holds more of the whole chunks.
exceptions = {"2/207": "0/207", "2/502": "0/502", "5/547": "3/547", "9/742": "7/742"}
assert len(files) == 10 * len(documents)
for row in files:
    year, number = row[3].split("/")
    relative = exceptions.get(row[3], f"{int(year) - 1}/{number}")
    assert row[5:] == ([] if year == "0" else [relative]), row

# This index has room for about 2,000 of the store's 100,000 different chunks, so it samples one
# in 128. A report's stretch can then expect 5 samples, and is nearly always found. A form can expect
# between a half and one, so about half of the forms have any.
files, tallies, summary = run("--memory", "64K", "store")
assert "1 chunk in 128" in summary and "filled" in summary
assert tallies["."][1] <= inherited, (tallies, inherited)
revisions = [(int(row[0]), int(row[1])) for row in files if not row[3].startswith("0/")]
for is_report, least in [(True, 0.96), (False, 0.40)]:
    rows = [(size, repeated) for size, repeated in revisions if (size > 1_000_000) == is_report]
    found = sum(repeated for _, repeated in rows) / sum(size for size, _ in rows)
    assert found >= least, (is_report, found)

# Offsets pass 2^32. The file is zeros, apart from one block that's at its start and at its end.
os.mkdir("huge")
block = rng.randbytes(1 << 20)
with open("huge/image", "wb") as file:
    file.write(block)
    file.seek(1 << 32)
    file.write(block)
_, tallies, _ = run("huge")
assert tallies["."][0] == (1 << 32) + len(block)
assert len(block) <= tallies["."][2] <= len(block) + 30_000, tallies
