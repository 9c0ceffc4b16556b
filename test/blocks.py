#!/usr/bin/env python3
# Runs the built program, $PROGRAM, with --unpack on packages that have very many deflate blocks. The
# work has to go by a package's size, packed and unpacked, however it's divided into blocks.
import os
import random
import zlib

from common import measure, one_part_zip

rng = random.Random(1)
rows = [b'<row r="%d"><c><v>%d</v></c></row>\n' % (i, rng.randrange(10**9)) for i in range(160_000)]


def deflated(pieces, flush=zlib.Z_NO_FLUSH, level=6):
    packer = zlib.compressobj(level, wbits=-15)
    return b"".join(packer.compress(piece) + packer.flush(flush) for piece in pieces) + packer.flush()


def cost(packed):
    """Returns the processor time for each byte, packed or not, of a package with this one part."""
    content = zlib.decompress(packed, -15)
    with open("store/sheet", "wb") as file:
        file.write(one_part_zip(packed, content))
    before = os.times()
    [sheet] = measure("--unpack", "store").files
    assert sheet.total == len(content), sheet
    return (sum(os.times()[2:4]) - sum(before[2:4])) / (len(packed) + len(content))


def blocks(*fields):
    """Returns 2 MB of one block, given as (value, bits) pairs. Eight of them fill whole bytes."""
    bits = "".join(f"{value:0{size}b}"[::-1] for value, size in fields) * 8
    eight = int(bits[::-1], 2).to_bytes(len(bits) // 8, "little")
    return eight * (2_000_000 // len(eight))


# In the shortest header that gives codes, a length of 1 and a run of zeros each take one bit. Only
# the end of a block has a code.
own_codes = [(4, 3), (0, 10), (14, 4), (1 << 6 | 1 << 51, 54), (1, 1), (127, 7), (1, 1), (107, 7), (0, 2)]

os.mkdir("store")
usual = cost(deflated(rows + rows[::-1]))
batches = [b"".join(rows[at : at + 20]) for at in range(0, len(rows), 20)]
few_rows = deflated(rows[:8000])

# Each kind comes with how many times the usual cost it may have.
kinds = {
    "a flush after each row": (deflated(rows, zlib.Z_SYNC_FLUSH), 4),
    "empty blocks": (b"\x02\x08\x20\x80\x00" * 2_000_000 + few_rows, 20),
    "a full flush after each row": (deflated(rows, zlib.Z_FULL_FLUSH), 4),
    "a partial flush after each row": (deflated(rows, zlib.Z_PARTIAL_FLUSH), 4),
    "a stored block for each row": (deflated(rows, zlib.Z_SYNC_FLUSH, 0), 4),
    "a flush after each 20 rows": (deflated(batches, zlib.Z_SYNC_FLUSH), 4),
    "empty stored blocks": (blocks((0, 24), (0xFFFF, 16)) + few_rows, 20),
    "blocks of one byte": (blocks((2, 3), (0x89, 8), (0, 7)) + few_rows, 20),
    "empty blocks with their own codes": (blocks(*own_codes, (0, 1)) + few_rows, 100),
}
costs = {name: (round(cost(packed) / usual, 1), most) for name, (packed, most) in kinds.items()}
slow = {name: times for name, (times, most) in costs.items() if times > most}
assert not slow, f"these cost this many times as much as usual: {slow}"
