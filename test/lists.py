#!/usr/bin/env python3
# Runs the built program, $PROGRAM, on long lists of many kinds, each with one row added or removed.
# At least 95% of the revision has to be repeated.
import os
import random

from common import measure

WORDS = ["合格 不合格", "已审核 未审核", "是 否", "男 女", "通过 未通过 待定", "true false", "PASS FAIL", "0 1"]


def draw_rows(rng, size):
    """Returns a list of about this many bytes."""

    def markup(least, most):
        return "".join(rng.choices('abcdefghijklmnopqrstuvwxyz<>/=" ', k=rng.randint(least, most)))

    encoding, ending = rng.choice(["utf-8", "gbk", "utf-16-le"]), rng.choice(["\n", "\r\n"])
    count, shape = rng.choice([1, 2, 2, 3, 5, 10, 30]), markup(30, rng.choice([60, 130, 300]))
    kind = rng.choice(["words", "words", "lines", "cells", "cells", "numbered", "numbered"])
    if kind == "numbered":
        digits = rng.choice([1, 6])
        return [f"{i:0{digits}}{shape}{ending}".encode() for i in range(size // len(shape))]
    if kind == "words":
        different = [(word + ending).encode(encoding) for word in rng.choice(WORDS).split()]
    elif kind == "lines":
        different = [(markup(1, len(shape)) + ending).encode() for _ in range(count)]
    else:
        widest = rng.randint(1, 3)
        different = [(markup(1, widest) + shape + ending).encode() for _ in range(count)]

    # The rows may come in turn, or one of them may be far more common than the rest.
    weights = [1] + [rng.choice([1, 1, 1, 0.1, 0.01, 0.001, 0.0001])] * (len(different) - 1)
    mean = sum(len(row) * weight for row, weight in zip(different, weights)) / sum(weights)
    if rng.random() < 0.1:
        return different * (size // sum(map(len, different)))
    return rng.choices(different, weights, k=int(size / mean))


def share_found(seed, size):
    rng = random.Random(seed)
    rows = draw_rows(rng, size)
    at = rng.choice([0, 4, rng.randrange(len(rows))])
    revised = rows[:at] + rng.choice([rows[at + 1 :], [rng.choice(rows)] + rows[at:]])
    for name, content in [("a", rows), ("b", revised)]:
        with open(f"store/{name}", "wb") as file:
            file.write(b"".join(content))
    revision = measure("store").files[1]
    return revision.repeated / revision.total if (revision.path, revision.relative) == ("b", "a") else 0


os.mkdir("store")
sizes = [500_000] * 400 + [1_000_000] * 200 + [10_000_000] * 20
shares = {seed: share_found(seed, size) for seed, size in enumerate(sizes)}
missed = {seed: round(share, 2) for seed, share in shares.items() if share < 0.95}
assert not missed, f"under 95% was found in {len(missed)} of {len(sizes)} lists: {missed}"
