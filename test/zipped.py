#!/usr/bin/env python3
# Runs the built program, $PROGRAM, with --unpack on packages that Python and zlib made. Each store
# has to be measured as the same store is once it has been unzipped by hand.
import io
import os
import random
import re
import warnings
import zipfile
import zlib

from common import measure, one_part_zip

rng = random.Random(1)
LIMIT = 16 << 20
warnings.simplefilter("ignore")  # Some names are repeated on purpose.


def refused_in(report):
    """Returns the files that weren't unpacked. Each is named once, and there's no other message."""
    matches = [re.fullmatch(r"repeats: can't unpack (\S+): .+", line) for line in report.messages]
    named = {match[1] for match in matches if match}
    assert len(named) == len(report.messages), report.messages
    return named


def save(folder, number, data):
    os.makedirs(folder, exist_ok=True)
    with open(f"{folder}/{number:05}", "wb") as file:
        file.write(data)
    os.utime(f"{folder}/{number:05}", (number, number))


def unzipped(package):
    """Returns the content, and the parts' packed size."""
    archive = zipfile.ZipFile(io.BytesIO(package))
    parts = sorted(archive.infolist(), key=lambda part: part.filename.encode())
    return b"".join(map(archive.read, parts)), sum(part.compress_size for part in parts)


def check(folder, packages, contents, memories=("256M",)):
    """A content is what `unzipped` gives, or None for a package that has to be measured as stored."""
    for number, (package, content) in enumerate(zip(packages, contents)):
        save(folder, number, package)
        save(f"{folder}-by-hand", number, content[0] if content else package)
    for memory in memories:
        report = measure("--unpack", "--memory", memory, folder)
        plain = measure("--memory", memory, f"{folder}-by-hand")
        named = refused_in(report)
        assert named == {f"{n:05}" for n, content in enumerate(contents) if not content}, named
        assert [file.content_only() for file in report.files] == plain.files and not plain.messages
        unpacked = len(packages) - len(named)
        assert report.summary[1] == f"Packages: {unpacked:,} unpacked, {len(named):,} measured as stored."
        assert report.summary[2] == plain.summary[1]
        for file, package, content in zip(report.files, packages, contents, strict=True):
            freed = content[1] - (file.total - file.repeated) if content else file.repeated
            assert file.on_disk == len(package) and file.saves == max(0, min(freed, file.repeated)), file


class Pipe(io.BytesIO):
    """Python writes data descriptors to a file that it can't go back in."""

    def seek(self, *_):
        raise OSError


def zipped(parts, levels=(None, 0, 1, 6, 9), streamed=False, wide=False):
    file = Pipe() if streamed else io.BytesIO()
    with zipfile.ZipFile(file, "w") as archive:
        for name, data in parts:
            archive.compresslevel = rng.choice(levels)
            archive.compression = 0 if archive.compresslevel is None else zipfile.ZIP_DEFLATED
            with archive.open(name, "w", force_zip64=wide) as part:
                part.write(data)
    return file.getvalue()


def text(size):
    return rng.randbytes(size // 2).hex().replace("a", "</栏目>\n<栏目>").encode()[:size]


def revised(data):
    at = rng.randrange(len(data) + 1)
    return data[:at] + text(rng.randrange(300)) + data[at:]


# Revisions and copies of forms, each packed in its own way.
forms, packages = [], []
for _ in range(600):
    if forms and rng.random() < 0.8:
        form = [(name, rng.choice([revised, bytes, bytes])(data)) for name, data in rng.choice(forms)]
    else:
        names = rng.choices(["a", "a/", "a/b", "B", "表", "a" * 200, "a" * 199 + "B"], k=4)
        sizes = rng.choices([0, 1, 900, 20_000, 300_000], [2, 2, 10, 10, 1], k=4)
        kinds = rng.choices([text, text, rng.randbytes, bytes], k=4)
        form = [(name, kind(size)) for name, kind, size in zip(names, kinds, sizes)]
    forms.append(form)
    packages.append(zipped(rng.sample(form, 4), streamed=rng.random() < 0.5, wide=rng.random() < 0.2))
check("forms", packages, list(map(unzipped, packages)), ["256M", "4K"])


# Packed bytes with a bit or two changed are unpacked just if zlib unpacks them, and to the same.
packages, contents = [], []
for _ in range(5000):
    content = text(rng.choice([10, 300, 2000]))
    packer = zlib.compressobj(wbits=-15, strategy=rng.randrange(5))
    packed = bytearray(packer.compress(content) + packer.flush(rng.choice([0, 2])) + packer.flush())
    for _ in range(rng.randrange(3)):
        packed[rng.randrange(min(len(packed), rng.choice([40, 4000])))] ^= 1 << rng.randrange(8)
    unpacker = zlib.decompressobj(-15)
    try:
        content = unpacker.decompress(packed)
    except zlib.error:
        pass
    packages.append(one_part_zip(packed, content))
    contents.append((content, len(packed)) if unpacker.eof and not unpacker.unused_data else None)
assert 1000 < contents.count(None) < 4000
check("changed", packages, contents)

# Ten revisions at the limit, and a copy of the first.
revisions = [text(LIMIT)]
for _ in range(9):
    revisions.append(revised(revised(revised(revisions[-1])))[:LIMIT])
packages = [zipped([("a", revision)], [1]) for revision in revisions + revisions[:1]]
check("long", packages, list(map(unzipped, packages)))

# These are the most parts and the longest names that there can be, and then too many parts, too much
# content, a part that hides 256 MiB, and ten million blocks that hold nothing.
many = [(f"{rng.random()}", text(256)) for _ in range(65_535)]
named = [("a" * 65_530 + f"{rng.randrange(99_999):05}", text(500)) for _ in range(100)]
sound = [zipped(many, [1]), zipped(many, [None]), zipped(named)]
packer = zlib.compressobj(1, wbits=-15)
bomb = b"".join(packer.compress(bytes(LIMIT)) for _ in range(16)) + packer.flush()
refused = [zipped(many + [("z", b"")], [None]), zipped([("a", bytes(LIMIT + 1))])]
refused.append(one_part_zip(bomb, bytes(9)))
hollow = one_part_zip(b"\x02\x08\x20\x80\x00" * 2_500_000 + b"\x03\x00", b"")
check("odd", sound + [hollow] + refused, list(map(unzipped, sound + [hollow])) + [None] * 3)

# A file of any length may begin like a package.
save("huge", 0, b"PK\3\4")
os.truncate("huge/00000", (1 << 32) + 1)
report = measure("--unpack", "huge")
[huge] = report.files
assert refused_in(report) == {"00000"} and huge.total == huge.on_disk == (1 << 32) + 1, huge
