# Reviews

## 2027-01-07, at 2ee9502
I found no wrong figure and no crash. I found two ways in which `--unpack` takes minutes where seconds would do.

**What I tried,** all through the built program:
- 1,649 random stores, with sizes at the edges of chunks and stretches, each plain and zipped, in bytes and in units, and many with an index of only 1K or 4K. I checked the sums, the copies, the rounding, and the savings against what was known to be new.
- Packages from Info-ZIP, `jar` and Python: piped, stored, with descriptors, with ZIP64, cut short, joined, one inside another, and on each side of the limits on content, parts and bytes after the end.
- Odd names, paths of 8,000 bytes, times before 1970 and after 2200, links, pipes, 400,000 files in a folder, wrong command lines, lost output, and the report written into the store.
- A file that's cut short, added to, replaced, removed, or swapped for a link or a pipe during the run. Each was named, with exit code 1.
- Not tried: a file without read permission, a network disk (limit 4), and crafted chunks (limit 7).

### Bugs
Both use this script, as make.py. It writes revisions of one sheet, which has 15.8 MB of content, and changes 20 rows in each. The times are for four cores, with the files cached.

    import os, random, sys, zipfile, zlib
    folder, count, flush = sys.argv[1], int(sys.argv[2]), len(sys.argv) > 3
    r = random.Random(1).randrange
    def row(i):
        return b'<row r="%d"><c><v>%d</v></c><c><v>%d</v></c><c><v>%d</v></c></row>\n' % (
            i, r(10**9), r(10**6), r(10**4))
    class Flushing:
        def __init__(self): self.c = zlib.compressobj(6, zlib.DEFLATED, -15)
        def compress(self, b): return self.c.compress(b) + self.c.flush(zlib.Z_SYNC_FLUSH)
        def flush(self): return self.c.flush()
    rows = [row(i) for i in range(190_000)]
    os.makedirs(folder)
    for n in range(count):
        with zipfile.ZipFile(f"{folder}/{n:03}.xlsx", "w", zipfile.ZIP_DEFLATED) as z:
            with z.open("xl/worksheets/sheet1.xml", "w") as part:
                if flush: part._compressor = Flushing()
                part.writelines(rows if flush else [b"".join(rows)])
        for i in [r(190_000) for _ in range(20)]: rows[i] = row(i)

**1. A year of daily revisions of one large sheet takes about two minutes.**
- Input: `python3 make.py store 365`, which writes 1.1 GB, and then `tmp/main --unpack store`.
- Right: the report in seconds. The same content in plain files is measured in 1.7 s, and Python unzips all of it in 6 to 8 s. Many revisions of one document are what the program is for, and these are within the 16 MiB limit.
- Seen: 108 s, and 147 s on another run, with every core busy. The time jumps somewhere past 100 revisions: 30 take 2.5 s, 100 take 9 s, and 150 take 49 s. README.md gives times for up to a hundred.

**2. A package whose writer flushed after each row takes 15 times as long.**
- Input: `python3 make.py store 100 flush`, which writes 538 MB of sound packages, as an export that streams its rows would. Then `tmp/main --unpack store`.
- Right: about the 9 s that the same content takes when it's zipped without flushes. Python unzips all of it in 2 s.
- Seen: 131 s. Ten of them take 14 s, against 0.9 s.
- A crafted package does worse. One of 10 MB, whose only part has `bytes([2, 8, 32, 128, 0]) * 2_000_000` (empty deflate blocks) and then 300,000 bytes of rows, deflated, took 82 s. Python unzips it in 0.3 s. Limit 7 only allows for crafted chunks.

### For the owner to decide
1. **Should the repeats in an archive of small forms be found?** Take 2,000 different files of 10,000 bytes, and a later, uncompressed `tar` of them. Only 6.1 MB of the 20 MB in the archive counts as repeated, and the store saves 14.7%. If the archive is the earlier, it saves 42.8%. With files of 2,000 bytes, 6% of their bytes are found in it. "At least" stays true, but the index isn't full, and nothing says that so much was missed. README.md only hints at it, with "up to eight earlier stretches" in its table of modules.
2. **May one size be printed in two ways?** This is the open question in NOTES.md. With `--unit K`, a file of 1,000 bytes has a total of 1.0 and its exact copy has 0.9. With `--unpack` too, the copy's line has 0.9 in all but 1.0 on disk. The ticket asks for 1.0 in each place.
3. **Should `--unpack` find a document that's also inside a ZIP?** A package of 130 KB, and a later ZIP that stores that very file, save 50.6% without the option and 0.8% with it. That follows from "a package inside a package stays packed", but an office that zips its folders would get a much lower figure.

Limits 3, 5 and 8 in README.md, which the owner has settled, behave as it says.
