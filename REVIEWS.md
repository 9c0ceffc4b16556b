# Reviews

## 2027-01-07, at 2ee9502
I found no wrong figure and no crash. I found two ways in which `--unpack` takes minutes where seconds would do.

**What I tried,** all through the built program:
- 1,649 random stores, with sizes at the edges of chunks and stretches, each plain and zipped, in bytes and in units, and many with an index of only 1K or 4K. I checked the sums, the copies, the rounding, and the savings against what was known to be new.
- Packages from Info-ZIP, `jar` and Python: piped, stored, with descriptors, with ZIP64, cut short, joined, one inside another, and on each side of the limits on content, parts and bytes after the end.
- Odd names, paths of 8,000 bytes, times before 1970 and after 2200, links, pipes, 400,000 files in a folder, wrong command lines, lost output, and the report written into the store.
- A file that's cut short, added to, replaced, removed, or swapped for a link or a pipe during the run. Each was named, with exit code 1.
- Not tried: a file without read permission, a network disk (limit 4), and crafted chunks (limit 7).

### Bugs
Both use this script, as make.py. It writes revisions of one sheet, which has 15.8 MB of content, and changes 20 rows in each. The times are for four cores, with the files cached.

    import os, random, sys, zipfile, zlib
    folder, count, flush = sys.argv[1], int(sys.argv[2]), len(sys.argv) > 3
    r = random.Random(1).randrange
    def row(i):
        return b'<row r="%d"><c><v>%d</v></c><c><v>%d</v></c><c><v>%d</v></c></row>\n' % (
            i, r(10**9), r(10**6), r(10**4))
    class Flushing:
        def __init__(self): self.c = zlib.compressobj(6, zlib.DEFLATED, -15)
        def compress(self, b): return self.c.compress(b) + self.c.flush(zlib.Z_SYNC_FLUSH)
        def flush(self): return self.c.flush()
    rows = [row(i) for i in range(190_000)]
    os.makedirs(folder)
    for n in range(count):
        with zipfile.ZipFile(f"{folder}/{n:03}.xlsx", "w", zipfile.ZIP_DEFLATED) as z:
            with z.open("xl/worksheets/sheet1.xml", "w") as part:
                if flush: part._compressor = Flushing()
                part.writelines(rows if flush else [b"".join(rows)])
        for i in [r(190_000) for _ in range(20)]: rows[i] = row(i)

**1. A year of daily revisions of one large sheet takes about two minutes.**
- Input: `python3 make.py store 365`, which writes 1.1 GB, and then `tmp/main --unpack store`.
- Right: the report in seconds. The same content in plain files is measured in 1.7 s, and Python unzips all of it in 6 to 8 s. Many revisions of one document are what the program is for, and these are within the 16 MiB limit.
- Seen: 108 s, and 147 s on another run, with every core busy. The time jumps somewhere past 100 revisions: 30 take 2.5 s, 100 take 9 s, and 150 take 49 s. README.md gives times for up to a hundred.

**2. A package whose writer flushed after each row takes 15 times as long.**
- Input: `python3 make.py store 100 flush`, which writes 538 MB of sound packages, as an export that streams its rows would. Then `tmp/main --unpack store`.
- Right: about the 9 s that the same content takes when it's zipped without flushes. Python unzips all of it in 2 s.
- Seen: 131 s. Ten of them take 14 s, against 0.9 s.
- A crafted package does worse. One of 10 MB, whose only part has `bytes([2, 8, 32, 128, 0]) * 2_000_000` (empty deflate blocks) and then 300,000 bytes of rows, deflated, took 82 s. Python unzips it in 0.3 s. Limit 7 only allows for crafted chunks.

### For the owner to decide
1. **Should the repeats in an archive of small forms be found?** Take 2,000 different files of 10,000 bytes, and a later, uncompressed `tar` of them. Only 6.1 MB of the 20 MB in the archive counts as repeated, and the store saves 14.7%. If the archive is the earlier, it saves 42.8%. With files of 2,000 bytes, 6% of their bytes are found in it. "At least" stays true, but the index isn't full, and nothing says that so much was missed. README.md only hints at it, with "up to eight earlier stretches" in its table of modules.
2. **May one size be printed in two ways?** This is the open question in NOTES.md. With `--unit K`, a file of 1,000 bytes has a total of 1.0 and its exact copy has 0.9. With `--unpack` too, the copy's line has 0.9 in all but 1.0 on disk. The ticket asks for 1.0 in each place.
3. **Should `--unpack` find a document that's also inside a ZIP?** A package of 130 KB, and a later ZIP that stores that very file, save 50.6% without the option and 0.8% with it. That follows from "a package inside a package stays packed", but an office that zips its folders would get a much lower figure.

Limits 3, 5 and 8 in README.md, which the owner has settled, behave as it says.

## 2027-01-07, a second review, at 8da4843
I found three more bugs: a revision that's missed altogether, another slow run with `--unpack`, and a sound package that's refused. I found no overstated saving and no crash.

**What I tried,** all through the built program, where the review above hadn't looked:
- One row added to or removed from Chinese prose (UTF-8, GB18030 and UTF-16), CSV, XML, fixed-width records and bitmaps.
- Small files that quote from large ones, plain and zipped.
- Files and folders that can't be read, listed or entered. Each was named, with the right exit code. So was each that couldn't be opened under a low limit on open files.
- Every Unicode character in the names of files and folders, GBK and UTF-8 names mixed, a `FOLDER` that's in GBK or is reached through a link, odd sizes for `--memory`, and closed standard streams.
- Packages from Go at every level, and from zlib with every strategy. Each was an exact copy of the same content in a plain file. Also encrypted, bzip2 and split ones.
- Peak memory with `--memory` from 1K to 1T, a sparse file of 20 GiB, a store of over a petabyte (refused, as NOTES.md says), and one store on 1, 2 and 4 cores (the same report).
- Not tried: a network disk (limit 4), and crafted chunks (limit 7).

### Bugs
**1. If a list has only a few different rows, removing one can hide the whole revision.**
- Input: a column of 100,000 inspection results, and the same without its fifth row.

      mkdir store
      python3 -c 'import random; r = random.Random(1)
      print(*r.choices(["合格", "不合格"], k=100_000), sep="\r\n", end="\r\n")' > store/a.csv
      sed 5d store/a.csv > store/b.csv
      tmp/main store

- Right: nearly all of b.csv's 949,872 bytes are repeated, its relative is a.csv, and the store saves almost 50%. NOTES.md says that "a small edit leaves a few hundred bytes around it as remaining", and SPEC.md has content choose the boundaries.
- Seen: b.csv has 0 repeated and no relative, and the store saves 0.0%. There's no warning, and the index isn't full. "At least" stays true. A row added at the end of such a list leaves over 99% found.
- How often: I tried ten pairs of words, such as 已审核/未审核 and true/false, in UTF-8 and GBK, with both line endings. Under 1% was found in 17 of the 40 lists with one column, in 1 of 40 with five columns, and in 1 of 40 with 31. XML rows with two yes/no cells also gave 0. Prose, and rows with a serial number, always gave over 97%.

**2. With `--unpack`, small documents that quote from several large ones take six or seven minutes.**
- Input: eight registers with a 3 KB entry for each of 20,000 people, each in its own order and in four volumes of 15 MB. Then a file for each person, with their eight entries. `python3 make.py store 20000 zip` writes 555 MB, with this as make.py. Then `tmp/main --unpack store`.

      import os, random, sys, zipfile
      folder, count, zipped = sys.argv[1], int(sys.argv[2]), len(sys.argv) > 3
      r = random.Random(1)
      os.makedirs(folder)
      def save(name, rows):
          if not zipped: return open(f"{folder}/{name}", "wb").writelines(rows)
          with zipfile.ZipFile(f"{folder}/{name}", "w", zipfile.ZIP_DEFLATED) as z:
              z.writestr("sheet1.xml", b"".join(rows))
      people = [[r.randbytes(1500).hex().encode() + b"\n" for _ in range(8)] for _ in range(count)]
      for k in range(8):
          rows = [p[k] for p in r.sample(people, count)]
          for at in range(0, count, 5000): save(f"ledger-{k}-{at}", rows[at:at + 5000])
      for n, p in enumerate(people): save(f"person-{n:06}", p)

- Right: the report in seconds. The same 960 MB of content in plain files (leave out `zip`) takes 5.5 s, and Python unzips all of it in 13 s on one core. A zipped store of the same size, in which each person's file quotes just one volume, takes 9 s.
- Seen: 364 s, and 420 s on another run, with all four cores busy. With 5,000 people it takes 26 s, so four times the store takes 14 times as long or more. Unlike the two slow stores above, this one has no revisions and no flushes, so try it too when those are mended.

**3. A sound package is refused if the bytes after its end are a small ZIP with ZIP64's records.** This is rare, and the user is told.
- Input, with Info-ZIP:

      mkdir store; seq 1 9000 > f.txt; zip -q a.zip f.txt
      echo hello | zip -q b.zip -
      cat a.zip b.zip > store/form.docx
      tmp/main --unpack store

- Right: it's unpacked, with a total of 43,893. Only 202 bytes follow its end, and NOTES.md and limit 8 say that such a package is unpacked. It is, if b.zip is made from a file instead of a pipe.
- Seen: `can't unpack form.docx: its directory is damaged`, and it's measured as stored. If b.zip is made with `zip -fz`, the reason is `its directory needs ZIP64`.

### For the owner to decide
1. **Should README.md's figures for memory count folders?** With 200,000 small files, each in a folder of its own with a path of about 90 bytes, `--memory 1M` took 130 MB on four cores. README.md's figures add up to about 91 MB. The index itself kept to its limit in every run that I measured.
2. **Should one byte make a relative?** Of 20,000 unrelated files of 5,000 random bytes, two were given a closest relative, with lines such as `5,000  1  1  13230 <- 02655`. No rule is broken, but the files have nothing to do with each other.
