// Packages that have a flaw, or other bytes after their end.
import server/scenarios
import ../fixtures { sample }
import ../main { Files, expect_report }

test "a damaged package is named, and measured as stored" with scenarios {
  expected = """
        total   repeated     shared    on disk      saves  file <- closest earlier relative
        9,307          0          -      2,891          0  1-form.docx
        8,523      4,616      4,616      8,523      4,616  2-bad-checksum.docx <- 1-form.docx
        8,523      8,523      8,523      8,523      8,523  3-its-copy.docx <- 2-bad-checksum.docx
        2,831        199        199      2,831        199  4-cut-short.docx <- 3-its-copy.docx

        total   repeated  remaining    on disk      saves   saved  folder
       29,184     13,338     15,846     22,768     13,338   58.5%  .

    Files: 4. Storing repeats once would save at least 13,338 of 22,768 bytes (58.5%).
    Packages: 1 unpacked, 3 measured as stored.
    Samples: 29, from 1 chunk in 8 (more in short files).

    """
  named = """
    repeats: can't unpack 2-bad-checksum.docx: a checksum is wrong
    repeats: can't unpack 3-its-copy.docx: a checksum is wrong
    repeats: can't unpack 4-cut-short.docx: its directory is missing

    """
  files: Files = [
    ("store/1-form.docx", sample("form.docx")),
    ("store/2-bad-checksum.docx", sample("bad-checksum.docx")),
    ("store/3-its-copy.docx", sample("bad-checksum.docx")),
    ("store/4-cut-short.docx", sample("revised.docx")[..2831]),
  ]

  expect_report("--unpack store", files, expected, named)
}

test "a package isn't unpacked if it's encrypted, packed another way or overlapping"
    with scenarios {
  expected = """
        total   repeated     shared    on disk      saves  file <- closest earlier relative
        1,970          0          -      1,970          0  1-encrypted.docx
        1,926          0          -      1,926          0  2-other-method.docx
        2,015          0          -      2,015          0  3-overlapping.docx
            4          0          -          4          0  4-four-bytes

        total   repeated  remaining    on disk      saves   saved  folder
        5,915          0      5,915      5,915          0    0.0%  .

    Files: 4. Storing repeats once would save at least 0 of 5,915 bytes (0.0%).
    Packages: 0 unpacked, 4 measured as stored.
    Samples: 17, from 1 chunk in 8 (more in short files).

    """
  named = """
    repeats: can't unpack 1-encrypted.docx: a part is encrypted
    repeats: can't unpack 2-other-method.docx: a part is neither stored nor deflated
    repeats: can't unpack 3-overlapping.docx: parts overlap
    repeats: can't unpack 4-four-bytes: its directory is missing

    """
  files: Files = [
    ("store/1-encrypted.docx", sample("encrypted.docx")),
    ("store/2-other-method.docx", sample("other-method.docx")),
    ("store/3-overlapping.docx", sample("overlapping.docx")),
    ("store/4-four-bytes", ['P', 'K', 3, 4]),
  ]

  expect_report("--unpack store", files, expected, named)
}

test "a package with other bytes after its end is unpacked, and they aren't saved" with scenarios {
  expected = """
        total   repeated     shared    on disk      saves  file <- closest earlier relative
        9,307          0          -      2,891          0  1-form.docx
        9,307      9,307      9,307      3,491      2,405  2-padded.docx <- 1-form.docx

        total   repeated  remaining    on disk      saves   saved  folder
       18,614      9,307      9,307      6,382      2,405   37.6%  .

    Files: 2. Storing repeats once would save at least 2,405 of 6,382 bytes (37.6%).
    Packages: 2 unpacked, 0 measured as stored.
    Samples: 13, from 1 chunk in 8 (more in short files).

    """
  files: Files = [
    ("store/1-form.docx", sample("form.docx")),
    ("store/2-padded.docx", concat([sample("form.docx"), " ".repeat(600)])),
  ]

  expect_report("--unpack store", files, expected)
}

test "a package is unpacked though a ZIP with ZIP64's records is joined after it" with scenarios {
  expected = """
        total   repeated     shared    on disk      saves  file <- closest earlier relative
        4,729          0          -      2,398          0  form.docx

        total   repeated  remaining    on disk      saves   saved  folder
        4,729          0      4,729      2,398          0    0.0%  .

    Files: 1. Storing repeats once would save at least 0 of 2,398 bytes (0.0%).
    Packages: 1 unpacked, 0 measured as stored.
    Samples: 10, from 1 chunk in 8 (more in short files).

    """
  files: Files = [("store/form.docx", sample("with-zip64.docx"))]

  expect_report("--unpack store", files, expected)
}

test "a joined ZIP is no part of a package's content" with scenarios {
  expected = """
        total   repeated     shared    on disk      saves  file <- closest earlier relative
        4,729          0          -      2,182          0  1/form.docx
        4,729      4,729      4,729      2,398      2,070  2/joined.docx <- 1/form.docx
        4,695      4,104      4,104      2,389      1,470  3/revised.docx <- 2/joined.docx

        total   repeated  remaining    on disk      saves   saved  folder
       14,153      8,833      5,320      6,969      3,540   50.7%  .
        4,729          0      4,729      2,182          0    0.0%  1
        4,729      4,729          0      2,398      2,070   86.3%  2
        4,695      4,104        591      2,389      1,470   61.5%  3

    Files: 3. Storing repeats once would save at least 3,540 of 6,969 bytes (50.7%).
    Packages: 3 unpacked, 0 measured as stored.
    Samples: 12, from 1 chunk in 8 (more in short files).

    """
  files: Files = [
    ("store/1/form.docx", sample("without-zip64.docx")),
    ("store/2/joined.docx", sample("with-zip64.docx")),
    ("store/3/revised.docx", sample("revised-with-zip64.docx")),
  ]

  expect_report("--unpack store", files, expected)
}

test "a ZIP that was updated by appending a new directory is measured as it was before"
    with scenarios {
  expected = """
        total   repeated     shared    on disk      saves  file <- closest earlier relative
        1,603          0          -      1,711          0  1-form.zip
        1,603      1,603      1,603      3,006      1,603  2-updated.zip <- 1-form.zip

        total   repeated  remaining    on disk      saves   saved  folder
        3,206      1,603      1,603      4,717      1,603   33.9%  .

    Files: 2. Storing repeats once would save at least 1,603 of 4,717 bytes (33.9%).
    Packages: 2 unpacked, 0 measured as stored.
    Samples: 4, from 1 chunk in 8 (more in short files).

    """
  updated = sample("updated.zip")
  files: Files = [("store/1-form.zip", updated[..1711]), ("store/2-updated.zip", updated)]

  expect_report("--unpack store", files, expected)
}

test "a damaged package is refused, whatever is joined after it" with scenarios {
  expected = """
        total   repeated     shared    on disk      saves  file <- closest earlier relative
        2,398          0          -      2,398          0  broken.docx

        total   repeated  remaining    on disk      saves   saved  folder
        2,398          0      2,398      2,398          0    0.0%  .

    Files: 1. Storing repeats once would save at least 0 of 2,398 bytes (0.0%).
    Packages: 0 unpacked, 1 measured as stored.
    Samples: 5, from 1 chunk in 8 (more in short files).

    """
  files: Files = [("store/broken.docx", sample("broken-with-zip64.docx"))]

  named = "repeats: can't unpack broken.docx: its directory is damaged\n"
  expect_report("--unpack store", files, expected, named)
}
