// Reports with --unit.
import file_details
import server/scenarios { run_command }
import ../fixtures { filled, numbered, sample }
import ../main { Files, expect_report, with_files, with_store }

test "with --unit, both tables and the sentence are in that unit" with scenarios {
  expected = """
        total   repeated     shared  file <- closest earlier relative
         13.6        0.0          -  2025/登记表.txt
         13.6       13.4       13.4  2026/登记表.txt <- 2025/登记表.txt
          3.6        0.0          -  2026/通知.txt

        total   repeated  remaining   saved  folder
         30.8       13.4       17.4   43.5%  .
         13.6        0.0       13.6    0.0%  2025
         17.2       13.4        3.8   77.9%  2026

    Files: 3. Storing repeats once would save at least 13.4 of 30.8 KiB (43.5%).
    Samples: 17, from 1 chunk in 8 (more in short files).

    """
  form = numbered(1, 3012)
  files: Files = [
    ("store/2025/登记表.txt", form),
    ("store/2026/登记表.txt", filled(form, 1500, "已审核")),
    ("store/2026/通知.txt", numbered(70_000, 70_605)),
  ]

  expect_report("--unit K store", files, expected)
}

test "a size is rounded to the nearest tenth, with halves going up" with scenarios {
  expected = """
        total   repeated     shared  file <- closest earlier relative
          0.0        0.0          -  a-empty
          0.0        0.0          -  b-51
          0.1        0.0          -  c-52
          0.3        0.0          -  d-256
          1.0        0.0          -  e-1023
          1.0        0.0          -  f-1070

        total   repeated  remaining   saved  folder
          2.4        0.0        2.4    0.0%  .

    Files: 6. Storing repeats once would save at least 0.0 of 2.4 KiB (0.0%).
    Samples: 10, from 1 chunk in 8 (more in short files).

    """
  files: Files = [
    ("store/a-empty", ""),
    ("store/b-51", numbered(1000, 1009) + "1"),
    ("store/c-52", numbered(2000, 2009) + "20"),
    ("store/d-256", numbered(3000, 3050) + "3"),
    ("store/e-1023", numbered(4000, 4203) + "420"),
    ("store/f-1070", numbered(5000, 5213)),
  ]

  expect_report("--unit K store", files, expected)
}

test "--unit goes with --memory" with scenarios {
  expected = """
        total   repeated     shared  file <- closest earlier relative
          4.8        0.0          -  a/form.txt
          4.8        4.8        4.8  b/copy.txt <- a/form.txt

        total   repeated  remaining   saved  folder
          9.6        4.8        4.8   50.0%  .
          4.8        0.0        4.8    0.0%  a
          4.8        4.8        0.0  100.0%  b

    Files: 2. Storing repeats once would save at least 4.8 of 9.6 KiB (50.0%).
    Samples: 11, from 1 chunk in 8 (more in short files).

    """
  form = numbered(1, 1205)
  files: Files = [("store/a/form.txt", form), ("store/b/copy.txt", form)]

  expect_report("--unit K --memory 1M store", files, expected)
}

test "sizes can be in MiB" with scenarios {
  expected = """
        total   repeated     shared  file <- closest earlier relative
          0.1        0.0          -  annex.txt
          0.0        0.0          -  note.txt

        total   repeated  remaining   saved  folder
          0.1        0.0        0.1    0.0%  .

    Files: 2. Storing repeats once would save at least 0.0 of 0.1 MiB (0.0%).
    Samples: 13, from 1 chunk in 8 (more in short files).

    """
  files: Files = [
    ("store/annex.txt", numbered(100_000, 107_488) + "107489"),
    ("store/note.txt", numbered(1, 100)),
  ]

  expect_report("--unit M store", files, expected)
}

test "percentages come from the exact bytes, even if every size is 0.0" with scenarios {
  expected = """
        total   repeated     shared  file <- closest earlier relative
          0.0        0.0          -  a/form.txt
          0.0        0.0        0.0  b/copy.txt <- a/form.txt
          0.0        0.0          -  b/notice.txt

        total   repeated  remaining   saved  folder
          0.0        0.0        0.0   43.7%  .
          0.0        0.0        0.0    0.0%  a
          0.0        0.0        0.0   77.6%  b

    Files: 3. Storing repeats once would save at least 0.0 of 0.0 GiB (43.7%).
    Samples: 12, from 1 chunk in 8 (more in short files).

    """
  form = numbered(1, 900)
  files: Files = [
    ("store/a/form.txt", form),
    ("store/b/copy.txt", form),
    ("store/b/notice.txt", numbered(5000, 5200)),
  ]

  expect_report("--unit G store", files, expected)
}

test "the columns that --unpack adds are in the unit too" with scenarios {
  expected = """
        total   repeated     shared    on disk      saves  file <- closest earlier relative
          3.3        0.0          -        1.4        0.0  2025/登记表.docx
          3.3        2.6        2.6        1.4        0.6  2026/登记表.docx <- 2025/登记表.docx

        total   repeated  remaining    on disk      saves   saved  folder
          6.6        2.6        4.0        2.8        0.6   21.9%  .
          3.3        0.0        3.3        1.4        0.0    0.0%  2025
          3.3        2.6        0.7        1.4        0.6   43.7%  2026

    Files: 2. Storing repeats once would save at least 0.6 of 2.8 KiB (21.9%).
    Packages: 2 unpacked, 0 measured as stored.
    Samples: 11, from 1 chunk in 8 (more in short files).

    """
  files: Files = [
    ("store/2025/登记表.docx", sample("short.docx")),
    ("store/2026/登记表.docx", sample("short-revised.docx")),
  ]

  expect_report("--unpack --unit K store", files, expected)
}

// To the nearest tenth, the copy would save 0.3 KiB, which is 307 bytes, though it has only 256.
test "rounding overstates no saving, and leaves a copy wholly repeated" with scenarios {
  expected = """
        total   repeated     shared  file <- closest earlier relative
          0.3        0.0          -  a/form
          0.2        0.2        0.2  b/copy <- a/form

        total   repeated  remaining   saved  folder
          0.5        0.2        0.3   50.0%  .
          0.3        0.0        0.3    0.0%  a
          0.2        0.2        0.0  100.0%  b

    Files: 2. Storing repeats once would save at least 0.2 of 0.5 KiB (50.0%).
    Samples: 1, from 1 chunk in 8 (more in short files).

    """
  form = "x".repeat(256)
  expect_report("--unit K store", [("store/a/form", form), ("store/b/copy", form)], expected)
}

test "a copy's total is rounded down, though its length on disk isn't" with scenarios {
  expected = """
        total   repeated     shared    on disk      saves  file <- closest earlier relative
          1.0        0.0          -        1.0        0.0  a/form.txt
          0.9        0.9        0.9        1.0        0.9  b/copy.txt <- a/form.txt

        total   repeated  remaining    on disk      saves   saved  folder
          1.9        0.9        1.0        2.0        0.9   50.0%  .
          1.0        0.0        1.0        1.0        0.0    0.0%  a
          0.9        0.9        0.0        1.0        0.9  100.0%  b

    Files: 2. Storing repeats once would save at least 0.9 of 2.0 KiB (50.0%).
    Packages: 0 unpacked, 0 measured as stored.
    Samples: 3, from 1 chunk in 8 (more in short files).

    """
  form = numbered(3000, 3199)
  files: Files = [("store/a/form.txt", form), ("store/b/copy.txt", form)]

  expect_report("--unpack --unit K store", files, expected)
}

test "the sentence gives the table's total, even if that's rounded down" with scenarios {
  form = "x".repeat(190)
  with_files([("store/a", form), ("store/b", form)], () => {
    report_text = run_command("--unit K store").stdout
    expect report_text.contains("\n      0.3        0.1        0.2   50.0%  .\n")
    expect report_text.contains("at least 0.1 of 0.3 KiB (50.0%).")
  })
}

test "--unit changes neither the messages nor the exit code" with scenarios {
  with_store(() => {
    scenarios.write_file("store/damaged", "PK\u{3}\u{4}")
    file_details.chmod("store/2025/报销单", 0)
    plain = run_command("--unpack store")
    result = run_command("--unpack store --unit {each("K", "M", "G")}")
    expect plain.exit_code == 1 and plain.stderr.lines().size == 2
    expect result.exit_code == 1 and result.stderr == plain.stderr
  })
}
