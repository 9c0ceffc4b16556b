// Exact copies, which are found whatever the index holds.
import server/scenarios
import ../fixtures { filled, numbered }
import ../main { Files, expect_report }

test "a copy of a blank form is related to the blank, and not to a filled one" with scenarios {
  expected = """
        total   repeated     shared  file <- closest earlier relative
        8,893          0          -  1-blank.txt
        8,898      8,115      8,115  2-filled.txt <- 1-blank.txt
        8,898      7,777      7,777  3-filled.txt <- 1-blank.txt
        8,897      7,215      7,215  4-filled.txt <- 1-blank.txt
        8,897      8,265      8,265  5-filled.txt <- 1-blank.txt
        8,893      8,893      8,893  6-copy.txt <- 1-blank.txt

        total   repeated  remaining   saved  folder
       53,376     40,265     13,111   75.4%  .

    Files: 6. Storing repeats once would save at least 40,265 of 53,376 bytes (75.4%).
    Samples: 12, from 1 chunk in 8 (more in short files).

    """
  blank = numbered(1, 2000)
  files: Files = [
    ("store/1-blank.txt", blank),
    ("store/2-filled.txt", filled(blank, 500, "approved")),
    ("store/3-filled.txt", filled(blank, 900, "approved")),
    ("store/4-filled.txt", filled(blank, 1300, "approved")),
    ("store/5-filled.txt", filled(blank, 1700, "approved")),
    ("store/6-copy.txt", blank),
  ]

  expect_report("store", files, expected)
}

test "nothing remains of an old revision's backup" with scenarios {
  expected = """
        total   repeated     shared  file <- closest earlier relative
        9,600          0          -  2021/登记表.txt
        9,604      9,370      9,370  2022/登记表.txt <- 2021/登记表.txt
        9,608      9,303      9,303  2023/登记表.txt <- 2022/登记表.txt
        9,612      9,125      9,125  2024/登记表.txt <- 2023/登记表.txt
        9,616      8,465      8,465  2025/登记表.txt <- 2024/登记表.txt
        9,600      9,600      9,600  备份/登记表.txt <- 2021/登记表.txt

        total   repeated  remaining   saved  folder
       57,640     45,863     11,777   79.5%  .
        9,600          0      9,600    0.0%  2021
        9,604      9,370        234   97.5%  2022
        9,608      9,303        305   96.8%  2023
        9,612      9,125        487   94.9%  2024
        9,616      8,465      1,151   88.0%  2025
        9,600      9,600          0  100.0%  备份

    Files: 6. Storing repeats once would save at least 45,863 of 57,640 bytes (79.5%).
    Samples: 18, from 1 chunk in 8 (more in short files).

    """
  var revisions: List<Text> = [numbered(10_001, 11_600)]
  for i, line in [10_790, 11_554, 10_863, 10_084] {
    revisions.push(filled(revisions[i], line, "已审核"))
  }

  files: Files = [
    ("store/2021/登记表.txt", revisions[0]),
    ("store/2022/登记表.txt", revisions[1]),
    ("store/2023/登记表.txt", revisions[2]),
    ("store/2024/登记表.txt", revisions[3]),
    ("store/2025/登记表.txt", revisions[4]),
    ("store/备份/登记表.txt", revisions[0]),
  ]

  expect_report("store", files, expected)
}

test "a copy's relative is the latest file that's identical to it" with scenarios {
  expected = """
        total   repeated     shared  file <- closest earlier relative
        3,492          0          -  a-blank.txt
        3,495      3,305      3,305  b-filled.txt <- a-blank.txt
        3,495      2,714      2,714  c-filled.txt <- a-blank.txt
        3,495      3,195      3,195  d-filled.txt <- a-blank.txt
        3,496      2,960      2,960  e-filled.txt <- a-blank.txt
        3,492      3,492      3,492  f-copy.txt <- a-blank.txt
        3,495      2,714      2,714  g-filled.txt <- f-copy.txt
        3,495      3,305      3,305  h-filled.txt <- f-copy.txt
        3,495      3,076      3,076  i-filled.txt <- f-copy.txt
        3,496      2,960      2,960  j-filled.txt <- f-copy.txt
        3,492      3,492      3,492  k-copy.txt <- f-copy.txt

        total   repeated  remaining   saved  folder
       38,438     31,213      7,225   81.2%  .

    Files: 11. Storing repeats once would save at least 31,213 of 38,438 bytes (81.2%).
    Samples: 18, from 1 chunk in 8 (more in short files).

    """
  blank = numbered(1, 900)
  files: Files = [
    ("store/a-blank.txt", blank),
    ("store/b-filled.txt", filled(blank, 814, "signed")),
    ("store/c-filled.txt", filled(blank, 589, "signed")),
    ("store/d-filled.txt", filled(blank, 843, "signed")),
    ("store/e-filled.txt", filled(blank, 84, "signed")),
    ("store/f-copy.txt", blank),
    ("store/g-filled.txt", filled(blank, 498, "sealed")),
    ("store/h-filled.txt", filled(blank, 782, "sealed")),
    ("store/i-filled.txt", filled(blank, 269, "sealed")),
    ("store/j-filled.txt", filled(blank, 39, "sealed")),
    ("store/k-copy.txt", blank),
  ]

  expect_report("store", files, expected)
}

test "a copy is found though the index has no sample of it" with scenarios {
  expected = """
        total   repeated     shared  file <- closest earlier relative
          484          0          -  a-notice.txt
        3,606          0          -  b0.txt
        3,606          0          -  b1.txt
        3,606          0          -  b2.txt
        3,606          0          -  b3.txt
        3,606          0          -  b4.txt
        3,606          0          -  b5.txt
          484        484        484  c-notice.txt <- a-notice.txt

        total   repeated  remaining   saved  folder
       22,604        484     22,120    2.1%  .

    Files: 8. Storing repeats once would save at least 484 of 22,604 bytes (2.1%).
    Samples: 31, from 1 chunk in 16 (more in short files). The index filled, so a larger --memory may find more.

    """
  notice = numbered(501, 621)
  files: Files = [
    ("store/a-notice.txt", notice),
    ("store/b0.txt", numbered(20_000, 20_600)),
    ("store/b1.txt", numbered(21_000, 21_600)),
    ("store/b2.txt", numbered(22_000, 22_600)),
    ("store/b3.txt", numbered(23_000, 23_600)),
    ("store/b4.txt", numbered(24_000, 24_600)),
    ("store/b5.txt", numbered(25_000, 25_600)),
    ("store/c-notice.txt", notice),
  ]

  expect_report("--memory 1K store", files, expected)
}

test "an identical file is closer than a later one that holds as much" with scenarios {
  expected = """
        total   repeated     shared  file <- closest earlier relative
        2,588          0          -  1-form.txt
        3,588      2,588      2,588  2-form-and-annex.txt <- 1-form.txt
        2,588      2,588      2,588  3-copy.txt <- 1-form.txt

        total   repeated  remaining   saved  folder
        8,764      5,176      3,588   59.0%  .

    Files: 3. Storing repeats once would save at least 5,176 of 8,764 bytes (59.0%).
    Samples: 9, from 1 chunk in 8 (more in short files).

    """
  form = numbered(1, 674)
  files: Files = [
    ("store/1-form.txt", form),
    ("store/2-form-and-annex.txt", form + numbered(5001, 5200)),
    ("store/3-copy.txt", form),
  ]

  expect_report("store", files, expected)
}

test "one byte can be a copy, but an empty file or one that's only as long isn't" with scenarios {
  expected = """
        total   repeated     shared  file <- closest earlier relative
        2,692          0          -  1-form.txt
        2,692      2,334      2,334  2-same-size.txt <- 1-form.txt
            0          0          -  3-empty.txt
            0          0          -  4-empty.txt
            1          0          -  5-mark.txt
            1          1          1  6-mark.txt <- 5-mark.txt
            1          0          -  7-mark.txt

        total   repeated  remaining   saved  folder
        5,387      2,335      3,052   43.3%  .

    Files: 7. Storing repeats once would save at least 2,335 of 5,387 bytes (43.3%).
    Samples: 10, from 1 chunk in 8 (more in short files).

    """
  form = numbered(1, 700)
  files: Files = [
    ("store/1-form.txt", form),
    ("store/2-same-size.txt", filled(form, 350, "351")),
    ("store/3-empty.txt", ""),
    ("store/4-empty.txt", ""),
    ("store/5-mark.txt", "x"),
    ("store/6-mark.txt", "x"),
    ("store/7-mark.txt", "y"),
  ]

  expect_report("store", files, expected)
}
