# Repeated Content Estimator

Measures how much of a document store is repeated, and so what storing each part once would save. It reports confirmed repeated bytes by folder, and each file's closest earlier relative.

## Running it
`stet build` writes the program to tmp/main. Its command line is `[--memory SIZE] [--unpack] [--unit U] FOLDER`.

    mkdir -p tmp/store/2025 tmp/store/2026
    seq 1 9000 > tmp/store/2025/登记表.txt
    sed 's/^4500$/已审核/' tmp/store/2025/登记表.txt > tmp/store/2026/登记表.txt
    seq 70000 72000 > tmp/store/2026/通知.txt
    tmp/main tmp/store

prints

        total   repeated     shared  file <- closest earlier relative
       43,893          0          -  2025/登记表.txt
       43,898     42,998     42,998  2026/登记表.txt <- 2025/登记表.txt
       12,006          0          -  2026/通知.txt

        total   repeated  remaining   saved  folder
       99,797     42,998     56,799   43.0%  .
       43,893          0     43,893    0.0%  2025
       55,904     42,998     12,906   76.9%  2026

    Files: 3. Storing repeats once would save at least 42,998 of 99,797 bytes (43.0%).
    Samples: 21, from 1 chunk in 8 (more in short files).

Sizes are in bytes, unless `--unit` is given. `repeated` is what was also found earlier in the store, even in the same file, and `shared` is the part of that which the relative was seen to hold. It may hold more, above all if the file is long. A chunk counts each time that the file has it, so `shared` can be more than the relative's size. A folder includes the folders below it. The savings are a lower bound: a repeat that no sample leads to is missed, unless the file is an exact copy.

An exact copy of an earlier file is always found, with any `--memory`. It's wholly repeated, and its relative is the latest earlier file that's identical to it. The reverse doesn't hold: a file can be wholly repeated in a relative that differs from it, such as the same form with an annex.

Any other file is only compared with stretches that the index points to, which are the latest three to have each sample. An original only counts as sharing the samples that still point to it. So once three later stretches have had all or most of its samples, a revision of it may be compared with those alone, even if the original is closer.

`--memory` limits the index, from 1K up. The default, 256M, holds the samples of about 3 GB of different content in small files, or 25 GB in large ones, before it has to thin them. The index only takes what it needs of that. Beside it, the program needs up to about 10 MB for each core, 250 bytes and the length of its name for each file, 200 more for each exact copy, and 100 bytes for each 256 KiB of a long file. Each folder takes about 100 bytes and four times the length of its path.

It exits with 0 for a complete report, 1 if a part of the store couldn't be read, 2 for a wrong command line or a store that can't be opened, and 3 if output was lost. If its reader goes away, as with `| head`, it exits with 141.

## Zipped documents
DOCX, XLSX and OFD files are ZIP files, and zipping hides their repeats. With `--unpack`, a *package*, which is any file that begins with the bytes 50 4B 03 04, is measured by its content: the parts that its directory lists, unpacked and joined in byte order of name. A package inside a package stays packed. Nothing is written to disk.

    mkdir -p tmp/zipped/2025 tmp/zipped/2026
    cp src/samples/form.docx tmp/zipped/2025/登记表.docx
    cp src/samples/revised.docx tmp/zipped/2026/登记表.docx
    tmp/main --unpack tmp/zipped

prints

        total   repeated     shared    on disk      saves  file <- closest earlier relative
        9,307          0          -      2,891          0  2025/登记表.docx
        9,306      7,644      7,644      2,891        757  2026/登记表.docx <- 2025/登记表.docx

        total   repeated  remaining    on disk      saves   saved  folder
       18,613      7,644     10,969      5,782        757   13.0%  .
        9,307          0      9,307      2,891          0    0.0%  2025
        9,306      7,644      1,662      2,891        757   26.1%  2026

    Files: 2. Storing repeats once would save at least 757 of 5,782 bytes (13.0%).
    Packages: 2 unpacked, 0 measured as stored.
    Samples: 15, from 1 chunk in 8 (more in short files).

`total`, `repeated`, `remaining`, `shared`, relatives and exact copies all go by content. `on disk` is the file's length. A package `saves` its parts' packed size less its remaining bytes, but never below 0 or above its `repeated`, so headers and comments are never saved. Any other file saves its `repeated`. The percentages give `saves` out of `on disk`.

**This saving keeps the documents' content, but not their ZIP bytes.** Two packages are exact copies if their content is the same, even if they're packed differently or their parts have other names. **It can be less than the saving without the option,** since what remains is counted unpacked, and even an exact copy's headers aren't saved.

A package is measured as stored, like a plain file, if it's damaged, if a part is encrypted or is neither stored nor deflated, if its directory needs ZIP64, or if its content is over 16 MiB. Standard error then has `repeats: can't unpack PATH: REASON`, which alone leaves the exit code 0.

The option takes about 100 more bytes for each file, 16 for each part, 200 for each 256 KiB of a long package, and up to 10 MB for each core. If files draw on many places in long packages, it takes up to 90 MB more in all, for bookmarks that the cores share. A package with tens of thousands of parts takes up to about 20 MB more while it's checked.

## Sizes in KiB, MiB or GiB
`--unit K`, `M` or `G` prints every size in units of 1,024, 1,048,576 or 1,073,741,824 bytes, with one decimal. Nothing else changes, and percentages still come from the exact bytes. For the first store above,

    tmp/main --unit K tmp/store

prints

        total   repeated     shared  file <- closest earlier relative
         42.9        0.0          -  2025/登记表.txt
         42.9       41.9       41.9  2026/登记表.txt <- 2025/登记表.txt
         11.7        0.0          -  2026/通知.txt

        total   repeated  remaining   saved  folder
         97.4       41.9       55.5   43.0%  .
         42.9        0.0       42.9    0.0%  2025
         54.6       41.9       12.7   76.9%  2026

    Files: 3. Storing repeats once would save at least 41.9 of 97.4 KiB (43.0%).
    Samples: 21, from 1 chunk in 8 (more in short files).

A size is rounded to the nearest tenth, with halves going up, unless that would overstate a saving or keep a line from adding up:
- **`repeated`, `shared` and `saves` are rounded down,** so "at least" stays true. Here 41.99 KiB is printed as 41.9.
- **A folder's `remaining` is its printed `total` less its printed `repeated`.** If that would be a tenth or more too high, its `total` is rounded down. So is the `total` of a file that's wholly repeated.

Every size is less than a tenth from the exact one. But each line is rounded by itself, so a column may not add up, and the same size can be a tenth lower in one place than in another, as for a copy and its original.

## Limits
1. **Only the samples that still point to a stretch count** toward choosing it, so an original can go uncompared, as described above.
2. **Exact copies get no mark.** The report is an estimate, and not a list to delete by.
3. **Holes count.** An empty sparse file of 1 GiB takes no disk, but is reported as saving nearly 1 GiB.
4. **Files with the same device, inode number, size and time are one file,** which is listed under its first path. On a network disk that gives many files one inode number, different files can be left out without a word.
5. **`shared` counts a chunk each time** that the file has it, so padding can make it more than the relative's size.
6. **The store is measured at rest.** A change that keeps a file's size and time may not be noticed. A package's checksums are only checked the first time that it's read.
7. **Crafted chunks may slow a run,** in step with their size. Those that were made to have one fingerprint can take over a second for each MB.
8. **A package may have about 64 KiB of other bytes after its end,** counting its comment. It's still unpacked, and those bytes are never saved, even if they're another ZIP. With more, its directory counts as missing, and it's measured as stored.
9. **A stretch is compared with eight others at most.** So a later archive of many small files, such as a `tar` of forms, shows only a part of its repeats.
10. **A package inside a package stays packed,** so `--unpack` doesn't match it with a loose copy.
11. **Any confirmed byte can make a relative.** `shared` tells how close it is.
12. **With `--unit`, one size may print in two ways,** since savings mustn't be overstated and rows must add up.
13. **Folders and long paths take memory too,** beside what `--memory` allows. With a folder for each of 200,000 files, and paths of 90 bytes, `--memory 1M` takes 130 MB.
14. **The shared bookmarks cover 512 MiB of content.** If small files quote at random from more than that in long packages, each quote takes longer with `--unpack`. The figures are the same.
15. **A "long list" is 250 KB or more.** It stays 95% repeated when a row is added or removed, but it depends on the index as any file does.
16. **A ZIP that was updated by appending** under about 64 KiB, with a new directory, is measured as it was before the update.
17. **A list whose rows come strictly in turn** may be found to repeat itself, and yet get no relative.

## How it works
It makes three passes, each on every core. The first takes the store's samples through the index, and chooses what each stretch is to be compared with. The second reads related stretches together and compares them. The third compares whole files that have the same size and digest, to find the exact copies.

With `--unpack`, every package is first unpacked once, to check it and learn its size. Only the places of its parts are kept, and each pass unpacks again what it reads. A deflated part can only be unpacked from its start or from a bookmark, so long packages are read in order where that can be arranged, and get shared bookmarks where it can't.

| Module in src/ | Its job |
|-|-|
| listing, store | List the files, from the earliest modified, and read them |
| directory | Reads a package's directory, and checks each part's header against it |
| huffman, inflate | Unpack a deflated part, a piece at a time |
| packages | Checks that a package can be unpacked whole |
| unpacker | Reads a range of a package's content. Each core keeps up to 256 bookmarks, so that a long part needn't be unpacked from its start each time |
| stretches | Divides a file into stretches of about 256 KiB |
| chunker, wide_cut | Cut a stretch into chunks of about 384 bytes, where a rolling hash says. wide_cut does it with AVX-512, and is used if a short trial shows that it's faster |
| recut | Moves those cuts in a list of similar rows, where they would depend on where the list began |
| sample_index | Keeps one fingerprint in 8 in a flat table, with the latest three stretches that had it. Each time that it fills, it halves the rate |
| candidates | Chooses up to eight earlier stretches, beginning with the one that shares the most samples |
| survey | Runs the first pass |
| groups | Gathers the stretches that chose each other, such as the forms from one template |
| bands | Has one core go through up to 16 revisions of a long package side by side, so that each is read in order |
| jumps | Finds where the second pass has to jump into long packages, and makes up to 2,048 bookmarks there for all the cores to share |
| pool | Holds a group's chunks, and gives two of them one number if their bytes are the same |
| compare | Compares stretches by those numbers, including the chunks that weren't sampled |
| sketch | Saves reading a form from another group, if it can't change the result |
| scan, worker | Run the passes, and each core's part of the second |
| digest | Hashes each file from its chunks' fingerprints, and again by SHA-256 if different files get one digest |
| copies | Runs the third pass |
| ledger, tally, report | Add it up by file and by folder, and print it |
| units | Rounds sizes to the unit that they're printed in |
| repeats, never_overstated, probing | Define the terms that the claims use. Nothing in them is run |

## Speed
`python3 bench/make_load.py FOLDER` writes an office's store of 3.7 GB, in 150,000 forms and 500 reports. On four cores, with the files cached, it takes about 2.2 s and 75 MB, or 2.1 s and 77 MB with `--memory 4M`, which fills the index. Without AVX-512 it takes about half a second longer. A store in which nothing repeats takes 0.25 s for each GB. Lists that have few different rows can take up to about 5 s for each GB.

A stretch that has relatives is usually read twice, and the second time in no order that suits a disk. If its relatives are scattered over many groups, it can cost eight more reads. So a slow disk will take much longer. An exact copy and its original are each read once more, on one core. With a full backup beside it, that store takes about 5.5 s, of which 1.3 s is for the copies.

`python3 bench/zip_load.py FOLDER ZIPPED_FOLDER` zips that store's 150,000 forms. With `--unpack` they take about 14 s and 95 MB, most of it spent unpacking. Ten revisions of a package with 16 MiB of content take 0.6 s and 25 MB, or 8 s if each has been shuffled all through. A hundred take 3 s, or 3.5 s if their writer flushed after each row, and 365 take 10 s and 85 MB. 20,000 small packages that each quote from eight of 32 large ones take about 40 s and 170 MB. 10 MB of empty deflate blocks take 0.2 s, or 2 s if each has its own codes. A directory that was crafted to have 4 GiB of names takes about 35 s.

## What's proved
The numbers are those of the rules in NOTES.md, and "How it works" explains stretches, chunks and samples. `stet prove --list-claims` prints each claim.

These gaps apply to all of the rules:
- The proofs take a file to read the same each time.
- They start from the bytes that were read. That the right files are listed and opened is only tested, and so is that `--unpack` unpacks a package to the right bytes.
- They end at the figures. That every comparison reaches those, and that each figure and message is printed in the right place, is only tested.
- They don't show that any repeat is found, apart from exact copies. That most are found is only tested.
- They don't show that a run ends, or how soon. Apart from the check in 9, they don't rule out a crash.

**1. Savings are never overstated.**
- A chunk only counts as repeated if its very bytes were read earlier, in the same file or an earlier one. That's so whatever the fingerprints say.
- Each byte of a file is in exactly one stretch and one chunk. Only a stretch's last chunk can be under 128 bytes.
- A comparison counts every chunk that comes earlier in its stretch, or is a chunk of one that it's compared with.
- A file's repeated bytes are the sum of its stretches' comparisons, unless it's an exact copy (7 and 8).

**2. The figures add up.** For every file and folder, repeated and remaining bytes add up to the total, and neither is negative. A folder's figures, including `on disk` and `saves`, are the sum of the files in it and below it. A percentage is rounded down.

**3. The index keeps to its memory.** It never has more slots than fit in `--memory`, at 24 bytes each. It never samples more densely, and only samples more sparsely once it's as large as it may be and about three quarters full. It then forgets nothing that the sparser sample includes. That a slot takes 24 bytes, and that an index which is sized for a small store has room for all of it, are only tested.

**4. The best stretch is compared.** Of the earlier stretches that the index returns, one that shares the most samples is always compared, unless one of the two can't be read. That the index returns all that its samples point to is only tested. Each other stretch that's chosen is compared too, unless it can't be read, or its sketch shows that it would add no repeated bytes and no closer relative. That a file's sketch has all of its chunks is only tested.

**5. A relative holds what it's said to.** It's an earlier file. `shared` is above zero, and counts only chunks whose very bytes were read in that file. For an exact copy, see 7 and 8. That the relative is the closest one is only tested.

**6. Documents are only read.** The program does nothing else to files. A read that fails in the second or third pass is noted. Noting any other failure is only tested.

**7. Every exact copy is found, if identical files got the same digest.** That they do is only tested. The copy is then wholly repeated, and shares its whole size with the latest earlier file that's identical to it. No other file's result changes. Only empty files, and those that had a failed read, are left out.

**8. A copy's bytes were all compared.** Whatever the digests say, a file only counts as a copy of an earlier one that has the same length and, as read, the same bytes.

**9. A package is only unpacked if every part passed its check,** and it has no more than 16 MiB of content. Whatever its bytes are, checking it can't crash the program. The rest of the rule is only tested: that the directory is read rightly, that the check catches a wrong size or checksum, and that it accepts a sound package.

**10. No file saves too much.** `saves` is never more than `repeated`. If it's above zero, it and the remaining bytes together are no more than the file's length. It's exactly what "Zipped documents" says, for the packed sizes that were read from the directory.

**11. With `--unpack`, the proofs of 1 to 8 still hold,** of the bytes that were unpacked. An unpacked file's size is the sum of its parts' sizes.

**13. A rounded size is off by less than 1 in its last digit.** A folder's rounded `repeated` and `remaining` add up to its rounded `total`, and its savings are never rounded up. Totals, and a folder's `on disk`, go to the nearest digit, apart from the two cases in "Sizes in KiB, MiB or GiB". That the last digit is a tenth of the right unit, and that savings on a file's line are rounded down, are only tested.

## What's checked as it runs
- No stretch is counted twice, and no file has more repeated bytes than its size. No proof follows a batch from one core to another, so the program stops if either would happen.
- Each read checks that the file still has the size, time and identity that it was listed with.

## What's only tested
- The listing, which is compared with a plain walk: the order of the files, the folder that each is in, and the handling of links, odd names and unreadable folders. Also that whatever it can't look up, or finds to be gone, is named, and that a read opens the right file.
- That every batch's results reach the ledger, and that the ledger's figures reach the right lines of the report. The printed rows are checked on generated trees.
- That a read which fails in the first pass, or while shared bookmarks are made, is noted, and that every note is printed.
- That a slot takes 24 bytes, that `--memory` is read as the size that it says, and that a store has no more chunks than its count. Also that crafted fingerprints can't crowd one part of the index.
- That a stretch's samples are its own, that each points to the latest three stretches that had it, and that a lookup gives all three. Also which choices follow the first, and that a stretch which repeats itself is marked for comparing.
- That the first pass gives identical files one digest, and that the scan hands the third pass its digests and the failures so far. Also that the third pass ends, and stays quick on 20,000 files that were made to have one digest.
- That wide_cut and the pool cut where the plain cutter does, and that the sketch which is looked up for a file has all of its chunks. A slip there would miss a repeat, but couldn't overstate one.
- That the relative is the closest of the files that were compared, and that `shared` has all that those comparisons confirmed.
- That groups, bands, bookmarks, sketches and the number of cores change no answer. The whole scan has to give exactly the answers of a plain version, src/plain_scan.tests, and never more than one that keeps every chunk.
- That a package's directory is read rightly, that each flaw is caught and named once, that a sound package is accepted, and that any range of its content is unpacked to the right bytes, without a crash. test/zipped.py compares whole reports with those of the same stores unzipped by Python, and expects 5,000 deflated parts, most of them altered, to be accepted just if zlib accepts them.
- That a joined ZIP changes neither a package's parts nor its flaw (rule 15).
- That `--unpack` wastes little work. test/revisions.py and test/quotes.py expect eight kinds of store to get the figures of the same content in plain files, with at most four times the reading. test/blocks.py limits the time that many deflate blocks take.
- That a row can be added to or removed from a long list (rule 14). test/lists.py expects 95% of each of 620 lists, of 0.5 to 10 MB.
- That `--unit` changes only how sizes are printed (rule 12), that each unit is the size that it says, and that the columns are wide enough. test/units.py works out whole reports in each unit from those in bytes.
- That most repeats are found. test/large.py expects 97% of what could be saved in 330 MB of revisions, and reads a file of over 4 GiB and its copy.

The times, the memory beside the index, and that an index of over 256M grows without being copied, were measured by hand, on Linux.
