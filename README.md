# Repeated Content Estimator

This command measures how much of a document store is repeated, and so what storing each part once would save. It's meant for an office that keeps countless revisions of the same forms. It reports the repeated bytes in each file and folder, and names each file's closest earlier relative. It only reads the store, and writes nothing to disk.

## Measuring a store
The command line is `[--memory SIZE] [--unpack] [--unit U] FOLDER`. Run these commands from the top of the project to build the program and try it:

    stet build
    mkdir -p tmp/store/2025 tmp/store/2026
    seq 1 9000 > tmp/store/2025/登记表.txt
    sed 's/^4500$/已审核/' tmp/store/2025/登记表.txt > tmp/store/2026/登记表.txt
    seq 70000 72000 > tmp/store/2026/通知.txt
    tmp/main tmp/store

The last one prints this report:

        total   repeated     shared  file <- closest earlier relative
       43,893          0          -  2025/登记表.txt
       43,898     42,998     42,998  2026/登记表.txt <- 2025/登记表.txt
       12,006          0          -  2026/通知.txt

        total   repeated  remaining   saved  folder
       99,797     42,998     56,799   43.0%  .
       43,893          0     43,893    0.0%  2025
       55,904     42,998     12,906   76.9%  2026

    Files: 3. Storing repeats once would save at least 42,998 of 99,797 bytes (43.0%).
    Samples: 21, from 1 chunk in 8 (more in short files).

Sizes are in bytes. `repeated` is what was also found earlier in the store, even in the same file. `shared` is the part of that which the relative was seen to hold, though it may hold more. A folder includes the folders below it.

The program exits with 0 for a complete report, 1 if a part of the store couldn't be read, 2 for a wrong command line or a store that can't be opened, and 3 if output was lost. If its reader goes away, as with `| head`, it exits with 141.

## How it finds repeats
The program divides each file into *stretches* of about 256 KiB, and cuts those into *chunks* of about 384 bytes. The content chooses where to cut, so an edit only changes the chunks near it. Each chunk has a hash, called its *fingerprint*. One fingerprint in eight is a *sample*, and the *index* remembers the latest three stretches that had each sample.

It then makes three passes, each on every core:
1. It looks up each stretch's samples, and chooses up to eight earlier stretches, beginning with the one that shares the most.
2. It compares each stretch with itself and with those, byte for byte. Only then does a chunk count as repeated.
3. It finds exact copies of whole files, without the index. A copy is wholly repeated, and its relative is the latest earlier file that's identical to it.

Any other repeat that no sample leads to is missed, so the saving is a lower bound.

## Options
**`--memory SIZE` limits the index,** from 1K up. Each time that the index fills, it samples half as densely. The default, 256M, first fills at about 3 GB of different content in small files, or 25 GB in large ones. The index only takes what it needs.

**`--unpack` measures zipped documents,** such as DOCX, XLSX and OFD files, whose repeats are hidden by zipping. A *package* is any file that begins with the bytes 50 4B 03 04. It's measured by its *content*, which is the parts that its directory lists, unpacked and joined in byte order of name. These commands measure two revisions of a form:

    mkdir -p tmp/zipped
    cp src/samples/form.docx src/samples/revised.docx tmp/zipped
    tmp/main --unpack tmp/zipped

The report has two more columns:

        total   repeated     shared    on disk      saves  file <- closest earlier relative
        9,307          0          -      2,891          0  form.docx
        9,306      7,644      7,644      2,891        757  revised.docx <- form.docx

        total   repeated  remaining    on disk      saves   saved  folder
       18,613      7,644     10,969      5,782        757   13.0%  .

    Files: 2. Storing repeats once would save at least 757 of 5,782 bytes (13.0%).
    Packages: 2 unpacked, 0 measured as stored.
    Samples: 15, from 1 chunk in 8 (more in short files).

`on disk` is a file's length, and the percentages give `saves` out of that. A package `saves` its parts' packed size less its remaining bytes, but never below 0 or above its `repeated`. Any other file saves its `repeated`. This saving keeps the documents' content, but not their ZIP bytes, so two packages with the same content are exact copies. It can be less than the saving without the option, since what remains is counted unpacked, and headers are never saved.

A package is measured as stored, like a plain file, if it's damaged, if a part is encrypted or is neither stored nor deflated, if its directory needs ZIP64, or if its content is over 16 MiB. Standard error then has one line, `repeats: can't unpack PATH: REASON`, which doesn't change the exit code.

**`--unit K`, `M` or `G` prints sizes in KiB, MiB or GiB,** with one decimal. Percentages still come from the exact bytes. Sizes go to the nearest tenth, with halves going up, but `repeated`, `shared` and `saves` are rounded down so that they aren't overstated. A folder's `remaining` is its printed `total` less its printed `repeated`. If that would be a tenth or more too high, its `total` is rounded down. So is the `total` of a file that's wholly repeated.

## Limits
1. **An original can go uncompared.** Once three later stretches have had most of its samples, a revision may be compared with those alone, even if the original is closer.
2. **An archive of many small files shows only a part of its repeats** if it's later than they are, since each of its stretches is compared with eight at most.
3. **A "long list" is 250 KB or more.** Adding or removing a row leaves at least 95% of one repeated, but it depends on the index as any file does. A small `--memory`, or limits 1 and 2, can leave less.
4. **A list whose rows come strictly in turn may get no relative,** though it's found to repeat itself.
5. **The report isn't a list to delete by.** Exact copies get no mark, and a file can be wholly repeated in a relative that differs from it.
6. **Any confirmed byte can make a relative,** and `shared` tells how close it is. That counts a chunk each time that the file has it, so it can be more than the relative's size.
7. **Holes count.** An empty sparse file of 1 GiB takes no disk, but is reported as saving nearly 1 GiB. Blocks that the disk already shares count too.
8. **Files with the same device, inode number, size and time are one file,** listed under its first path. That's right for hard links, but a network disk that gives many files one inode number can have different files left out without a word.
9. **The store has to be at rest.** A change that keeps a file's size and time may not be noticed.
10. **A package inside a package stays packed,** so it isn't matched with a loose copy.
11. **A package may have about 64 KiB of other bytes after its end,** counting its comment. They're never saved, even if they're another ZIP. With more, its directory counts as missing.
12. **A ZIP that was updated by appending under about 64 KiB,** with a new directory, is measured as it was before the update.
13. **With `--unit`, each line is rounded by itself.** A column may not add up, and a copy's size can print as 0.1 less than its original's.
14. **Some stores are slow.** Chunks that were crafted to have one fingerprint can take over a second for each MB. With `--unpack`, small files take longer if they quote at random from over 512 MiB of long packages.

## Time and memory
These figures were measured by hand, on Linux with four cores and the files cached. A slow disk takes much longer, since related stretches are read again, in no order that suits it.

| Store | Time | Memory |
|-|-|-|
| An office's 150,000 forms and 500 reports (3.7 GB), from bench/make_load.py | 2.2 s | 75 MB |
| Those forms zipped by bench/zip_load.py, with `--unpack` | 14 s | 95 MB |
| 365 revisions of a package with 16 MiB of content | 10 s | 85 MB |
| 20,000 small packages that each quote from eight of 32 large ones | 40 s | 170 MB |

Lists that have few different rows can take up to about 5 s for each GB.

Beside the index, the program needs up to about 10 MB for each core, 250 bytes and the length of its name for each file, 200 more for each exact copy, and 100 for each stretch of a long file. Each folder takes about 100 bytes and four times the length of its path.

`--unpack` adds about 100 bytes for each file, 16 for each part, 200 for each stretch of a long package, and up to 10 MB for each core. It takes up to 90 MB more in all if files draw on many places in long packages, and up to 20 MB while it checks a package with tens of thousands of parts.

## What's proved
`stet prove` proves the following, and `stet prove --list-claims` prints the claims themselves. The proofs start from the bytes that were read or unpacked, and take a file to read the same each time. They end at the figures, before those are printed. They don't show that a run ends, and only the check of a package is proved never to crash.

- **Savings are never overstated.** Each byte of a file is in exactly one chunk, and a chunk only counts as repeated if its very bytes were read earlier in the store. A file only counts as a copy of an earlier one that has the same length and bytes. Both hold whatever the hashes say.
- **A comparison misses nothing.** It counts every chunk that comes earlier in its stretch, or is a chunk of one that it's compared with.
- **The figures add up.** Repeated and remaining bytes add up to the total, and neither is negative. A file's repeated bytes are the sum of its comparisons, unless it's a copy. A folder's figures are the sum of the files in it and below it.
- **The index keeps to its memory,** at 24 bytes for each slot. It only samples more sparsely once it's as large as it may be and about three quarters full, and then forgets nothing that the sparser sample includes.
- **The best stretch is compared.** Of those that the index returns, one that shares the most samples is always compared, unless a read fails. So is each other choice, unless a summary of its chunks shows that it can't change the result.
- **A relative holds what it's said to.** It's an earlier file, and `shared` is above zero and counts only bytes that were read in it.
- **Every exact copy is found, if identical files got the same hash.** It's wholly repeated, and related to the latest earlier file that's identical. Only empty files, and those that had a failed read, are left out.
- **Files are only read.** A read of a stretch that fails in the second or third pass is noted.
- **A package is only unpacked if every part passed its check,** and the parts' sizes add up to no more than 16 MiB.
- **`saves` follows the rule above,** for the packed sizes that were read from the directory. It's never more than `repeated`, or than storing only the remaining bytes would free.
- **Rounding overstates no saving or percentage.** A rounded size is off by less than 1 in its last digit, and a folder's rounded `repeated` and `remaining` add up to its rounded `total`.

## What's only tested
`stet test --scripts` runs the tests, which cover the rest:
- **Most repeats are found.** The scripts expect 97% of what could be saved in 330 MB of revisions, and 95% of each of 620 long lists.
- **The passes fit together.** The whole scan has to give the answers of a slow, plain version, src/plain_scan.tests, however the work is divided among the cores. That covers where chunks are cut, what the index returns, which choices follow the first, and that every comparison is counted and the relative is the closest that was compared.
- **What the proofs take for granted is so.** Identical files get the same hash, a summary has all of its stretch's chunks, a slot takes 24 bytes, and an index that's sized for a small store has room for all of it.
- **The right files are listed and opened,** in the right order and folders, and each that can't be read is named.
- **Packages are unpacked to the right bytes.** Sound ones are accepted, each flaw is caught, and a joined ZIP changes nothing. Python's zipfile and zlib give the expected answers.
- **The options are read rightly, and the report is printed rightly,** with each figure in its place and its unit.
- **Little work is wasted,** on long packages or on files that were crafted to have one hash.

Two things are checked on every run instead. The program stops if a stretch would be counted twice, or a file would have more repeated bytes than its size. And each read checks that its file still has the size, time and identity that it was listed with.

## The code
NOTES.md has the rules that a change has to keep. Begin reading at src/main.stet and src/scan.stet. Each module opens with a comment on its job.

| Job | Modules in src/ |
|-|-|
| List the files and read them | listing, store, documents, reader |
| Check packages and unpack them | packing, directory, packages, unpacker, inflate, huffman |
| Cut files into stretches and chunks | stretches, chunker, wide_cut, recut |
| Choose what to compare (the first pass) | survey, sample_index, candidates, sketch |
| Put the comparisons in a quick order | batches, groups, bands, jumps |
| Compare stretches (the second pass) | worker, pool, compare, ledger |
| Find exact copies (the third pass) | copies, digest |
| Add up the figures and print them | tally, folder_sums, units, report |
| Define the terms that claims use | repeats, never_overstated, probing |

A module's tests are beside it, while src/main.tests and src/end_to_end/ run the whole command on a simulated machine. The scripts in test/ run the built program.
