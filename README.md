# Repeated Content Estimator

Measures how much of a document store is repeated, and so what storing each part once would save. It reports confirmed repeated bytes by folder, and each file's closest earlier relative.

## Running it
`stet build` writes the program to tmp/main. Its command line is `[--memory SIZE] FOLDER`.

    mkdir -p tmp/store/2025 tmp/store/2026
    seq 1 9000 > tmp/store/2025/登记表.txt
    sed 's/^4500$/已审核/' tmp/store/2025/登记表.txt > tmp/store/2026/登记表.txt
    seq 70000 72000 > tmp/store/2026/通知.txt
    tmp/main tmp/store

prints

        total   repeated     shared  file <- closest earlier relative
       43,893          0          -  2025/登记表.txt
       43,898     42,998     42,998  2026/登记表.txt <- 2025/登记表.txt
       12,006          0          -  2026/通知.txt

        total   repeated  remaining   saved  folder
       99,797     42,998     56,799   43.0%  .
       43,893          0     43,893    0.0%  2025
       55,904     42,998     12,906   76.9%  2026

    Files: 3. Storing repeats once would save at least 42,998 of 99,797 bytes (43.0%).
    Samples: 21, from 1 chunk in 8 (more in short files).

Sizes are in bytes. `repeated` is what was also found earlier in the store, even in the same file, and `shared` is the part of that which the relative holds. A folder includes the folders below it. The savings are a lower bound: a repeat that no sample leads to is missed.

`--memory` limits the index, from 1K up. The default, 256M, holds the samples of about 3 GB of different content in small files, or 25 GB in large ones, before it has to thin them. The index only takes what it needs of that. Beside it, the program needs up to about 10 MB for each core, 250 bytes for each file, and 100 bytes for each 256 KiB of a long file.

It exits with 0 for a complete report, 1 if a part of the store couldn't be read, 2 for a wrong command line or a store that can't be opened, and 3 if output was lost.

## How it works
It makes two passes, each on every core. The first takes the store's samples through the index, and chooses what each stretch is to be compared with. The second reads related stretches together and compares them.

| Module in src/ | Its job |
|-|-|
| listing, store | List the files, from the earliest modified, and read them |
| stretches | Divides a file into stretches of about 256 KiB |
| chunker, wide_cut | Cut a stretch into chunks of about 384 bytes, where a rolling hash says. wide_cut does it with AVX-512, and is used if a short trial shows that it's faster |
| sample_index | Keeps one fingerprint in 8 in a flat table, with the latest three stretches that had it. Each time that it fills, it halves the rate |
| candidates | Chooses up to eight earlier stretches, beginning with the one that shares the most samples |
| survey | Runs the first pass |
| groups | Gathers the stretches that chose each other, such as the forms from one template |
| pool | Holds a group's chunks, and gives two of them one number if their bytes are the same |
| compare | Compares stretches by those numbers, including the chunks that weren't sampled |
| sketch | Saves reading a form from another group, if it can't change the result |
| scan, tally, report | Run the second pass, add it up and print it |

## Speed
`python3 bench/make_load.py FOLDER` writes an office's store of 3.7 GB, in 150,000 forms and 500 reports. On four cores, with the files cached, it takes about 2.2 s and 74 MB, or 2.1 s and 74 MB with `--memory 4M`, which fills the index. Without AVX-512 it takes about half a second longer. A store in which nothing repeats takes 0.25 s for each GB.

A stretch that has relatives is usually read twice, and the second time in no order that suits a disk. If its relatives are scattered over many groups, it can cost eight more reads. So a slow disk will take much longer.

## What's proved
- The plain cutter puts each byte of a stretch in exactly one chunk.
- When the pool looks a chunk up or follows a match, the chunk that it gives has the very same bytes, whatever the fingerprints say.
- A comparison counts no more than the chunks whose numbers are earlier in the stretch, or in a stretch that it was given. A file's share is no more than the chunks whose numbers its stretches have.
- A sketch never rules out a fingerprint that it was made from.
- In every tally, repeated and remaining bytes add up to the total, and neither is negative. A percentage is rounded down.
- The number of slots that's chosen fits in `--memory` at 24 bytes each. Adding a stretch never grows the table past its limit, or makes sampling denser.
- The rule that picks a relative takes only an earlier file with a share, and never a smaller share over a larger.
- The program does nothing to files but read them.

## What's only tested
- That the numbers which the pool lists for a stretch stand for exactly its bytes, and go on doing so. Never overstating a saving depends on this.
- That wide_cut puts each byte in exactly one chunk, and cuts where the plain cutter does.
- That the first stretch to be chosen is one that shares the most samples.
- That a comparison is given only earlier stretches, that a file's stretches don't overlap, and that the counts reach the right file, folder and line of the report.
- That groups, sketches and the number of cores change no answer. The whole scan has to give exactly the answers of a plain version, src/plain_scan.tests, and never more than one that keeps every chunk.
- That repeats are found at all: comparing is tested against a plain version, and so are the index's lookups and thinning. test/large.py expects 97% of what could be saved in 330 MB of revisions, and reads a file of over 4 GiB.
- The listing, which is compared with a plain walk, and the handling of links, odd names and unreadable files.

Each read checks that the file still has the size, time and identity that it was listed with. The times and the memory figures were measured by hand.
