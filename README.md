# Repeated Content Estimator

Measures how much of a document store is repeated, and so what storing each part once would save. It reports confirmed repeated bytes by folder, and each file's closest earlier relative.

## Running it
`stet build` writes the program to tmp/main. Its command line is `[--memory SIZE] FOLDER`.

    mkdir -p tmp/store/2025 tmp/store/2026
    seq 1 9000 > tmp/store/2025/登记表.txt
    sed 's/^4500$/已审核/' tmp/store/2025/登记表.txt > tmp/store/2026/登记表.txt
    seq 70000 72000 > tmp/store/2026/通知.txt
    tmp/main tmp/store

prints

        total   repeated     shared  file <- closest earlier relative
       43,893          0          -  2025/登记表.txt
       43,898     42,998     42,998  2026/登记表.txt <- 2025/登记表.txt
       12,006          0          -  2026/通知.txt

        total   repeated  remaining   saved  folder
       99,797     42,998     56,799   43.0%  .
       43,893          0     43,893    0.0%  2025
       55,904     42,998     12,906   76.9%  2026

    Files: 3. Storing repeats once would save at least 42,998 of 99,797 bytes (43.0%).
    Samples: 21, from 1 chunk in 8 (more in short files).

Sizes are in bytes. `repeated` is what was also found earlier in the store, even in the same file, and `shared` is the part of that which the relative holds. A folder includes the folders below it. The savings are a lower bound: a repeat that no sample leads to is missed.

`--memory` limits the index, from 1K up. The default, 256M, holds the samples of about 3 GB of different content in small files, or 25 GB in large ones, before it has to thin them. Beside the index, the program needs about 70 MB, and a few hundred bytes for each file.

It exits with 0 for a complete report, 1 if a part of the store couldn't be read, 2 for a wrong command line or a store that can't be opened, and 3 if output was lost.

## How it works
| Module in src/ | Its job |
|-|-|
| store | Lists the files, from the earliest modified, and reads them |
| stretches | Divides a file into stretches of about 256 KiB |
| chunker | Cuts a stretch into chunks of about 384 bytes, where a rolling hash says, and fingerprints them |
| sample_index | Keeps one fingerprint in 8 in a flat table, with the latest three stretches that had it. Each time that it fills, it halves the rate |
| candidates | Chooses up to eight earlier stretches, beginning with the one that shares the most samples |
| compare | Compares those byte for byte with the new stretch, including the chunks that weren't sampled |
| scan, tally, report | Run all that on every core, add it up and print it |

On four cores, with the files cached, 2 GB takes 1 s if nothing repeats, 4 s as 1,000 large revisions, and 21 s as 300,000 small forms. A stretch with relatives costs up to eight more reads, so a slow disk will take much longer.

## What's proved
- Cutting a stretch puts each of its bytes in exactly one chunk.
- A comparison counts no more than the chunks whose very bytes are earlier in the stretch, or in a stretch that it was given, whatever the fingerprints say. A file's share is no more than the chunks that its stretches hold.
- In every tally, repeated and remaining bytes add up to the total, and neither is negative. A percentage is rounded down.
- The number of slots that's chosen fits in `--memory` at 24 bytes each. Adding a stretch never grows the table or makes sampling denser.
- If any earlier stretch shares a sample, the first that's chosen is one that shares the most, among those that the index reported.
- The rule that picks a relative takes only an earlier file with a share, and never a smaller share over a larger.
- The program does nothing to files but read them.

## What's only tested
- That a comparison is given only earlier stretches, that a file's stretches don't overlap, and that the counts reach the right file, folder and line of the report. The whole scan is tested against a plain version that keeps every chunk.
- That repeats are found at all: comparing is tested against a plain version, and so are the index's lookups and thinning. test/large.py expects 97% of what could be saved in 330 MB of revisions, and reads a file of over 4 GiB.
- The handling of links, odd names and unreadable files.

Each read checks that the file still has the size, time and identity that it was listed with. The memory figures were measured by hand.
