# Notes

## Open questions
- **What makes a file "earlier"?** SPEC.md doesn't say. Files are taken in order of modification time, and by path where times tie. A store that was copied without its times gets the copy's order, which changes who is whose relative and which folder a repeat is charged to.
- **What makes a relative the "closest"?** It's the earlier file in which the most bytes of this one were confirmed, and the later one on a tie. Only files that the samples led to are compared, so a closer one can be missed.
- **Should compressed documents be unpacked?** They aren't. Bytes are compared as they're stored, so revisions of a zipped format (DOCX, XLSX, OFD) may show little repetition.

## Rules that must always hold
1. Savings are never overstated. A byte counts as repeated only after it was compared directly with an earlier copy, it counts once, and the first copy never counts.
2. Repeated and remaining bytes add up to the total, for every file, every folder and the whole store.
3. The index stays within the memory that I gave it. When it fills, it samples more sparsely, and it forgets nothing that the sparser sample includes.
4. The earlier stretch that shares the most samples is always compared.
5. A file's relative is another, earlier file, which really holds the bytes that they're said to share.
6. My documents are only read, and if one can't be read I'm told.
