#!/usr/bin/env python3
# With --unpack, long packages that other files draw on are read little more than plain files are.
from rereading import anthologies, edit, expect_little, move_on, quoting, revisions, waste, with_extracts

expect_little({
    "every other one zipped": waste(revisions(160, edit), zipped_every=2),
    "extracts of revisions": waste(with_extracts(revisions(40, move_on))),
    "volumes that quote from volumes": waste(anthologies(12, 6)),
    "small files that quote from volumes": waste(quoting(12, 1500)),
})
