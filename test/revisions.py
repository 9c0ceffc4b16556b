#!/usr/bin/env python3
# With --unpack, revisions of long packages are read little more than plain files are.
from rereading import edit, expect_little, move_on, reorder, revisions, waste

expect_little({
    "daily revisions": waste(revisions(160, edit)),
    "three documents in turn": waste(revisions(150, edit, documents=3)),
    "content that moves on": waste(revisions(100, move_on)),
    "sections in a new order": waste(revisions(60, reorder)),
})
