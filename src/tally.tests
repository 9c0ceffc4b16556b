fn tally_of(total: Size, repeated: Size) -> Tally {
  var tally = Tally.new(total)
  tally.count_repeated(repeated)
  tally
}

expect tally_of(10, 3).remaining == 7

test "a file counts in each folder above it, and in no folder with a similar name" {
  var tallies = FolderTallies.new(["", "财务", "财务/2026", "财务部", "空"])
  tallies.add_files_in("", tally_of(1, 0))
  tallies.add_files_in("财务/2026", tally_of(20, 10))
  tallies.add_files_in("财务", tally_of(300, 300))
  tallies.add_files_in("财务部", tally_of(4000, 1000))
  expect tallies.by_path.values() == [
    tally_of(4321, 1310),
    tally_of(320, 310),
    tally_of(20, 10),
    tally_of(4000, 1000),
    tally_of(0, 0),
  ]
}
