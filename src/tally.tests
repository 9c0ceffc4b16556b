expect Tally.new(10, 3).remaining == 7

test "a package saves its packed size less what remains, from nothing up to its repeats" {
  expect Tally.of_package(1000, 900, 300, 400).saves == 200
  expect Tally.of_package(1000, 600, 300, 400).saves == 0
  expect Tally.of_package(1000, 1000, 300, 400).saves == 300
  expect Tally.of_package(1000, 10, 1050, 1200).saves == 10
}

test "one package's loss takes nothing from another's saving" {
  var tally = Tally.of_package(1000, 900, 300, 400)
  tally.add(Tally.of_package(1000, 0, 300, 400))
  expect tally == Tally { total: 2000, repeated: 900, remaining: 1100, on_disk: 800, saves: 200 }
}

test "a file counts in each folder above it, and in no folder with a similar name" {
  var tallies = FolderTallies.new(["", "财务", "财务/2026", "财务部", "空"])
  tallies.add_files_in("", Tally.new(1, 0))
  tallies.add_files_in("财务/2026", Tally.new(20, 10))
  tallies.add_files_in("财务", Tally.new(300, 300))
  tallies.add_files_in("财务部", Tally.new(4000, 1000))
  expect tallies.by_path.values() == [
    Tally.new(4321, 1310),
    Tally.new(320, 310),
    Tally.new(20, 10),
    Tally.new(4000, 1000),
    Tally.new(0, 0),
  ]
}
