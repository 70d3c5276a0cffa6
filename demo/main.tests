import system { FakeStdout }

test "the table is recovered, its three faults are reported, and its one guess is pointed out" {
  var stdout = FakeStdout.new()
  with Console = edit stdout { main() }
  expect stdout.out.utf8_lossy().lines() == [
    "Ann Lee | Oslo | +47 555 0101 | 34",
    "Bo Chen | ? |  | 29",
    "Cy Diaz | New York | +1 555 0102, +1 555 0103 | 41",
    "before line 6: record 2 has no city",
    "line 7: skipped the stray value -- page 2 --",
    "line 9: skipped a second Cy Diaz",
    "check record 2",
    "line 5: Bo Chen could be a city",
    "record 1: Ann Lee | Oslo | +47 555 0101 | 34",
    "record 2: Bo Chen | _ | _ | 29",
    "record 3: Cy Diaz | New York | +1 555 0102 | _",
    "record 3: _ | _ | +1 555 0103 | 41",
  ]
}
