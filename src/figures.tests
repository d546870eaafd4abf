test "a figure has no brackets unless both units are asked for" {
  expect excess(4.5, :metres, :own) == "4.5 m"
  expect limit(-2, :feet, :own) == "-2 ft"
}

test "an excess is rounded up, even where the number below is nearer" {
  expect excess(1, :metres, :both) == "1 m (4 ft)"
  expect excess(0.001, :metres, :both) == "0.001 m (1 ft)"
  expect excess(4, :feet, :both) == "4 ft (2 m)"
  expect excess(0.001, :feet, :both) == "0.001 ft (1 m)"
}

test "a limit is rounded down, even where the number above is nearer" {
  expect limit(2, :metres, :both) == "2 m (6 ft)"
  expect limit(3, :feet, :both) == "3 ft (0 m)"
  expect limit(-1, :metres, :both) == "-1 m (-4 ft)"
  expect limit(-1, :feet, :both) == "-1 ft (-1 m)"
}

test "an exact conversion isn't rounded, and a hair more is" {
  expect excess(3.048, :metres, :both) == "3.048 m (10 ft)"
  expect excess(3.049, :metres, :both) == "3.049 m (11 ft)"
  expect excess(1250, :feet, :both) == "1250 ft (381 m)"
  expect excess(1250.001, :feet, :both) == "1250.001 ft (382 m)"
  expect limit(0, :metres, :both) == "0 m (0 ft)"
  expect limit(381, :metres, :both) == "381 m (1250 ft)"
  expect limit(-1250, :feet, :both) == "-1250 ft (-381 m)"
}

// A surface's level is within a billion units of the datum.
test "figures beyond any that a file can give don't overflow" {
  expect excess(2_000_000_000.001, :metres, :both) == "2000000000.001 m (6561679791 ft)"
  expect limit(-2_000_000_000, :metres, :both) == "-2000000000 m (-6561679791 ft)"
}
