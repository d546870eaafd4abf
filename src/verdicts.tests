test "the lowest surface governs, and a tie goes to the first" {
  expect lowest([9, none, 4, 7, 4]) == (2, 4)
  expect lowest([none, none]) is none
  expect lowest([]) is none
}

test "two millionths above the lowest is a tie, which keeps the lower level, and three isn't" {
  expect lowest([each(5, 6), 4]) == (0, 4)
  expect lowest([7, 4]) == (1, 4)
  expect lowest([8, 6, 4]) == (1, 4)
  expect judge([120_000_000, 119_999_999], 100, 20)
    == :too_tall(Limit { surface: 0, level: 119_999_999, allowed: 19 }, 1)
}

test "an obstacle is judged against the height that's rounded down" {
  limit = Limit { surface: 1, level: 120_600_000, allowed: 20 }
  expect judge([145_000_000, 120_600_000], 100, 20) == :clear(limit)
  expect judge([145_000_000, 120_600_000], 100, 20.3) == :too_tall(limit, 0.3)
}

test "a millionth short of a whole unit loses that unit" {
  expect judge([120_000_000], 100, 20) is :clear(Limit { allowed: 20, .. })
  expect judge([119_999_999], 100, 20) is :too_tall(Limit { allowed: 19, .. }, _)
}

test "ground above the surface rounds down too, away from zero" {
  limit = Limit { surface: 0, level: 99_500_000, allowed: -1 }
  expect judge([99_500_000], 100, 0) == :too_tall(limit, 1)
}

test "ground below the datum adds room" {
  expect judge([-1_000_000], -4.5, 3) is :clear(Limit { allowed: 3, .. })
}

expect judge([none], 0, 1_000_000) == :outside
