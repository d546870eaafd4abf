fn ratio(text: Str) -> F64? { Slope.read(text).map(slope => slope.ratio()) }

test "a slope is a percentage or one in so many" {
  expect ratio(each("2%", "1 in 50")) == 0.02
  expect ratio("1 in 2.5") == 0.4
  expect ratio("0%") == 0.0
  expect ratio("1000%") == 10.0
}

test "a slope that's out of range, or could be read two ways, is refused" {
  expect ratio(each("1000.001%", "-2%", "1 in 0", "1 in 100001", "1:50", "0.02", "")) is none
}

test plain {
  42.5   => "42.5"
  100    => "100"
  0      => "0"
  -0.001 => "-0.001"
}
