test "the fonts' sizes are read from the stylesheet" {
  expect (body_size, axis_size, name_size) == (12.0, 10.0, 14.0)
}
